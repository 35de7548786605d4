// Finds how far one account got through a funnel.
part proofs/funnel, proofs/pending

// Each distinct event name has a number.
pub type Kind = u32

pub data Step {
  kinds: List<Kind>,           // An event of any of these kinds satisfies the step.
  forbidden_next: List<Kind>,  // These may not come between this step and the next.
}

// When attempts may begin. An end that's left out is open.
pub data Period { from: Moment? = none, until: Moment? = none }

fn Period.has(self, time: Moment) -> Bool {
  // It includes its start, and not its end.
  claim result
    == not ((@from is some(from) and time < from) or (@until is some(until) and time >= until))

  if @from is some(from) and time < from { return false }
  if @until is some(until) { time < until } else { true }
}

pub data Funnel {
  steps: List<Step>,
  limit: Duration,  // on the time from the first step to each later one
  period: Period = Period {},
  date: Moment? = none,  // the time that ASOF stands for, after which events are ignored
}

pub data Occurrence { time: Moment, kind: Kind }

// One account's events, in order.
pub data History { events: List<Occurrence> }
  where every i in 1..events.size { events[i - 1].time <= events[i].time }

// The number of events up to and including this time, or of all of them if there's none.
fn History.size_at(self, date: Moment?) -> Size {
  claim result <= @events.size
  claim every at, event in @events { (at < result) == has_happened(event, date) }

  if date is some(time) { @events.partition_point(it => it.time <= time) } else { @events.size }
}

spec fn has_happened(event: Occurrence, date: Moment?) -> Bool {
  if date is some(time) { event.time <= time }
}

// For each step that was taken, the position in the history of the event that satisfied it.
pub type Attempt = List<Size>

// What it means to have taken the first `attempt.size` steps. Each event comes strictly after the
// one before, so none satisfies two steps.
pub spec fn Funnel.allows(self, history: History, attempt: [Size]) -> Bool {
  events = history.events
  attempt.size <= @steps.size
    and every at in attempt { at < events.size }
    and if attempt.size > 0 { @period.has(events[attempt[0]].time) }
    and every step, at in attempt {
      @steps[step].kinds.has(events[at].kind)
        and events[at].time - events[attempt[0]].time <= @limit
    }
    and every step in 1..attempt.size { attempt[step - 1] < attempt[step] }
    and every step in 1..attempt.size {
      every at in attempt[step - 1] + 1..attempt[step] {
        not @steps[step - 1].forbidden_next.has(events[at].kind)
      }
    }
}

// Whether the account had taken these steps by the funnel's date.
pub spec fn Funnel.credits(self, history: History, attempt: [Size]) -> Bool {
  @allows(history, attempt) and every at in attempt { has_happened(history.events[at], @date) }
}

// Whether the attempt could go on after the funnel's date: it has met no forbidden event since its
// last step, and has time left.
spec fn Funnel.is_running(self, history: History, attempt: [Size]) -> Bool {
  @date is some(date)
    and @is_open(history, attempt, history.size_at(@date))
    and date - history.events[attempt[0]].time < @limit
}

pub data Standing {
  // An attempt that got as far as any did, which is empty if the account never began. Of several,
  // it's the one that got there first, then the one that began last, and then the one that took the
  // steps in between earliest.
  furthest: Attempt,

  // Whether events after the funnel's date could take any of its attempts further than that.
  is_pending: Bool,
}

pub fn Funnel.standing(self, history: History) -> Standing {
  // The account really took these steps, and no attempt of its took more.
  claim @credits(history, result.furthest)
  claim every rival: List<Size> {
    if @credits(history, rival) { rival.size <= result.furthest.size }
  }

  claim result.is_pending
    == (result.furthest.size < @steps.size
      and any rival: List<Size> { @is_running(history, rival) })

  // Which attempt it is depends on the date only through the events that have happened by then.
  claim result.furthest == @furthest_after(history, history.size_at(@date))

  // open[n] has taken n steps and met no forbidden event since, or is empty if no attempt has. Of
  // all such attempts it began last, so it has the most time left, and the others can be forgotten.
  var open = List.filled(@steps.size + 1, Attempt()), furthest = Attempt()
  for at in 0..history.size_at(@date) {
    invariant @has_tracked(open, furthest, history, at)

    if furthest.size == @steps.size {
      proof finished_stays(self, history, at, history.size_at(@date))
      break
    }

    spec before = open
    @advance(edit open, history, at)
    proof tracking_goes_on(self, before, open, furthest, history, at)
    if not open[furthest.size + 1].is_empty() { furthest = open[furthest.size + 1] }
  }

  // An open attempt with any time left could take all of its remaining steps at the next instant.
  is_pending = furthest.size < @steps.size
    and @date is some(date)
    and open.any(it => it.first() is some(start) and date - history.events[start].time < @limit)
  proof open_attempts_decide_pending(self, open, furthest, history)
  Standing { furthest, is_pending }
}

// Updates the open attempts for the event at position `at`.
fn Funnel.advance(self, edit open: List<Attempt>, history: History, at: Size) {
  proved require open.size == @steps.size + 1 and at < history.events.size
  proved require every attempt in open {
    every position in attempt { position < at }
  }

  claim @has_advanced(old open, open, history, at)

  event = history.events[at]

  // Going from the last step to the first keeps an attempt from using this event twice.
  for taken in reverse 0..@steps.size {
    // The later steps are done, and each saw the attempts as they were before this event.
    invariant every i in taken..@steps.size { open[i + 1] == @next_open(old open, history, at, i) }

    step = @steps[taken]
    if step.forbidden_next.has(event.kind) { open[taken + 1].clear() }
    if open[taken].size != taken or not step.kinds.has(event.kind) { continue }
    if taken == 0 and not @period.has(event.time) { continue }

    start = open[taken].first() else at
    is_in_time = event.time - history.events[start].time <= @limit
    if is_in_time and (open[taken + 1].is_empty() or open[taken + 1][0] < start) {
      open[taken + 1] = open[taken] + [at]
    }
  }
}

// ## What pending and lost mean

// Whether `future` has the same events as `history` up to the funnel's date. After that, it can
// have any.
spec fn Funnel.may_become(self, history: History, future: History) -> Bool {
  past = history.size_at(@date)
  future.size_at(@date) == past and every at in 0..past { future.events[at] == history.events[at] }
}

// Whether `later` is this funnel once more names have their numbers. It may take and forbid other
// kinds too, but none that the history has.
spec fn Funnel.may_grow_into(self, later: Funnel, history: History) -> Bool {
  later.limit == @limit
    and later.period == @period
    and later.date == @date
    and later.steps.size == @steps.size
    and every i, step in @steps {
      every event in history.events {
        later.steps[i].kinds.has(event.kind) == step.kinds.has(event.kind)
          and later.steps[i].forbidden_next.has(event.kind) == step.forbidden_next.has(event.kind)
      }
    }
}

// Whether an attempt that had begun by the funnel's date goes on to take more than `reached` steps.
spec fn Funnel.goes_past(self, future: History, attempt: [Size], reached: Size) -> Bool {
  @allows(future, attempt)
    and attempt.size > reached
    and has_happened(future.events[attempt[0]], @date)
}

// If any events after the date would take an attempt further, the account is pending.
pub proof fn nobody_is_written_off(
  funnel: Funnel,
  later: Funnel,
  history: History,
  future: History,
  attempt: List<Size>,
) {
  require funnel.may_grow_into(later, history) and funnel.may_become(history, future)

  spec standing = funnel.standing(history)
  claim if later.goes_past(future, attempt, standing.furthest.size) { standing.is_pending }

  // The steps that it had taken by the date can't be all of them, so they were still running.
  if later.goes_past(future, attempt, standing.furthest.size) {
    spec past = history.size_at(funnel.date)
    spec taken = attempt.find_where(at => at >= past) else attempt.size
    past_part_is_credited(funnel, later, history, future, attempt, taken)
  }
}

// If the account is pending, some events after the date would take an attempt further.
pub proof fn nobody_is_chased_in_vain(funnel: Funnel, later: Funnel, history: History) {
  // Each step's event has been given a number, and there's room for one more event for each step.
  require funnel.may_grow_into(later, history) and every step in later.steps { step.kinds.size > 0 }
  require history.events.size + funnel.steps.size <= 1 << 48
  require funnel.date is some(date) and date + 1us > date

  spec standing = funnel.standing(history)
  claim if standing.is_pending {
    any future: History {
      funnel.may_become(history, future)
        and any attempt: List<Size> { later.goes_past(future, attempt, standing.furthest.size) }
    }
  }

  prove every running: List<Size> {
    if standing.is_pending and funnel.is_running(history, running) {
      any future: History {
        funnel.may_become(history, future)
          and any attempt: List<Size> { later.goes_past(future, attempt, standing.furthest.size) }
      }
    }
  } by {
    running_can_finish(funnel, later, history, running, standing.furthest.size)
  }
}

// A date that no event is after changes neither how far the account got nor which attempt is timed.
pub proof fn late_date_hides_nothing(funnel: Funnel, history: History) {
  require every event in history.events { has_happened(event, funnel.date) }

  spec undated = Funnel { ..funnel, date: none }
  claim funnel.standing(history).furthest == undated.standing(history).furthest
}
