// Why `standing` misses nothing, though it keeps only one attempt for each step.
part of funnel

spec fn ends_before(attempt: [Size], end: Int) -> Bool {
  every at in attempt { at < end }
}

// Whether the attempt is under way before `end`, with no forbidden event since its last step.
spec fn Funnel.is_open(self, history: History, attempt: [Size], end: Int) -> Bool {
  attempt.size > 0
    and end <= history.events.size
    and @allows(history, attempt)
    and ends_before(attempt, end)
    and every at in attempt[attempt.size - 1] + 1..end {
      not @steps[attempt.size - 1].forbidden_next.has(history.events[at].kind)
    }
}

spec fn Funnel.are_open(self, open: [Attempt], history: History, end: Int) -> Bool {
  open.size == @steps.size + 1 and every taken, attempt in open {
    attempt.is_empty() or (attempt.size == taken and @is_open(history, attempt, end))
  }
}

// If the rival is open, an attempt was kept that has come as far and began no earlier.
spec fn Funnel.covers(self, open: [Attempt], history: History, rival: [Size], end: Int) -> Bool {
  if @is_open(history, rival, end) {
    rival.size < open.size and open[rival.size].size > 0 and open[rival.size][0] >= rival[0]
  }
}

// What open[taken + 1] becomes after the event at `at`.
spec fn Funnel.next_open(self, open: [Attempt], history: History, at: Size, taken: Int) -> [Size] {
  if not (0 <= taken and taken + 1 < open.size) { return [] }
  @next_attempt(open[taken], open[taken + 1], history, at, taken)
}

// The same, where `behind` is open[taken] and `current` is open[taken + 1].
spec fn Funnel.next_attempt(
  self,
  behind: [Size],
  current: [Size],
  history: History,
  at: Int,
  taken: Int,
) -> [Size] {
  events = history.events
  if not (0 <= taken < @steps.size and 0 <= at < events.size) { return [] }
  kept: [Size] = if @steps[taken].forbidden_next.has(events[at].kind) { [] } else { current }

  start = behind.first() else at
  continues = behind.size == taken
    and @steps[taken].kinds.has(events[at].kind)
    and (taken > 0 or @period.has(events[at].time))
    and start < events.size
    and events[at].time - events[start].time <= @limit
  if continues and (kept.is_empty() or kept[0] < start) { behind + [at] } else { kept }
}

spec fn Funnel.has_advanced(
  self,
  before: [Attempt],
  after: [Attempt],
  history: History,
  at: Size,
) -> Bool {
  after.size == @steps.size + 1
    and before.size == after.size
    and after[0] == before[0]
    and every taken in 0..@steps.size { after[taken + 1] == @next_open(before, history, at, taken) }
}

proof fn prefix_is_allowed(funnel: Funnel, history: History, attempt: [Size]) {
  require funnel.allows(history, attempt) and attempt.size > 0
  claim funnel.allows(history, attempt[..attempt.size - 1])
  claim ends_before(attempt[..attempt.size - 1], attempt[attempt.size - 1])
}

proof fn stay_open(
  funnel: Funnel,
  before: [Attempt],
  after: [Attempt],
  history: History,
  at: Size,
) {
  require at < history.events.size and funnel.are_open(before, history, at)
  require funnel.has_advanced(before, after, history, at)
  claim funnel.are_open(after, history, at + 1)
}

// What open[taken] is after the first `end` events.
spec fn Funnel.open_after(self, history: History, end: Int, taken: Int) -> [Size] {
  if end <= 0 or taken <= 0 { return [] }
  behind = @open_after(history, end - 1, taken - 1)
  @next_attempt(behind, @open_after(history, end - 1, taken), history, end - 1, taken - 1)
}

// What `furthest` is after the first `end` events.
spec fn Funnel.furthest_after(self, history: History, end: Int) -> [Size] {
  if end <= 0 { return [] }
  before = @furthest_after(history, end - 1)
  next = @open_after(history, end, before.size + 1)
  if before.size >= @steps.size or next.is_empty() { before } else { next }
}

proof fn finished_stays(funnel: Funnel, history: History, at: Int, end: Int) {
  require 0 <= at <= end and funnel.furthest_after(history, at).size == funnel.steps.size
  claim funnel.furthest_after(history, end) == funnel.furthest_after(history, at)

  if at < end { finished_stays(funnel, history, at, end - 1) }
}

// All that `standing` knows of its two variables, once it has seen the first `end` events.
spec fn Funnel.has_tracked(
  self,
  open: [Attempt],
  furthest: [Size],
  history: History,
  end: Int,
) -> Bool {
  @are_open(open, history, end)
    and @allows(history, furthest)
    and ends_before(furthest, end)
    and every taken in furthest.size + 1..open.size { open[taken].is_empty() }
    and every rival: List<Size> {
      if @allows(history, rival) and ends_before(rival, end) { rival.size <= furthest.size }
    }
    and every rival: List<Size> { @covers(open, history, rival, end) }
    and furthest == @furthest_after(history, end)
    and every taken, attempt in open { attempt == @open_after(history, end, taken) }
}

// One more event leaves that true, where `before` and `after` are the open attempts around it.
proof fn tracking_goes_on(
  funnel: Funnel,
  before: [Attempt],
  after: [Attempt],
  furthest: [Size],
  history: History,
  at: Size,
) {
  require at < history.events.size and furthest.size < funnel.steps.size
  require funnel.has_tracked(before, furthest, history, at)
  require funnel.has_advanced(before, after, history, at)

  claim {
    further: [Size] = after[furthest.size + 1]
    funnel.has_tracked(after, if further.is_empty() { furthest } else { further }, history, at + 1)
  }

  stay_open(funnel, before, after, history, at)

  // A rival that ends at this event was open one step earlier, so the attempt that covered it then
  // takes this event too.
  prove every rival: List<Size> {
    funnel.covers(after, history, rival, at + 1)
      and if funnel.allows(history, rival) and ends_before(rival, at + 1) {
        rival.size <= furthest.size
          or (rival.size == furthest.size + 1 and not after[rival.size].is_empty())
      }
  } by {
    if not rival.is_empty() {
      spec shorter: List<Size> = rival[..rival.size - 1]
      if funnel.allows(history, rival) { prefix_is_allowed(funnel, history, rival) }
      prove funnel.covers(before, history, shorter, at)
    }
  }
}

// Until the account finishes, it has a running attempt just if one that was kept has time left.
proof fn open_attempts_decide_pending(
  funnel: Funnel,
  open: [Attempt],
  furthest: [Size],
  history: History,
) {
  spec end = history.size_at(funnel.date)
  spec is_unfinished = furthest.size < funnel.steps.size

  require if is_unfinished { funnel.has_tracked(open, furthest, history, end) }

  claim if is_unfinished and funnel.date is some(date) {
    every attempt in open {
      if attempt.first() is some(start) and date - history.events[start].time < funnel.limit {
        funnel.is_running(history, attempt)
      }
    }
  }

  claim every rival: List<Size> {
    if is_unfinished and funnel.is_running(history, rival) {
      funnel.date is some(date)
        and open.any(
          it => it.first() is some(start) and date - history.events[start].time < funnel.limit
        )
    }
  } by {
    // The attempt that was kept in the rival's place began no earlier, so it has time left too.
    prove funnel.covers(open, history, rival, end)
    prove history.events[open[rival.size][0]].time >= history.events[rival[0]].time
  }
}
