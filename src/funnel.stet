// Finds how far one account got through a funnel.

// Each distinct event name has a number.
pub type Kind = u32

pub data Step {
  kinds: List<Kind>,           // An event of any of these kinds satisfies the step.
  forbidden_next: List<Kind>,  // These may not come between this step and the next.
}

// The limit is on the time from the first step to each later one.
pub data Funnel { steps: List<Step>, limit: Duration }

pub data Occurrence { time: Moment, kind: Kind }

// One account's events, in order.
pub data History { events: List<Occurrence> }
  where every i in 1..events.size { events[i - 1].time <= events[i].time }

// For each step that was taken, the position in the history of the event that satisfied it.
pub type Attempt = List<Size>

// Returns an attempt that got as far as any did, which is empty if the account never began. Of
// several, it's the one that got there first, then the one that began last, and then the one that
// took the steps in between earliest.
pub fn Funnel.furthest_attempt(self, history: History) -> Attempt {
  // open[n] has taken n steps and met no forbidden event since, or is empty if no attempt has. Of
  // all such attempts it began last, so it has the most time left, and the others can be forgotten.
  var open = List.filled(@steps.size + 1, Attempt()), furthest = Attempt()
  for at in 0..history.events.size {
    if furthest.size == @steps.size { break }
    @advance(edit open, history, at)
    if not open[furthest.size + 1].is_empty() { furthest = open[furthest.size + 1] }
  }

  furthest
}

// Updates the open attempts for the event at position `at`.
fn Funnel.advance(self, edit open: List<Attempt>, history: History, at: Size) {
  event = history.events[at]

  // Going from the last step to the first keeps an attempt from using this event twice.
  for taken in reverse 0..@steps.size {
    step = @steps[taken]
    if step.forbidden_next.has(event.kind) { open[taken + 1].clear() }
    if open[taken].size != taken or not step.kinds.has(event.kind) { continue }

    start = open[taken].first() else at
    is_in_time = event.time - history.events[start].time <= @limit
    if is_in_time and (open[taken + 1].is_empty() or open[taken + 1][0] < start) {
      open[taken + 1] = open[taken] + [at]
    }
  }
}
