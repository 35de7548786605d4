// Why `standing` misses nothing, though it keeps only one attempt for each step.
part of funnel

spec fn ends_before(attempt: [Size], end: Int) -> Bool {
  every at in attempt { at < end }
}

// Whether the attempt is under way before `end`, with no forbidden event since its last step.
spec fn Funnel.is_open(self, history: History, attempt: [Size], end: Int) -> Bool {
  attempt.size > 0
    and end <= history.events.size
    and @allows(history, attempt)
    and ends_before(attempt, end)
    and every at in attempt[attempt.size - 1] + 1..end {
      not @steps[attempt.size - 1].forbidden_next.has(history.events[at].kind)
    }
}

spec fn Funnel.are_open(self, open: [Attempt], history: History, end: Int) -> Bool {
  open.size == @steps.size + 1 and every taken, attempt in open {
    attempt.is_empty() or (attempt.size == taken and @is_open(history, attempt, end))
  }
}

// If the rival is open, an attempt was kept that has come as far and began no earlier.
spec fn Funnel.covers(self, open: [Attempt], history: History, rival: [Size], end: Int) -> Bool {
  if @is_open(history, rival, end) {
    rival.size < open.size and open[rival.size].size > 0 and open[rival.size][0] >= rival[0]
  }
}

// What open[taken + 1] becomes after the event at `at`.
spec fn Funnel.next_open(self, open: [Attempt], history: History, at: Size, taken: Int) -> [Size] {
  events = history.events
  if not (0 <= taken < @steps.size and taken + 1 < open.size and at < events.size) { return [] }
  kept: [Size] = if @steps[taken].forbidden_next.has(events[at].kind) {
    []
  } else {
    open[taken + 1]
  }

  start = open[taken].first() else at
  continues = open[taken].size == taken
    and @steps[taken].kinds.has(events[at].kind)
    and (taken > 0 or @period.has(events[at].time))
    and start < events.size
    and events[at].time - events[start].time <= @limit
  if continues and (kept.is_empty() or kept[0] < start) { open[taken] + [at] } else { kept }
}

spec fn Funnel.has_advanced(
  self,
  before: [Attempt],
  after: [Attempt],
  history: History,
  at: Size,
) -> Bool {
  after.size == @steps.size + 1
    and before.size == after.size
    and after[0] == before[0]
    and every taken in 0..@steps.size { after[taken + 1] == @next_open(before, history, at, taken) }
}

proof fn prefix_is_allowed(funnel: Funnel, history: History, attempt: [Size]) {
  require funnel.allows(history, attempt) and attempt.size > 0
  claim funnel.allows(history, attempt[..attempt.size - 1])
  claim ends_before(attempt[..attempt.size - 1], attempt[attempt.size - 1])
}

proof fn stay_open(
  funnel: Funnel,
  before: [Attempt],
  after: [Attempt],
  history: History,
  at: Size,
) {
  require at < history.events.size and funnel.are_open(before, history, at)
  require funnel.has_advanced(before, after, history, at)
  claim funnel.are_open(after, history, at + 1)
}
