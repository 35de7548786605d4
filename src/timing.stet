// How long accounts took to reach each step.
part proofs/timing

import ./funnel { Attempt, Funnel, History }

// When an account took each of its steps.
pub type Journey = List<Moment>

pub spec fn journey_of(history: History, attempt: [Size]) -> [Moment] {
  attempt.map(at => history.events.get(at)?.time else Moment.epoch())
}

pub spec fn is_in_time(journey: [Moment], limit: Duration) -> Bool {
  every j in 0..journey.size {
    every i in 0..=j { 0s <= journey[j] - journey[i] <= limit }
  }
}

// How long it took from one step to a later one, for each account that reached the later one. Steps
// are numbered from 1.
pub spec fn times_between(journeys: [Journey], from: Int, to: Int) -> [Duration] {
  journeys.filter(it => it.size >= to).map(it => time_between(it, from, to))
}

spec fn time_between(journey: [Moment], from: Int, to: Int) -> Duration {
  if 1 <= from <= to <= journey.size { journey[to - 1] - journey[from - 1] } else { 0s }
}

data StepTimes { from_previous: List<Duration> = [], from_start: List<Duration> = [] }

spec fn StepTimes.are_of(self, journeys: [Journey], step: Int) -> Bool {
  @from_previous == times_between(journeys, step - 1, step)
    and @from_start == times_between(journeys, 1, step)
}

pub type Timings {
  steps: List<StepTimes> = [],  // steps[0] is for step 2, since the first step takes no time.
  pub readonly journeys: ProofOnly<List<Journey>> = proof_only([]),
}
  // Each step has the times of just the accounts that reached it.
  claim every index, times in @steps { times.are_of(@journeys, index + 2) }
  claim every journey in @journeys { journey.size <= @steps.size + 1 }
  claim @steps.is_empty() or @journeys.any(it => it.size == @steps.size + 1)

pub fn Timings.new() -> Timings { Timings {} }

pub fn Timings.add(edit self, history: History, attempt: Attempt) {
  proved require every at in attempt { at < history.events.size }
  claim @journeys == old @journeys + [journey_of(history, attempt)]

  spec journey = journey_of(history, attempt)
  for step in 1..attempt.size {
    invariant @steps.size == max(old @steps.size, step - 1)
    invariant every index, times in @steps {
      times.are_of(if index + 1 < step { @journeys + [journey] } else { @journeys }, index + 2)
    }

    if @steps.size < step { @steps.push(StepTimes {}) }
    time = history.events[attempt[step]].time
    @steps[step - 1].from_previous.push(time - history.events[attempt[step - 1]].time)
    @steps[step - 1].from_start.push(time - history.events[attempt[0]].time)
  }

  @journeys = proof_only(@journeys + [journey])
}

pub data Spreads { from_previous: Spread, from_start: Spread }

// Step 1, and a step that nobody reached, have no times.
pub fn Timings.spreads(self, step: Size) -> Spreads? {
  claim (result is not none) == (step >= 2 and @journeys.any(it => it.size >= step))
  claim if result is some(found) {
    found.from_previous.describes(times_between(@journeys, step - 1, step))
      and found.from_start.describes(times_between(@journeys, 1, step))
  }

  times = try @steps.get(step - 2)
  if times.from_start.is_empty() { return none }
  Spreads { from_previous: spread(times.from_previous), from_start: spread(times.from_start) }
}

pub data Spread { min: Duration, median: Duration, p90: Duration, max: Duration }

// Whether some account took this time, and it's the shortest that's enough for this share of them.
spec fn is_percentile(durations: [Duration], percent: Int, time: Duration) -> Bool {
  durations.has(time)
    and 100 * durations.count(it => it <= time) >= percent * durations.size
    and 100 * durations.count(it => it < time) < percent * durations.size
}

pub spec fn Spread.describes(self, durations: [Duration]) -> Bool {
  durations.has(@min)
    and durations.has(@max)
    and durations.all(it => @min <= it <= @max)
    and is_percentile(durations, 50, @median)
    and is_percentile(durations, 90, @p90)
    and @median <= @p90
}

pub spec fn Spread.is_within(self, limit: Duration) -> Bool {
  0s <= @min <= @median <= @p90 <= @max <= limit
}

// Each figure is a time that some account really took. The median is the shortest that's enough for
// half of the accounts, and p90 the shortest that's enough for nine in ten.
fn spread(durations: [Duration]) -> Spread {
  require not durations.is_empty()
  claim result.describes(durations)

  sorted = durations.sorted()
  proof rank_gives_percentile(durations, sorted, 50, sorted.size.ceil_div(2))
  proof rank_gives_percentile(durations, sorted, 90, (9 * sorted.size).ceil_div(10))
  Spread {
    min: sorted[0],
    median: sorted[sorted.size.ceil_div(2) - 1],
    p90: sorted[(9 * sorted.size).ceil_div(10) - 1],
    max: sorted[sorted.size - 1],
  }
}

expect spread([5s]) == Spread { min: 5s, median: 5s, p90: 5s, max: 5s }
expect spread([8s, 2s]) == Spread { min: 2s, median: 2s, p90: 8s, max: 8s }

expect spread(List.filled_by(10, i => 10s - 1s * i))
  == Spread { min: 1s, median: 5s, p90: 9s, max: 10s }

expect spread(List.filled_by(11, i => 11s - 1s * i))
  == Spread { min: 1s, median: 6s, p90: 10s, max: 11s }
