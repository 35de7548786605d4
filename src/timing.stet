// How long accounts took to reach each step.
import ./funnel { Attempt, History }

// Each list has an entry for every account that reached the step.
pub data StepTimes { from_previous: List<Duration> = [], from_start: List<Duration> = [] }

// steps[0] is for step 2, since the first step takes no time.
pub type Timings { pub readonly steps: List<StepTimes> = [] }

pub fn Timings.new() -> Timings { Timings {} }

pub fn Timings.add(edit self, history: History, attempt: Attempt) {
  for step in 1..attempt.size {
    if @steps.size < step { @steps.push(StepTimes {}) }
    time = history.events[attempt[step]].time
    @steps[step - 1].from_previous.push(time - history.events[attempt[step - 1]].time)
    @steps[step - 1].from_start.push(time - history.events[attempt[0]].time)
  }
}

pub data Spread { min: Duration, median: Duration, p90: Duration, max: Duration }

// Whether some account took this time, and it's the shortest that's enough for this share of them.
spec fn is_percentile(durations: [Duration], percent: Int, time: Duration) -> Bool {
  durations.has(time)
    and 100 * durations.count(it => it <= time) >= percent * durations.size
    and 100 * durations.count(it => it < time) < percent * durations.size
}

pub spec fn Spread.describes(self, durations: [Duration]) -> Bool {
  durations.has(@min)
    and durations.has(@max)
    and durations.all(it => @min <= it <= @max)
    and is_percentile(durations, 50, @median)
    and is_percentile(durations, 90, @p90)
    and @median <= @p90
}

// Each figure is a time that some account really took. The median is the shortest that's enough for
// half of the accounts, and p90 the shortest that's enough for nine in ten.
pub fn spread(durations: [Duration]) -> Spread {
  require not durations.is_empty()
  claim result.describes(durations)

  sorted = durations.sorted()
  proof rank_gives_percentile(durations, sorted, 50, sorted.size.ceil_div(2))
  proof rank_gives_percentile(durations, sorted, 90, (9 * sorted.size).ceil_div(10))
  Spread {
    min: sorted[0],
    median: sorted[sorted.size.ceil_div(2) - 1],
    p90: sorted[(9 * sorted.size).ceil_div(10) - 1],
    max: sorted[sorted.size - 1],
  }
}

proof fn rank_gives_percentile(durations: [Duration], sorted: [Duration], percent: Int, rank: Int) {
  require is_permutation(sorted, durations)
  require every j in 0..sorted.size {
    every i in 0..j { sorted[i] <= sorted[j] }
  }

  require 1 <= rank <= sorted.size and 100 * (rank - 1) < percent * sorted.size <= 100 * rank
  claim is_percentile(durations, percent, sorted[rank - 1])

  spec time = sorted[rank - 1]
  prove sorted[rank - 1..].count(it => it < time) == 0
  prove sorted[..rank].count(it => it <= time) == rank
  prove sorted.count(it => it < time) < rank <= sorted.count(it => it <= time)
  prove sorted.count(it => it < time) == durations.count(it => it < time)
  prove sorted.count(it => it <= time) == durations.count(it => it <= time)
  prove sorted.size == durations.size
  prove durations.has(time)
}

expect spread([5s]) == Spread { min: 5s, median: 5s, p90: 5s, max: 5s }
expect spread([8s, 2s]) == Spread { min: 2s, median: 2s, p90: 8s, max: 8s }

expect spread(List.filled_by(10, i => 10s - 1s * i))
  == Spread { min: 1s, median: 5s, p90: 9s, max: 10s }

expect spread(List.filled_by(11, i => 11s - 1s * i))
  == Spread { min: 1s, median: 6s, p90: 10s, max: 11s }
