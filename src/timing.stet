// How long accounts took to reach each step.
import ./funnel { Attempt, History }

// Each list has an entry for every account that reached the step.
pub data StepTimes { from_previous: List<Duration> = [], from_start: List<Duration> = [] }

// steps[0] is for step 2, since the first step takes no time.
pub type Timings { pub readonly steps: List<StepTimes> = [] }

pub fn Timings.new() -> Timings { Timings {} }

pub fn Timings.add(edit self, history: History, attempt: Attempt) {
  for step in 1..attempt.size {
    if @steps.size < step { @steps.push(StepTimes {}) }
    time = history.events[attempt[step]].time
    @steps[step - 1].from_previous.push(time - history.events[attempt[step - 1]].time)
    @steps[step - 1].from_start.push(time - history.events[attempt[0]].time)
  }
}

pub data Spread { min: Duration, median: Duration, p90: Duration, max: Duration }

// Each figure is a time that some account really took. The median is the shortest that's enough for
// half of the accounts, and p90 the shortest that's enough for nine in ten.
pub fn spread(durations: [Duration]) -> Spread {
  require not durations.is_empty()

  sorted = durations.sorted()
  Spread {
    min: sorted[0],
    median: sorted[sorted.size.ceil_div(2) - 1],
    p90: sorted[(9 * sorted.size).ceil_div(10) - 1],
    max: sorted[sorted.size - 1],
  }
}

expect spread([5s]) == Spread { min: 5s, median: 5s, p90: 5s, max: 5s }
expect spread([8s, 2s]) == Spread { min: 2s, median: 2s, p90: 8s, max: 8s }

expect spread(List.filled_by(10, i => 10s - 1s * i))
  == Spread { min: 1s, median: 5s, p90: 9s, max: 10s }

expect spread(List.filled_by(11, i => 11s - 1s * i))
  == Spread { min: 1s, median: 6s, p90: 10s, max: 11s }
