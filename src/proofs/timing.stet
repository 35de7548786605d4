// Why an attempt's times are within the limit, and why a rank in a sorted list is a percentile.
part of timing

pub proof fn attempt_is_in_time(funnel: Funnel, history: History, attempt: [Size]) {
  require funnel.allows(history, attempt)
  claim is_in_time(journey_of(history, attempt), funnel.limit)

  prove every j in 0..attempt.size {
    every i in 0..=j { attempt[i] <= attempt[j] }
  }

  prove every j in 0..history.events.size {
    every i in 0..=j { history.events[i].time <= history.events[j].time }
  }
}

proof fn rank_gives_percentile(durations: [Duration], sorted: [Duration], percent: Int, rank: Int) {
  require is_permutation(sorted, durations)
  require every j in 0..sorted.size {
    every i in 0..j { sorted[i] <= sorted[j] }
  }

  require 1 <= rank <= sorted.size and 100 * (rank - 1) < percent * sorted.size <= 100 * rank
  claim is_percentile(durations, percent, sorted[rank - 1])

  spec time = sorted[rank - 1]
  prove sorted[rank - 1..].count(it => it < time) == 0
  prove sorted[..rank].count(it => it <= time) == rank
  prove sorted.count(it => it < time) < rank <= sorted.count(it => it <= time)
  prove sorted.count(it => it < time) == durations.count(it => it < time)
  prove sorted.count(it => it <= time) == durations.count(it => it <= time)
  prove sorted.size == durations.size
  prove durations.has(time)
}

// Timings hold nothing but what their journeys say.
pub proof fn journeys_decide(a: Timings, b: Timings) {
  require a.journeys == b.journeys
  claim identical(a, b)
}
