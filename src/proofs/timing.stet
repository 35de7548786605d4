// Why an attempt's times are within the limit, and why a rank in a sorted list is a percentile.
part of timing

pub proof fn attempt_is_in_time(funnel: Funnel, history: History, attempt: [Size]) {
  require funnel.allows(history, attempt)
  claim is_in_time(journey_of(history, attempt), funnel.limit)
}

proof fn rank_gives_percentile(durations: [Duration], sorted: [Duration], percent: Int, rank: Int) {
  require is_permutation(sorted, durations)
  require every j in 0..sorted.size {
    every i in 0..j { sorted[i] <= sorted[j] }
  }

  require 1 <= rank <= sorted.size and 100 * (rank - 1) < percent * sorted.size <= 100 * rank
  claim is_percentile(durations, percent, sorted[rank - 1])
}

// Timings hold nothing but what their journeys say.
pub proof fn journeys_decide(a: Timings, b: Timings) {
  require a.journeys == b.journeys
  claim identical(a, b)
}
