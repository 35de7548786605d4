import ./funnel { Occurrence, Step }

// The funnel is kinds 0, 1 and 2 in turn, and account n takes its first n % 4 steps.
fn outcome_among(accounts: [AccountId]) -> Outcome {
  steps = List.filled_by(3, kind => Step { kinds: [u32(kind)], forbidden_next: [] })
  measure(Funnel { steps, limit: 1h }, Group { accounts }, account => History {
    events: List.filled_by(account % 4, i => Occurrence {
      time: Moment.from_seconds(i),
      kind: u32(i),
    }),
  }).0
}

test "each step splits the previous step's survivors in two" {
  outcome = outcome_among([0, 1, 2, 3, 5, 7])
  expect outcome.survivors(1).accounts == [1, 2, 3, 5, 7] and outcome.dropouts(1).accounts == [0]
  expect outcome.survivors(2).accounts == [2, 3, 7] and outcome.dropouts(2).accounts == [1, 5]
  expect outcome.survivors(3).accounts == [3, 7] and outcome.dropouts(3).accounts == [2]
  expect outcome.counts(2) == Counts { reached: 3, dropped: 2 }
}

expect outcome_among([]).counts(1) == Counts { reached: 0, dropped: 0 }
