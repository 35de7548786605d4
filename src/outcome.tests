import ./funnel { Occurrence, Step }

// The funnel is kinds 0, 1 and 2 in turn, and account n takes its first n % 4 steps.
fn outcome_among(accounts: [AccountId]) -> Outcome {
  steps = List.filled_by(3, kind => Step { kinds: [u32(kind)], forbidden_next: [] })
  measure(Funnel { steps, limit: 1h }, Group { accounts }, account => History {
    events: List.filled_by(account % 4, i => Occurrence {
      time: Moment.from_seconds(i),
      kind: u32(i),
    }),
  }).0
}

test "each step splits the previous step's survivors in two" {
  outcome = outcome_among([0, 1, 2, 3, 5, 7])
  (step, survivors, dropouts): (Size, List<AccountId>, List<AccountId>) =
    each((1, [1, 2, 3, 5, 7], [0]), (2, [2, 3, 7], [1, 5]), (3, [3, 7], [2]))
  expect outcome.group(:survivors, step).accounts == survivors
  expect outcome.group(:dropouts, step).accounts == dropouts
  expect outcome.count(:survivors, step) == survivors.size
  expect outcome.count(:dropouts, step) == dropouts.size
}

expect Cohort.all.all(cohort => outcome_among([]).count(cohort, 1) == 0)
