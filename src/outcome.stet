// How far each account got through a funnel, and the counts and groups that follow from that.
import ./funnel { Funnel, History }
import ./group { AccountId, Group }
import ./timing { Timings }

// `reached` is the number of steps that the account took. It's narrow because a saved funnel has
// one of these for each account.
pub data Progress { account: AccountId, reached: u32, is_pending: Bool }

pub type Outcome {
  pub readonly step_count: Size,
  pub readonly has_date: Bool,
  pub readonly progress: List<Progress>,
}
  // Each account counts once.
  claim every j in 0..@progress.size {
    every i in 0..j { @progress[i].account < @progress[j].account }
  }

// Whether the timings have each account's steps, in order and within the limit.
pub spec fn Outcome.is_timed_by(self, timings: Timings, limit: Duration) -> Bool {
  timings.journeys.size == @progress.size and every i, journey in timings.journeys {
    journey.size == @progress[i].reached and timing.is_in_time(journey, limit)
  }
}

pub fn measure(
  funnel: Funnel,
  among: Group,
  history_of: pure fn(AccountId) -> History,
) -> (Outcome, Timings) {
  // Every account of the group is there, at the furthest step that it reached, and no other is.
  claim result.0.step_count == funnel.steps.size and result.0.progress.size == among.accounts.size
  claim result.0.has_date == (funnel.date is not none)
  claim every i, account in among.accounts {
    standing = funnel.standing(history_of(account))
    result.0.progress[i].account == account
      and result.0.progress[i].reached == standing.furthest.size
      and result.0.progress[i].is_pending == standing.is_pending
  }

  // It's timed by that same attempt.
  claim result.0.is_timed_by(result.1, funnel.limit)
  claim every i, account in among.accounts {
    result.1.journeys[i]
      == timing.journey_of(history_of(account), funnel.standing(history_of(account)).furthest)
  }

  var progress = List<Progress>(), timings = Timings()
  for account in among.accounts {
    history = history_of(account)
    standing = funnel.standing(history)
    attempt = standing.furthest
    proof timing.attempt_is_in_time(funnel, history, attempt)
    timings.add(history, attempt)
    progress.push(Progress { account, reached: u32(attempt.size), is_pending: standing.is_pending })
  }

  (Outcome { step_count: funnel.steps.size, has_date: funnel.date is not none, progress }, timings)
}

// The sets of accounts that a step has. Steps are numbered from 1, and everyone reaches step 0.
pub type Cohort =
  | survivors  // They reached the step.
  | dropouts   // They reached the step before it, and got no further.
  | pending    // They're dropouts that later events could still take to the step.
  | lost       // They're dropouts that no later events could take there.

// With a `match` here, saving the survivors took a quarter longer.
fn Progress.is_in(self, cohort: Cohort, step: Size) -> Bool {
  if cohort is :survivors { return @reached >= step }
  @reached == step - 1 and (cohort is :dropouts or @is_pending == (cohort is :pending))
}

// Whether this step's dropouts are told apart as pending or lost.
pub fn Outcome.is_split(self, step: Size) -> Bool { @has_date and step >= 2 }

pub fn Outcome.group(self, cohort: Cohort, step: Size) -> Group {
  claim every account: AccountId {
    result.accounts.has(account) == @places(account, cohort, step)
  }

  Group {
    accounts: @progress.filter_map(it => if it.is_in(cohort, step) { it.account } else { none }),
  }
}

// It's inline so that each caller's loop tests for just its own cohort.
pub inline fn Outcome.count(self, cohort: Cohort, step: Size) -> Size {
  // It's the size of the group that a client can save.
  claim result == @group(cohort, step).accounts.size

  @progress.count(it => it.is_in(cohort, step))
}

// ## What's proved of the cohorts

// Whether the account belongs in this cohort. It's kept apart from `is_in`, which it checks.
pub spec fn Outcome.places(self, account: AccountId, cohort: Cohort, step: Size) -> Bool {
  @progress.any(
    it => it.account == account and match cohort {
      :survivors => it.reached >= step
      :dropouts => it.reached == step - 1
      :pending => it.reached == step - 1 and it.is_pending
      :lost => it.reached == step - 1 and not it.is_pending
    }
  )
}

// Those who continued and those who dropped out add up exactly to the previous step's count.
pub proof fn counts_add_up(outcome: Outcome, step: Size) {
  require step >= 1
  claim outcome.count(:survivors, step) + outcome.count(:dropouts, step)
    == outcome.count(:survivors, step - 1)
  claim outcome.count(:survivors, 0) == outcome.progress.size
}

// Nobody vanishes between two steps, appears from nowhere, or both continues and drops out.
pub proof fn survivors_continue_or_drop_out(outcome: Outcome, step: Size, account: AccountId) {
  require step >= 1

  spec continued = outcome.group(:survivors, step).accounts.has(account)
  spec dropped = outcome.group(:dropouts, step).accounts.has(account)
  claim outcome.group(:survivors, step - 1).accounts.has(account) == (continued or dropped)
  claim not (continued and dropped)
}

// Pending and lost add up exactly to dropped, and each dropout is in just one of the two groups.
pub proof fn split_adds_up(outcome: Outcome, step: Size, account: AccountId) {
  claim outcome.count(:pending, step) + outcome.count(:lost, step) == outcome.count(:dropouts, step)

  spec pending = outcome.group(:pending, step).accounts.has(account)
  spec lost = outcome.group(:lost, step).accounts.has(account)
  claim outcome.group(:dropouts, step).accounts.has(account) == (pending or lost)
  claim not (pending and lost)
}

// A later step has one time for each account that reached it, and figures unless that's nobody.
// They're in order, and none is negative or over the limit.
pub proof fn times_fit_counts(outcome: Outcome, timings: Timings, limit: Duration, step: Size) {
  require outcome.is_timed_by(timings, limit) and step >= 2

  spec reached = outcome.count(:survivors, step)
  claim timing.times_between(timings.journeys, step - 1, step).size == reached
  claim timing.times_between(timings.journeys, 1, step).size == reached
  claim (timings.spreads(step) is none) == (reached == 0)
  claim if timings.spreads(step) is some(found) {
    found.from_previous.is_within(limit) and found.from_start.is_within(limit)
  }

  // Each figure is one of these times.
  prove every time in timing.times_between(timings.journeys, step - 1, step) { 0s <= time <= limit }
  prove every time in timing.times_between(timings.journeys, 1, step) { 0s <= time <= limit }
}
