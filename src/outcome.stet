// How far each account got through a funnel, and the counts and groups that follow from that.
import ./funnel { Funnel, History }
import ./group { AccountId, Group }
import ./timing { Timings }

// `reached` is the number of steps that the account took. It's narrow because a saved funnel has
// one of these for each account.
pub data Progress { account: AccountId, reached: u32, is_pending: Bool }

pub type Outcome {
  pub readonly step_count: Size,
  pub readonly has_date: Bool,
  pub readonly progress: List<Progress>,
}
  // Each account counts once.
  claim every j in 0..@progress.size {
    every i in 0..j { @progress[i].account < @progress[j].account }
  }

// Whether the timings have each account's steps, in order and within the limit.
pub spec fn Outcome.is_timed_by(self, timings: Timings, limit: Duration) -> Bool {
  timings.journeys.size == @progress.size and every i, journey in timings.journeys {
    journey.size == @progress[i].reached and timing.is_in_time(journey, limit)
  }
}

pub fn measure(
  funnel: Funnel,
  among: Group,
  history_of: pure fn(AccountId) -> History,
) -> (Outcome, Timings) {
  // Every account of the group is there, at the furthest step that it reached, and no other is.
  claim result.0.step_count == funnel.steps.size and result.0.progress.size == among.accounts.size
  claim result.0.has_date == (funnel.as_of is not none)
  claim every i, account in among.accounts {
    standing = funnel.standing(history_of(account))
    result.0.progress[i].account == account
      and result.0.progress[i].reached == standing.furthest.size
      and result.0.progress[i].is_pending == standing.is_pending
  }

  // It's timed by that same attempt.
  claim result.0.is_timed_by(result.1, funnel.limit)
  claim every i, account in among.accounts {
    result.1.journeys[i]
      == timing.journey_of(history_of(account), funnel.standing(history_of(account)).furthest)
  }

  var progress = List<Progress>(), timings = Timings()
  for account in among.accounts {
    history = history_of(account)
    standing = funnel.standing(history)
    attempt = standing.furthest
    proof timing.attempt_is_in_time(funnel, history, attempt)
    timings.add(history, attempt)
    progress.push(Progress { account, reached: u32(attempt.size), is_pending: standing.is_pending })
  }

  (Outcome { step_count: funnel.steps.size, has_date: funnel.as_of is not none, progress }, timings)
}

// The accounts that reached this step. Steps are numbered from 1, and everyone reaches step 0.
pub fn Outcome.survivors(self, step: Size) -> Group {
  claim every account: AccountId {
    result.accounts.has(account)
      == @progress.any(it => it.account == account and it.reached >= step)
  }

  Group { accounts: @progress.filter(it => it.reached >= step).map(it => it.account) }
}

// The accounts that reached the step before this one, and got no further.
pub fn Outcome.dropouts(self, step: Size) -> Group {
  claim every account: AccountId {
    result.accounts.has(account)
      == @progress.any(it => it.account == account and it.reached == step - 1)
  }

  Group { accounts: @progress.filter(it => it.reached == step - 1).map(it => it.account) }
}

pub data Counts { reached: Size, dropped: Size }

pub fn Outcome.counts(self, step: Size) -> Counts {
  // The counts are the sizes of the groups that a client can save.
  claim result.reached == @survivors(step).accounts.size
  claim result.dropped == @dropouts(step).accounts.size

  Counts {
    reached: @progress.count(it => it.reached >= step),
    dropped: @progress.count(it => it.reached == step - 1),
  }
}

// Whether this step's dropouts are told apart as pending or lost.
pub fn Outcome.is_split(self, step: Size) -> Bool { @has_date and step >= 2 }

// The dropouts that later events could still take to this step.
pub fn Outcome.pending(self, step: Size) -> Group {
  claim every account: AccountId {
    result.accounts.has(account)
      == @progress.any(it => it.account == account and it.reached == step - 1 and it.is_pending)
  }

  chosen = @progress.filter(it => it.reached == step - 1 and it.is_pending)
  Group { accounts: chosen.map(it => it.account) }
}

// The dropouts that no later events could take to this step.
pub fn Outcome.lost(self, step: Size) -> Group {
  claim every account: AccountId {
    result.accounts.has(account)
      == @progress.any(it => it.account == account and it.reached == step - 1 and not it.is_pending)
  }

  chosen = @progress.filter(it => it.reached == step - 1 and not it.is_pending)
  Group { accounts: chosen.map(it => it.account) }
}

pub data Split { pending: Size, lost: Size }

pub fn Outcome.split(self, step: Size) -> Split {
  // The counts are the sizes of the groups that a client can save.
  claim result.pending == @pending(step).accounts.size
  claim result.lost == @lost(step).accounts.size

  Split {
    pending: @progress.count(it => it.reached == step - 1 and it.is_pending),
    lost: @progress.count(it => it.reached == step - 1 and not it.is_pending),
  }
}

// Those who continued and those who dropped out add up exactly to the previous step's count.
pub proof fn counts_add_up(outcome: Outcome, step: Size) {
  require step >= 1
  claim outcome.counts(step).reached + outcome.counts(step).dropped
    == outcome.counts(step - 1).reached
  claim outcome.counts(0).reached == outcome.progress.size
}

// Nobody is lost between two steps, appears from nowhere, or both continues and drops out.
pub proof fn nobody_is_lost(outcome: Outcome, step: Size, account: AccountId) {
  require step >= 1

  spec continued = outcome.survivors(step).accounts.has(account)
  spec dropped = outcome.dropouts(step).accounts.has(account)
  claim outcome.survivors(step - 1).accounts.has(account) == (continued or dropped)
  claim not (continued and dropped)
}

// Pending and lost add up exactly to dropped, and each dropout is in just one of the two groups.
pub proof fn split_adds_up(outcome: Outcome, step: Size, account: AccountId) {
  claim outcome.split(step).pending + outcome.split(step).lost == outcome.counts(step).dropped

  spec pending = outcome.pending(step).accounts.has(account)
  spec lost = outcome.lost(step).accounts.has(account)
  claim outcome.dropouts(step).accounts.has(account) == (pending or lost)
  claim not (pending and lost)
}

// A later step has one time for each account that reached it, and figures unless that's nobody.
// They're in order, and none is negative or over the limit.
pub proof fn times_fit_counts(outcome: Outcome, timings: Timings, limit: Duration, step: Size) {
  require outcome.is_timed_by(timings, limit) and step >= 2

  spec reached = outcome.counts(step).reached
  claim timing.times_between(timings.journeys, step - 1, step).size == reached
  claim timing.times_between(timings.journeys, 1, step).size == reached
  claim (timings.spreads(step) is none) == (reached == 0)
  claim if timings.spreads(step) is some(found) {
    found.from_previous.is_within(limit) and found.from_start.is_within(limit)
  }

  // Each figure is one of these times.
  prove every time in timing.times_between(timings.journeys, step - 1, step) { 0s <= time <= limit }
  prove every time in timing.times_between(timings.journeys, 1, step) { 0s <= time <= limit }
}
