// Why later loads don't change a snapshot's answer, and why ASOF LATEST hides nothing.
part of analysis

// ## Later loads

proof fn same_funnel(then: State, now: State, definition: Definition) {
  spec snapshot = then.snapshot()

  require now.extends(then) and not lacks_date(then, snapshot, definition)

  claim identical(resolve(now, snapshot, definition), resolve(then, snapshot, definition))

  snapshot_is_fixed(then, now)
}

// It's the same funnel on the same histories, so each account's journey is the same.
proof fn same_results(then: State, now: State, among: Group, definition: Definition) {
  spec snapshot = then.snapshot()

  require now.extends(then)
  require answer(then, snapshot, among, definition) returns _
  require answer(now, snapshot, among, definition) returns _
  require every account in among.accounts {
    then.history(snapshot, account) returns _ and now.history(snapshot, account) returns _
  }

  spec first = answer(then, snapshot, among, definition)
  spec later = answer(now, snapshot, among, definition)
  claim later.outcome == first.outcome and identical(later.timings, first.timings)

  snapshot_is_fixed(then, now)
  same_funnel(then, now, definition)
  spec funnel = resolve(then, snapshot, definition)
  prove every i, account in among.accounts {
    later.timings.journeys[i] == first.timings.journeys[i]
      and later.outcome.progress[i] == first.outcome.progress[i]
  } by {
    spec history = then.history(snapshot, account)
    spec standing = funnel.standing(history)

    // The first answer is taken from that standing.
    prove first.timings.journeys[i] == journey_of(history, standing.furthest)
      and first.outcome.progress[i].is_pending == standing.is_pending

    // So is the later one, since the account's history is the same.
    prove later.timings.journeys[i] == journey_of(history, standing.furthest)
      and later.outcome.progress[i].is_pending == standing.is_pending
  }
}

// The same names are unseen, since the snapshot knows the same ones.
proof fn same_unseen_names(then: State, now: State, definition: Definition) {
  spec snapshot = then.snapshot()

  require now.extends(then)

  claim identical(unseen_names(now, snapshot, definition), unseen_names(then, snapshot, definition))

  snapshot_is_fixed(then, now)
  spec names = definition.names()
  spec as_then = names.filter(name => then.kind_of(snapshot, name) is none)
  spec as_now = names.filter(name => now.kind_of(snapshot, name) is none)
  prove every name in names { now.kind_of(snapshot, name) == then.kind_of(snapshot, name) }
  prove identical(as_now, as_then)
}

// ## ASOF LATEST

// The two funnels differ only in a date that none of the snapshot's events is after.
proof fn latest_keeps_journeys(
  state: State,
  snapshot: Snapshot,
  among: Group,
  definition: Definition,
) {
  spec undated = Definition { ..definition, as_of: none }

  require definition.as_of is some(:latest)
  require answer(state, snapshot, among, definition) returns _
  require answer(state, snapshot, among, undated) returns _
  require every account in among.accounts { state.history(snapshot, account) returns _ }

  spec latest = answer(state, snapshot, among, definition)
  spec whole = answer(state, snapshot, among, undated)
  spec dated_funnel = resolve(state, snapshot, definition)
  claim every i, account in among.accounts {
    latest.timings.journeys[i] == whole.timings.journeys[i]
      and latest.outcome.progress[i].reached == whole.outcome.progress[i].reached
  } by {
    prove identical(resolve(state, snapshot, undated), Funnel { ..dated_funnel, date: none })
    nothing_is_after_latest(state, snapshot, account)
    late_date_hides_nothing(dated_funnel, state.history(snapshot, account))
  }
}
