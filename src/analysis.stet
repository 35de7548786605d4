// Runs a funnel, as a client wrote it, on the events in a snapshot.
import ./definition { Definition }
import ./group { Group }
import ./outcome { Outcome }
import ./report
import ./state { Snapshot, snapshot_is_fixed, State }
import ./timing { journey_of, Timings }

pub data Answer { outcome: Frozen<Outcome>, timings: ProofOnly<Timings>, reply: Text }

pub fn answer(state: State, snapshot: Snapshot, among: Group, definition: Definition) -> Answer {
  // Each of the group's accounts is counted and timed by the furthest attempt in its history.
  spec written = definition.resolve(name => state.kind_of(snapshot, name))
  claim result.outcome.step_count == definition.steps.size
  claim result.outcome.has_date == (definition.as_of is not none)
  claim result.outcome.progress.size == among.accounts.size
  claim result.outcome.is_timed_by(result.timings, definition.limit)
  claim every i, account in among.accounts {
    history = state.history(snapshot, account)
    result.outcome.progress[i].account == account
      and result.outcome.progress[i].is_pending == written.standing(history).is_pending
      and result.timings.journeys[i] == journey_of(history, written.standing(history).furthest)
  }

  claim result.reply == report.of_funnel(definition, result.outcome, result.timings)

  funnel = definition.resolve(name => state.kind_of(snapshot, name))
  (measured, timings) = outcome.measure(funnel, among, account => state.history(snapshot, account))
  reply = report.of_funnel(definition, measured, timings)
  Answer { outcome: Frozen.of(measured), timings: proof_only(timings), reply }
}

// Whatever has been loaded since a snapshot was opened, a funnel gets the answer that it got then.
pub proof fn answer_is_fixed(then: State, now: State, among: Group, definition: Definition) {
  spec snapshot = then.snapshot()

  require now.extends(then)

  // `answer` makes these calls itself, so this leaves out only the runs that have no answer.
  require every account in among.accounts {
    then.history(snapshot, account) returns _ and now.history(snapshot, account) returns _
  }

  spec first = answer(then, snapshot, among, definition)
  spec later = answer(now, snapshot, among, definition)
  claim later.outcome == first.outcome and later.reply == first.reply

  // It's the same funnel on the same histories, so each account's journey is the same.
  snapshot_is_fixed(then, now)
  spec funnel = definition.resolve(name => then.kind_of(snapshot, name))
  prove identical(definition.resolve(name => now.kind_of(snapshot, name)), funnel)
  prove every i, account in among.accounts {
    later.timings.journeys[i] == first.timings.journeys[i]
  } by {
    spec history = then.history(snapshot, account)
    prove identical(now.history(snapshot, account), history)
    prove first.timings.journeys[i] == journey_of(history, funnel.standing(history).furthest)
    prove later.timings.journeys[i] == journey_of(history, funnel.standing(history).furthest)
  }

  prove later.timings.journeys == first.timings.journeys
  prove later.outcome == first.outcome
  timing.journeys_decide(later.timings, first.timings)
}
