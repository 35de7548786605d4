// Runs a funnel, as a client wrote it, on the events in a snapshot.
import ./definition { Definition }
import ./group { Group }
import ./outcome { Outcome }
import ./report
import ./state { Snapshot, State }
import ./timing { journey_of, Timings }

pub data Answer { outcome: Frozen<Outcome>, timings: ProofOnly<Timings>, reply: Text }

pub fn answer(state: State, snapshot: Snapshot, among: Group, definition: Definition) -> Answer {
  // Each of the group's accounts is counted and timed by the furthest attempt in its history.
  spec written = definition.resolve(name => state.kind_of(snapshot, name))
  claim result.outcome.step_count == definition.steps.size
  claim result.outcome.progress.size == among.accounts.size
  claim result.outcome.is_timed_by(result.timings, definition.limit)
  claim every i, account in among.accounts {
    history = state.history(snapshot, account)
    result.outcome.progress[i].account == account
      and result.timings.journeys[i] == journey_of(history, written.furthest_attempt(history))
  }

  claim result.reply == report.of_funnel(definition, result.outcome, result.timings)

  funnel = definition.resolve(name => state.kind_of(snapshot, name))
  (measured, timings) = outcome.measure(funnel, among, account => state.history(snapshot, account))
  reply = report.of_funnel(definition, measured, timings)
  Answer { outcome: Frozen.of(measured), timings: proof_only(timings), reply }
}
