// Runs a funnel, as a client wrote it, on the events in a snapshot.
part proofs/analysis

import time
import ./definition { Definition }
import ./events { EventName }
import ./funnel { Funnel, late_date_hides_nothing }
import ./group { Group }
import ./outcome { Outcome }
import ./rejection { Rejection }
import ./report
import ./state { kinds_are_those_seen, nothing_is_after_latest, Snapshot, snapshot_is_fixed, State }
import ./timing { journey_of, Timings }

pub data Answer { outcome: Frozen<Outcome>, timings: ProofOnly<Timings>, reply: Text }

const no_latest: Rejection = Rejection {
  code: :missing,
  message: "ASOF LATEST needs a snapshot that has events",
}

// Whether the funnel asks for the time of the newest event, and there isn't one.
pub spec fn lacks_date(state: State, snapshot: Snapshot, definition: Definition) -> Bool {
  definition.as_of is some(:latest) and state.latest_time(snapshot) is none
}

// The time that a funnel is shown at, if it has ASOF.
fn date_of(state: State, snapshot: Snapshot, definition: Definition) -> Moment? {
  // The claims of `resolve` call this function just as its code does, so they rest on this claim.
  claim match definition.as_of {
    none => succeeds and result is none
    some(:written(date)) => succeeds and result == date
    some(:latest) => if state.latest_time(snapshot) is some(date) {
      succeeds and result == date
    } else {
      fails Rejection { code: :missing, .. }
    }
  }

  match try definition.as_of {
    :written(date) => date
    :latest => state.latest_time(snapshot) else fail no_latest
  }
}

fn resolve(state: State, snapshot: Snapshot, definition: Definition) -> Funnel {
  // The claims of `answer` call this function just as its code does, so they rest on this claim.
  claim if succeeds {
    date = date_of(state, snapshot, definition)
    identical(result, definition.resolve(date, name => state.kind_of(snapshot, name)))
  }

  date = date_of(state, snapshot, definition)
  definition.resolve(date, name => state.kind_of(snapshot, name))
}

// The funnel's names that none of the snapshot's events has, which may be misspelled.
fn unseen_names(state: State, snapshot: Snapshot, definition: Definition) -> List<EventName> {
  definition.names().filter(name => state.kind_of(snapshot, name) is none)
}

pub fn answer(state: State, snapshot: Snapshot, among: Group, definition: Definition) -> Answer {
  claim fails == lacks_date(state, snapshot, definition)
  claim if succeeds {
    result.outcome.step_count == definition.steps.size
      and result.outcome.has_date == (definition.as_of is not none)
      and result.outcome.progress.size == among.accounts.size
      and result.outcome.is_timed_by(result.timings, definition.limit)
  }

  // Each of the group's accounts is counted and timed by the furthest attempt in its history.
  claim if succeeds {
    resolved = resolve(state, snapshot, definition)
    every i, account in among.accounts {
      history = state.history(snapshot, account)
      result.outcome.progress[i].account == account
        and result.outcome.progress[i].is_pending == resolved.standing(history).is_pending
        and result.timings.journeys[i] == journey_of(history, resolved.standing(history).furthest)
    }
  }

  claim if succeeds {
    latest = if definition.as_of is some(:latest) { state.latest_time(snapshot) } else { none }
    unseen = unseen_names(state, snapshot, definition)
    result.reply == report.of_funnel(
      definition.steps, definition.limit, unseen, latest, result.outcome, result.timings,
    )
  }

  funnel = resolve(state, snapshot, definition)
  (measured, timings) = outcome.measure(funnel, among, account => state.history(snapshot, account))
  unseen = unseen_names(state, snapshot, definition)
  found_date = if definition.as_of is some(:latest) { funnel.date } else { none }
  reply =
    report.of_funnel(definition.steps, definition.limit, unseen, found_date, measured, timings)
  Answer { outcome: Frozen.of(measured), timings: proof_only(timings), reply }
}

// ## What's proved across answers

// Whatever has been loaded since a snapshot was opened, a funnel gets the answer that it got then.
pub proof fn answer_is_fixed(then: State, now: State, among: Group, definition: Definition) {
  spec snapshot = then.snapshot()

  require now.extends(then)

  // `answer` reads each history itself, so these leave out only the runs that have no answer.
  require answer(then, snapshot, among, definition) returns _
  require answer(now, snapshot, among, definition) returns _
  require every account in among.accounts {
    then.history(snapshot, account) returns _ and now.history(snapshot, account) returns _
  }

  spec first = answer(then, snapshot, among, definition)
  spec later = answer(now, snapshot, among, definition)
  claim later.outcome == first.outcome and later.reply == first.reply

  same_results(then, now, among, definition)
  same_unseen_names(then, now, definition)
}

// The unseen names are exactly those of the funnel's that no event had when the snapshot was
// opened, each once, whatever has been loaded since.
pub proof fn unseen_is_exact(then: State, now: State, definition: Definition) {
  require then.is_valid() and now.extends(then)
  require unseen_names(now, then.snapshot(), definition) returns _

  spec unseen = unseen_names(now, then.snapshot(), definition)
  claim every name: EventName {
    unseen.has(name) == (definition.mentions(name) and not then.has_event_named(name))
  }

  claim every name in unseen { unseen.count(it => it == name) == 1 }

  kinds_are_those_seen(then, now)
}

// ASOF LATEST reports a time, and has the same steps' lines and groups as that time written out.
pub proof fn latest_is_as_written(
  state: State,
  snapshot: Snapshot,
  among: Group,
  definition: Definition,
  date: Moment,
) {
  require definition.as_of is some(:latest) and state.latest_time(snapshot) == date

  spec dated = Definition { ..definition, as_of: :written(date) }

  require answer(state, snapshot, among, definition) returns _
  require answer(state, snapshot, among, dated) returns _
  require every account in among.accounts { state.history(snapshot, account) returns _ }

  spec latest = answer(state, snapshot, among, definition)
  spec written = answer(state, snapshot, among, dated)
  claim latest.outcome == written.outcome

  spec lines = report.step_lines(definition.steps, written.outcome, written.timings)
  spec summary = report.funnel_summary(among.accounts.size, unseen_names(state, snapshot, dated))
  claim written.reply == report.listing(summary, lines)
  claim latest.reply == report.listing("{summary} asof={time.format(date)}", lines)

  // Both resolve to the same funnel, so each account's journey is the same.
  timing.journeys_decide(latest.timings, written.timings)
}

// ASOF LATEST hides nothing: each account gets as far as it does with no ASOF, at the same times.
pub proof fn latest_hides_nothing(
  state: State,
  snapshot: Snapshot,
  among: Group,
  definition: Definition,
) {
  require definition.as_of is some(:latest)

  spec undated = Definition { ..definition, as_of: none }

  require answer(state, snapshot, among, definition) returns _
  require answer(state, snapshot, among, undated) returns _
  require every account in among.accounts { state.history(snapshot, account) returns _ }

  spec latest = answer(state, snapshot, among, definition)
  spec whole = answer(state, snapshot, among, undated)
  claim every step: Size {
    latest.outcome.count(:survivors, step) == whole.outcome.count(:survivors, step)
      and latest.outcome.count(:dropouts, step) == whole.outcome.count(:dropouts, step)
  }

  claim identical(latest.timings, whole.timings)

  latest_keeps_journeys(state, snapshot, among, definition)
}
