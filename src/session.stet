// What one connection has open, and the commands that work on it.
import cores
import ./definition { Definition }
import ./events { Name }
import ./group
import ./outcome { Outcome }
import ./protocol { Command }
import ./rejection { Rejection }
import ./report
import ./state { Snapshot, State }
import ./timing { Timings }

pub type Session { snapshot: Snapshot? = none, saved: Map<Text, Frozen<Outcome>> = Map() }

pub fn Session.new() -> Session { Session {} }

// Whether the client would lose anything if its connection were closed.
pub fn Session.has_work(self) -> Bool { @snapshot is not none }

// Returns the reply.
pub fn Session.run(edit self, state: Frozen<State>, command: Command) -> Text {
  match command {
    :snapshot => {
      snapshot = state.snapshot()
      @snapshot = snapshot
      "OK events={snapshot.event_count} accounts={snapshot.account_count}"
    }
    :funnel(name, definition) => @run_funnel(state, name, definition)
  }
}

fn Session.run_funnel(edit self, state: Frozen<State>, name: Name, definition: Definition) -> Text {
  snapshot = @open_snapshot()
  @check_can_save(name)
  among = group.everyone(u32(snapshot.account_count))

  // This can take seconds, so other sessions are served in the meantime.
  (result, reply) = cores.compute(() => {
    funnel = definition.resolve(event_name => state.kind_of(event_name))
    var timings = Timings()
    measured =
      outcome.measure(funnel, among, edit timings, account => state.history(snapshot, account))
    text = report.of_funnel(definition, measured, timings)
    (Frozen.of(measured), text)
  }) else fail Rejection { code: :down, message: "the funnel was stopped before it finished" }

  @saved[name] = result
  reply
}

fn Session.open_snapshot(self) -> Snapshot {
  @snapshot else fail Rejection { code: :missing, message: "open a SNAPSHOT first" }
}

fn Session.check_can_save(self, name: Name) {
  if @saved.has(name) {
    fail Rejection { code: :exists, message: "the name {name} is in use" }
  }
}
