// What one connection has open, and the commands that work on it.
import ./protocol { Command }
import ./state { Snapshot, State }

pub type Session { snapshot: Snapshot? = none }

pub fn Session.new() -> Session { Session {} }

// Whether the client would lose anything if its connection were closed.
pub fn Session.has_work(self) -> Bool { @snapshot is not none }

// Returns the reply.
pub fn Session.run(edit self, state: Frozen<State>, command: Command) -> Text {
  match command {
    :snapshot => {
      snapshot = state.snapshot()
      @snapshot = snapshot
      "OK events={snapshot.event_count} accounts={snapshot.account_count}"
    }
  }
}
