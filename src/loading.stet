// Saves a batch that has been read, and says what became of it.
import error
import tasks
import server/rules
import server/saved_state
import ./batch { Batch }
import ./events { Name }
import ./rejection { Rejection }
import ./state { database, State }

pub const no_room: Rejection = Rejection {
  code: :full,
  message: "the server has no room for more events",
}

const not_saved: Rejection = Rejection { code: :down, message: "the batch wasn't saved" }

const maybe_saved: Rejection = Rejection {
  code: :unsure,
  message: "the batch may not have been saved, so send it again",
}

// If memory runs out, it's the load that ends and not the session.
pub fn load_apart(name: Name, batch: Batch) -> Text {
  claim if succeeds {
    any load(loaded_name, loaded) returned reply {
      loaded_name == name and loaded == batch and reply == result
    }
  }

  tasks.isolated(() => load(name, batch)) catch tasks.StopReport(stop) {
    match stop.reason {
      :panic => panic("a load was stopped: {stop}")
      _ if stop.had_side_effect => fail maybe_saved
      :memory => fail no_room
      :cpu | :canceled | :shutdown => fail not_saved
    }
  }
}

// Returns once the batch is on disk.
fn load(name: Name, batch: Batch) -> Text {
  // The batch is only confirmed once the store has saved the change that loaded it.
  claim before State.load(_, loaded_name, loaded) { loaded_name == name and loaded == batch }
  claim if succeeds { State.load returned _ }
  claim if succeeds {
    any saved_state.Database<State>.change<Bool>(_, _) returned was_new {
      result == if was_new { "OK loaded={batch.size()}" } else { "OK repeated={batch.size()}" }
    }
  }

  is_new = database.change(
    rules.no_caller(),
    (state, _) => state.load(name, batch),
  ) catch error.Error(e) {
    Log.line("can't save a batch: {e}")
    fail why_not_saved(e)
  }

  if is_new { "OK loaded={batch.size()}" } else { "OK repeated={batch.size()}" }
}

// The store reports failures by HTTP's statuses. It gives this one when the disk is full, or when
// it has used its share of memory.
const insufficient_storage = 507

fn why_not_saved(failure: error.Error) -> Rejection {
  if not failure.had_no_effect() {
    maybe_saved
  } else if failure.status == insufficient_storage {
    no_room
  } else {
    not_saved
  }
}
