// Handles one connection: it reads each request, carries it out, and sends the reply.
import error
import net
import server/listener
import server/rules
import server/saved_state
import ./events { Event, Name }
import ./protocol { max_batch_size, max_line_size }
import ./rejection { bad, Rejection }
import ./session { Session }
import ./state { database, State }

pub const options: listener.Options = listener.Options {
  idle_timeout: 1h,  // A session ends with its connection, and people stop to think.
  request_read_timeout: 60s,
  shutdown_timeout: 4s,
  files_per_connection: 0,
  memory_per_connection: 2 << 20,
}

pub fn handle_connection(edit connection: listener.Connection) {
  var session = Session()
  loop {
    connection.mark_idle()  // A shutdown doesn't wait for a connection that is between requests.
    line = connection.read_line(max_line_size)
    reply = respond(edit connection, edit session, line) catch Rejection(why) {
      // A stranger may be speaking another protocol, so its later lines mustn't run as commands.
      // But a typing mistake shouldn't cost anyone their session.
      is_stranger = why.code is :unknown and not session.has_work()
      Reply { text: why.reply(), is_last: is_stranger }
    }

    connection.send("{reply.text}\n")
    connection.flush()  // The next request may already be here, and may take a long time.
    if reply.is_last { return }
  }
}

data Reply { text: Text, is_last: Bool = false }

fn respond(edit connection: listener.Connection, edit session: Session, line: [u8]) -> Reply {
  match protocol.parse_request(line) {
    :command(command) => Reply { text: session.run(database.state(), command) }
    :load(name, count) => Reply { text: load(name, read_batch(edit connection, count)) }
    :bad_load => {
      why = bad("expected LOAD BATCH COUNT, with a count from 1 to {max_batch_size}")
      Reply { text: why.reply(), is_last: true }
    }
    :quit => Reply { text: "OK", is_last: true }
  }
}

// Reads all of the batch's lines even if one is malformed, so that none is taken for a command.
fn read_batch(edit connection: listener.Connection, count: Size) -> List<Event> {
  var batch = List<Event>(), first_problem: Rejection? = none
  for number in 1..=count {
    line = connection.read_line(max_line_size)
    event = protocol.parse_event(line) catch why {
      if first_problem is none { first_problem = bad("event {number}: {why.message}") }
      continue
    }

    batch.push(event)
  }

  if first_problem is some(why) { fail why }
  batch
}

// Returns once the batch is on disk.
fn load(name: Name, batch: [Event]) -> Text {
  // The batch is only confirmed once the store has saved the change that loaded it.
  claim before State.load(_, loaded_name, loaded) { loaded_name == name and loaded == batch }
  claim if succeeds { State.load returned _ }
  claim if succeeds {
    any saved_state.Database<State>.change<Bool>(_, _) returned was_new {
      result == if was_new { "OK loaded={batch.size}" } else { "OK repeated={batch.size}" }
    }
  }

  is_new = database.change(
    rules.no_caller(),
    (state, _) => state.load(name, batch),
  ) catch error.Error(e) {
    Log.line("can't save a batch: {e}")
    fail why_not_saved(e)
  }

  if is_new { "OK loaded={batch.size}" } else { "OK repeated={batch.size}" }
}

fn why_not_saved(failure: error.Error) -> Rejection {
  if not failure.had_no_effect() {
    Rejection { code: :unsure, message: "the batch may not have been saved, so send it again" }
  } else if failure.status == 507 {
    Rejection { code: :full, message: "the server has no room for more events" }
  } else {
    Rejection { code: :down, message: "the batch wasn't saved" }
  }
}

// The listener calls this whenever a connection ends, unless handle_connection returned normally.
pub fn send_goodbye(socket: net.Conn, reason: listener.EndReason) {
  why = match reason {
    :full => Rejection { code: :full, message: "the server has no room for this session" }
    :too_long => bad("a line can have at most {max_line_size} bytes")
    :draining | :idle | :stopped(_) | :closed | :aborted => return
  }

  _ = Net.write(socket, "{why.reply()}\n")
}
