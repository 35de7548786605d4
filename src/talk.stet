// Handles one connection: it reads each request, carries it out, and sends the reply.
//
// When memory is short, the runtime stops the largest tasks, and a session that's stopped loses all
// that it has saved. So a session's own task stays small: a batch or a reply is kept Frozen, which
// doesn't count as the task's, and large work runs in a task of its own.
import error
import net
import serving
import tasks
import server/listener
import server/rules
import server/saved_state
import ./events { Batch, Name }
import ./protocol { max_batch_size, max_line_size }
import ./rejection { bad, Rejection }
import ./session { Session }
import ./state { database, State }

pub const options: listener.Options = listener.Options {
  idle_timeout: 1h,  // A session ends with its connection, and people stop to think.
  request_read_timeout: 60s,
  shutdown_timeout: 4s,
  files_per_connection: 0,
  memory_per_connection: 2 << 20,
}

pub fn handle_connection(edit connection: listener.Connection) {
  var session = Session()
  loop {
    connection.mark_idle()  // A shutdown doesn't wait for a connection that is between requests.
    line = read_line(edit connection)
    reply = respond(edit connection, edit session, line) catch Rejection(why) {
      // A stranger may be speaking another protocol, so its later lines mustn't run as commands.
      // But a typing mistake shouldn't cost anyone their session.
      is_stranger = why.code is :unknown and not session.has_work()
      Reply { text: Frozen.of(why.reply()), is_last: is_stranger }
    }

    send_reply(edit connection, reply.text)
    if reply.is_last { return }
  }
}

// Returns the next line, without its LF or CR LF. When memory or connections are short, the
// listener ends sessions that are waiting with input left in their buffers, as they do in its own
// read_line. So this takes each piece of a line out of the buffer before it waits for the next.
fn read_line(edit connection: listener.Connection) -> List<u8> {
  var line = read_piece(edit connection)
  while line.last() != '\n' {
    if line.size > max_line_size + "\r".size { fail listener.EndReason.too_long }
    line.append(read_piece(edit connection))
  }

  line.truncate(line.size - if line.ends_with("\r\n") { 2 } else { 1 })
  if line.size > max_line_size { fail listener.EndReason.too_long }
  line
}

// Returns what has arrived, up to and including the next LF.
fn read_piece(edit connection: listener.Connection) -> List<u8> {
  // This reads 4 KB at a time, where fill_buffer would hold 64 KB.
  if connection.buffered().is_empty() { _ = connection.peek(1) }
  connection.read_some(connection.buffered().find_or_end('\n') + 1)
}

data Reply { text: Frozen<Text>, is_last: Bool = false }

fn send_reply(edit connection: listener.Connection, text: Str) {
  // Only a reply's end is copied to add the newline, and a short one still goes in one piece.
  end = text.last_bytes(max_line_size)
  if end.size < text.size { connection.send(text.bytes[..text.size - end.size]) }
  connection.send("{end}\n")
  connection.flush()  // The next request may already be here, and may take a long time.
}

fn respond(edit connection: listener.Connection, edit session: Session, line: [u8]) -> Reply {
  match protocol.parse_request(line) {
    :command(command) => Reply { text: session.run(database.state(), command) }
    :load(name, count) => Reply {
      text: Frozen.of(load_apart(name, read_batch(edit connection, count))),
    }
    :bad_load => {
      why = bad("expected LOAD BATCH COUNT, with a count from 1 to {max_batch_size}")
      Reply { text: Frozen.of(why.reply()), is_last: true }
    }
    :quit => Reply { text: Frozen.of("OK"), is_last: true }
  }
}

const no_room: Rejection = Rejection {
  code: :full,
  message: "the server has no room for more events",
}

const not_saved: Rejection = Rejection { code: :down, message: "the batch wasn't saved" }

const maybe_saved: Rejection = Rejection {
  code: :unsure,
  message: "the batch may not have been saved, so send it again",
}

// A batch is only read while less of the server's memory than this is in use. The store stops
// adding events at 75%, so a full server can still read a batch and confirm that it's a repeat.
const max_memory_percent = 80

// A batch is held in parts of this many events, since one list of them all would take half of the
// 64 KB that a session can count on.
const part_size = 50

type Parts = List<Frozen<Batch>>

fn joined(parts: Parts) -> Batch { parts.flat_map(it => copy it.value) }

// Reads all of the batch's lines even if it's refused, so that none is taken for a command.
fn read_batch(edit connection: listener.Connection, count: Size) -> Parts {
  var parts = Parts(), latest = Batch(), first_problem: Rejection? = none
  for number in 1..=count {
    line = read_line(edit connection)
    if first_problem is not none { continue }
    event = protocol.parse_event(line) catch why {
      first_problem = bad("event {number}: {why.message}")
      continue
    }

    if serving.lasts_past(max_memory_percent, 0) {
      first_problem = no_room
      parts.clear()
      latest.clear()
      continue
    }

    latest.push(Frozen.of(event))
    if latest.size == part_size or number == count {
      parts.push(Frozen.of(replace(edit latest, [])))
    }
  }

  if first_problem is some(why) { fail why }
  parts
}

// If memory runs out, it's the load that ends and not the session.
fn load_apart(name: Name, parts: Parts) -> Text {
  claim if succeeds {
    any load(loaded_name, loaded) returned reply {
      loaded_name == name and loaded == joined(parts) and reply == result
    }
  }

  tasks.isolated(() => load(name, joined(parts))) catch tasks.StopReport(stop) {
    match stop.reason {
      :panic => panic("a load was stopped: {stop}")
      _ if stop.had_side_effect => fail maybe_saved
      :memory => fail no_room
      :cpu | :canceled | :shutdown => fail not_saved
    }
  }
}

// Returns once the batch is on disk.
fn load(name: Name, batch: Batch) -> Text {
  // The batch is only confirmed once the store has saved the change that loaded it.
  claim before State.load(_, loaded_name, loaded) { loaded_name == name and loaded == batch }
  claim if succeeds { State.load returned _ }
  claim if succeeds {
    any saved_state.Database<State>.change<Bool>(_, _) returned was_new {
      result == if was_new { "OK loaded={batch.size}" } else { "OK repeated={batch.size}" }
    }
  }

  is_new = database.change(
    rules.no_caller(),
    (state, _) => state.load(name, batch),
  ) catch error.Error(e) {
    Log.line("can't save a batch: {e}")
    fail why_not_saved(e)
  }

  if is_new { "OK loaded={batch.size}" } else { "OK repeated={batch.size}" }
}

fn why_not_saved(failure: error.Error) -> Rejection {
  if not failure.had_no_effect() {
    maybe_saved
  } else if failure.status == 507 {
    no_room
  } else {
    not_saved
  }
}

// The listener calls this whenever a connection ends, unless handle_connection returned normally.
pub fn send_goodbye(socket: net.Conn, reason: listener.EndReason) {
  why = match reason {
    :full => Rejection { code: :full, message: "the server has no room for this session" }
    :too_long => bad("a line can have at most {max_line_size} bytes")
    :draining | :idle | :stopped(_) | :closed | :aborted => return
  }

  _ = Net.write(socket, "{why.reply()}\n")
}
