// Handles one connection: it reads each request, carries it out, and sends the reply.
//
// Above about 87% of the memory limit, the runtime stops any task that's over 64 KB, and a session
// that's stopped loses its funnels and groups. So a session's own task has to stay under that:
// - Its stack and its names need most of the room.
// - A batch that's being read may take 16 KB. The rest of it is Frozen, as replies and results are,
//   and so doesn't count as the task's.
// - Large work runs in a task of its own, which can be stopped without ending the session.
import net
import server/listener
import ./lines { read_line, send_reply }
import ./loading { load_apart }
import ./protocol { max_batch_size, max_line_size }
import ./receiving { read_batch }
import ./rejection { bad, Rejection }
import ./session { Session }
import ./state { database }

pub const options: listener.Options = listener.Options {
  idle_timeout: 1h,  // A session ends with its connection, and people stop to think.
  request_read_timeout: 60s,
  shutdown_timeout: 4s,
  files_per_connection: 0,
  memory_per_connection: 2 << 20,
}

pub fn handle_connection(edit connection: listener.Connection) {
  var session = Session()
  loop {
    connection.mark_idle()  // A shutdown doesn't wait for a connection that is between requests.
    line = read_line(edit connection)
    reply = respond(edit connection, edit session, line) catch Rejection(why) {
      // A stranger may be speaking another protocol, so its later lines mustn't run as commands.
      // But a typing mistake shouldn't cost anyone their session.
      is_stranger = why.code is :unknown and not session.has_work()
      Reply { text: Frozen.of(why.reply()), is_last: is_stranger }
    }

    send_reply(edit connection, reply.text)
    if reply.is_last { return }
  }
}

data Reply { text: Frozen<Text>, is_last: Bool = false }

fn respond(edit connection: listener.Connection, edit session: Session, line: [u8]) -> Reply {
  match protocol.parse_request(line) {
    :command(command) => Reply { text: session.run(database.state(), command) }
    :load(name, count) => Reply {
      text: Frozen.of(load_apart(name, read_batch(edit connection, count))),
    }
    :bad_load => {
      why = bad("expected LOAD BATCH COUNT, with a count from 1 to {max_batch_size}")
      Reply { text: Frozen.of(why.reply()), is_last: true }
    }
    :quit => Reply { text: Frozen.of("OK"), is_last: true }
  }
}

// The listener calls this whenever a connection ends, unless handle_connection returned normally.
pub fn send_goodbye(socket: net.Conn, reason: listener.EndReason) {
  why = match reason {
    :full => Rejection { code: :full, message: "the server has no room for this session" }
    :too_long => bad("a line can have at most {max_line_size} bytes")
    :draining | :idle | :stopped(_) | :closed | :aborted => return
  }

  _ = Net.write(socket, "{why.reply()}\n")
}
