// What the scripts share. Each runs in an empty folder, with the built program's path in PROGRAM
// and a free port in PORT.
import exec
import net
import settings
import tasks
import server/listener

fn server_port() -> net.Port { settings.port("PORT") else panic("PORT isn't set") }

// Starts the server, runs `scenario`, and checks that the server then stops cleanly.
pub fn with_server<E>(memory_limit: Literal, scenario: fn() fails E) {
  program = Env.get("PROGRAM") else panic("PROGRAM isn't set")
  start = exec.Start {
    output: :pipe,
    error: :inherit,
    settings: [exec.EnvVar { name: "STET_MEMORY", value: "{memory_limit}" }],
  }

  :started(server) = exec.start(exec.any_program(program, ["--port", "{server_port()}"]), start)
    else panic("the server didn't start")
  if Exec.stream(server, :output)?.next() is none { panic("the server didn't start") }

  scenario()
  if exec.stop(server, :term, 30s) is not :exited(0) { panic("the server didn't stop cleanly") }
}

pub type Client { socket: net.Conn, connection: listener.Connection }

pub fn connect() -> Client {
  socket = net.connect("127.0.0.1", server_port())
  connection = listener.wrap_outgoing(socket.id(), 120s)
  Client { socket, connection }
}

// Returns the lines of the reply.
pub fn Client.send(edit self, request: Str) -> List<Text> {
  @connection.send("{request}\n")
  @read_reply()
}

// The same, but it pauses after each of the numbers of bytes in `cuts`, which are in order.
pub fn Client.send_slowly(edit self, request: Str, cuts: [Size], pause: Duration) -> List<Text> {
  bytes = concat([request, "\n"])
  var sent: Size = 0
  for cut in cuts {
    @connection.send(bytes[sent..cut])
    @connection.flush()
    sent = cut
    _ = tasks.sleep(pause)
  }

  @connection.send(bytes[sent..])
  @read_reply()
}

// Sends this text as it is, and closes the sending side. Returns all that comes back until the
// server closes the connection.
pub fn Client.send_and_finish(edit self, text: Str) -> Text {
  @connection.send(text)
  @connection.flush()
  Net.shutdown(@socket)
  var received = List<u8>()
  loop {
    received.append(@connection.read_some(10_000) catch :closed { return received.utf8_lossy() })
  }
}

fn Client.read_reply(edit self) -> List<Text> {
  var lines: List<Text> = [@read_line()]
  if lines[0].strip_prefix("OK lines=") is some(rest) {
    count = rest.cut(' ').0.to_int() else panic("a listing says how long it is")
    for _ in 0..count { lines.push(@read_line()) }
  }

  lines
}

fn Client.read_line(edit self) -> Text { @connection.read_line(10_000).utf8_lossy() }

pub fn load_request(name: Str, events: [Text]) -> Text {
  "LOAD {name} {events.size}\n{events.join("\n")}"
}

// Returns the reply, which may be a refusal.
pub fn Client.try_load(edit self, name: Str, events: [Text]) -> Text {
  @send(load_request(name, events))[0]
}

pub fn Client.load(edit self, name: Str, events: [Text]) {
  check_equal(@try_load(name, events), "OK loaded={events.size}")
}

pub fn check_equal(found: Str, expected: Str) {
  if found != expected { panic("expected {expected}, but found {found}") }
}

pub fn check_one_of(found: Str, expected: [Str]) {
  if not expected.has(found) { panic("expected {expected.join(" or ")}, but found {found}") }
}
