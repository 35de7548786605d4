// These tests run the real main on a simulated network, disk and clock.
import tasks
import server/scenarios { checkpoint, power_loss, send_sigterm, start, write_bytes }

with scenarios

fn with_server(scenario: fn()) { scenarios.run(main, settings: ["--port", "8090"], scenario) }

// Sends a request on the named connection, which stays open. Returns the reply, which is empty if
// there wasn't one.
fn send(connection: Str, request: Str) -> Text {
  write_bytes(connection, "{request}\n", 10s).bytes().utf8_lossy().trim_end()
}

const signup = "ann 2027-01-01T09:00:00Z signup"

test "a confirmed batch is remembered after a power failure" {
  with_server(() => {
    expect send("before", "LOAD b 2\n{signup}\r\n{signup}") == "OK loaded=2"

    power_loss()
    start([])
    expect send("after", "LOAD b 2\n{signup}\n{signup}") == "OK repeated=2"
    expect send("after", "LOAD b 1\n{signup}")
      == "ERR exists batch b was loaded with different events"
  })
}

test "when three clients send the same batch at once, it's loaded once" {
  with_server(() => {
    replies = simulate(only: [], () => tasks.map_index(3, i => send("c{i}", "LOAD b 1\n{signup}")))
    expect replies.sorted() == ["OK loaded=1", "OK repeated=1", "OK repeated=1"]
  })
}

test "the first bad event in a batch is named, and the lines after it aren't taken for commands" {
  with_server(() => {
    expect send("loader", "LOAD b 4\n{signup}\nann today pay\nLOAD b 1\n{signup}")
      == "ERR bad event 2: a time looks like 2027-01-31T09:30:00Z"
    expect send("loader", "LOAD b 1\n{signup}") == "OK loaded=1"
  })
}

test "a line that leaves the server unsure what comes next closes the connection" {
  (line, expected) = each(
    ("HELLO", "ERR unknown that isn't a command\n"),
    ("LOAD b many", "ERR bad expected LOAD BATCH COUNT, with a count from 1 to 10000\n"),
    ("x".repeat(8_193), "ERR bad a line can have at most 8192 bytes\n"),
  )
  with_server(() => {
    reply = write_bytes("stranger", "{line}\nLOAD b 1\n{signup}\n", 1s)
    expect reply.bytes() == expected
    expect reply.is_closed()
  })
}

test "a shutdown doesn't wait for an idle client" {
  with_server(() => {
    expect send("loader", "LOAD b 1\n{signup}") == "OK loaded=1"
    since = checkpoint()
    send_sigterm()
    expect since.exit_codes() == [0]
    expect checkpoint().at - since.at < 1000
  })
}
