// The README's examples, and how the server starts and stops. The tests of what it does in between
// are in tests/, by subject, and share the helpers here.
import server/scenarios {
  checkpoint, read_file_bytes, run_command, send_sigterm, start, write_bytes, write_file,
}

with scenarios

// Runs the real main on a simulated network, disk and clock.
pub fn with_server(scenario: fn()) { scenarios.run(main, settings: ["--port", "8090"], scenario) }

// The same, but its data folder begins with these files.
pub fn with_server_on(files: [(Str, [u8])], scenario: fn()) {
  scenarios.run(main, autostart: false, settings: ["--port", "8090"], () => {
    for (name, bytes) in files { write_file("data/{name}", bytes) }
    start([])
    scenario()
  })
}

// Sends a request on the named connection, which stays open. Returns the reply, which is empty if
// there wasn't one.
pub fn send(connection: Str, request: Str) -> Text {
  write_bytes(connection, "{request}\n", 10s).bytes().utf8_lossy().trim_end()
}

pub fn saved_log() -> List<u8> {
  read_file_bytes("data/state.1") else panic("the store has a log")
}

pub const signup = "ann 2027-01-01T09:00:00Z signup"

const readme: [u8] = embed "../README.md"

fn text_between(text: Str, start: Str, end: Str) -> Str {
  rest = text.cut_text(start).1 else panic("an example has requests, and then replies")
  rest.cut_text(end).0
}

test "each of the README's examples gets the replies that it shows, on a connection of its own" {
  examples = readme.utf8_lossy().split_text("```bash\n").map(it => "{it}")
  expect examples[1..].size == 5
  with_server(() => {
    for i, example in examples[1..] {
      requests = text_between(example, "<<END\n", "\nEND\n")
      expect send("reader{i}", requests) == text_between(example, "```text\n", "\n```")
    }
  })
}

test "a shutdown doesn't wait for an idle client" {
  with_server(() => {
    expect send("loader", "LOAD b 1\n{signup}") == "OK loaded=1"
    since = checkpoint()
    send_sigterm()
    expect since.exit_codes() == [0]
    expect checkpoint().at - since.at < 1000
  })
}

test "exit codes tell a bad option, data in use, a taken port, a clean stop and damage apart" {
  with_server(() => {
    expect run_command("--port many").exit_code == 2
    expect send("c", "LOAD a 1\nann 2027-01-01T00:00:00Z signup") == "OK loaded=1"
    expect run_command("--port 8091").exit_code == 3
    expect run_command("--port 8090 --data other").exit_code == 1

    since = checkpoint()
    send_sigterm()
    expect since.exit_codes() == [0]

    write_file("data/state.1", saved_log().replace("ann", "anx"))
    expect run_command("--port 8090").exit_code == 4
  })
}
