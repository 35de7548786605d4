// The README's examples, and how the server starts and stops. The tests of what it does in between
// are in tests/, by subject, and share the helpers here.
import server/scenarios {
  checkpoint, read_file_bytes, run_command, send_sigterm, start, write_bytes, write_file,
}

with scenarios

// Runs the real main on a simulated network, disk and clock.
pub fn with_server(scenario: fn()) { scenarios.run(main, settings: ["--port", "8090"], scenario) }

// The same, but its data folder begins with these files.
pub fn with_server_on(files: [(Str, [u8])], scenario: fn()) {
  scenarios.run(main, autostart: false, settings: ["--port", "8090"], () => {
    for (name, bytes) in files { write_file("data/{name}", bytes) }
    start([])
    scenario()
  })
}

// Sends a request on the named connection, which stays open. Returns the reply, which is empty if
// there wasn't one.
pub fn send(connection: Str, request: Str) -> Text {
  write_bytes(connection, "{request}\n", 10s).bytes().utf8_lossy().trim_end()
}

pub fn saved_log() -> List<u8> {
  read_file_bytes("data/state.1") else panic("the store has a log")
}

pub const signup = "ann 2027-01-01T09:00:00Z signup"

test "the README's example" {
  requests = """
    LOAD january 10
    ann 2027-01-01T09:00:00Z signup
    ann 2027-01-01T09:10:00Z invite
    ann 2027-01-03T09:00:00Z pay
    bo 2027-01-01T10:00:00Z signup
    bo 2027-01-01T10:30:00Z import
    bo 2027-01-02T10:00:00Z cancel
    bo 2027-01-04T10:00:00Z pay
    cy 2027-01-02T08:00:00Z signup
    cy 2027-01-02T09:00:00Z invite
    di 2027-01-02T12:00:00Z signup
    SNAPSHOT
    FUNNEL trial WITHIN 14d STEPS signup invite|import !cancel pay
    SAVE unpaid DROPOUTS trial 3
    FUNNEL invites AMONG unpaid WITHIN 1d STEPS invite
    SAVE inviters SURVIVORS invites 1
    SAVE both INTERSECT unpaid inviters
    PAGE both 0 100
    FUNNEL settled UNTIL 2027-01-02T00:00:00Z ASOF 2027-01-16T00:00:00Z WITHIN 14d STEPS signup !cancel pay
    FUNNEL today ASOF LATEST WITHIN 14d STEPS signup !cancel pay
    QUIT
    """
  replies = """
    OK loaded=10
    OK events=10 accounts=4
    OK lines=3 accounts=4
    step=1 event=signup reached=4 dropped=0
    step=2 event=invite|import reached=3 dropped=1 from_previous=10m0s/30m0s/1h0m0s/1h0m0s from_start=10m0s/30m0s/1h0m0s/1h0m0s
    step=3 event=pay reached=1 dropped=2 from_previous=47h50m0s/47h50m0s/47h50m0s/47h50m0s from_start=48h0m0s/48h0m0s/48h0m0s/48h0m0s
    OK accounts=2
    OK lines=1 accounts=2
    step=1 event=invite reached=1 dropped=1
    OK accounts=1
    OK accounts=1
    OK lines=1 accounts=1 next=end
    cy
    OK lines=2 accounts=4
    step=1 event=signup reached=2 dropped=2
    step=2 event=pay reached=1 dropped=1 pending=0 lost=1 from_previous=48h0m0s/48h0m0s/48h0m0s/48h0m0s from_start=48h0m0s/48h0m0s/48h0m0s/48h0m0s
    OK lines=2 accounts=4 asof=2027-01-04T10:00:00.000Z
    step=1 event=signup reached=4 dropped=0
    step=2 event=pay reached=1 dropped=3 pending=2 lost=1 from_previous=48h0m0s/48h0m0s/48h0m0s/48h0m0s from_start=48h0m0s/48h0m0s/48h0m0s/48h0m0s
    OK
    """
  with_server(() => { expect send("reader", requests) == replies })
}

test "a shutdown doesn't wait for an idle client" {
  with_server(() => {
    expect send("loader", "LOAD b 1\n{signup}") == "OK loaded=1"
    since = checkpoint()
    send_sigterm()
    expect since.exit_codes() == [0]
    expect checkpoint().at - since.at < 1000
  })
}

test "the exit code is 2 for a bad option, 3 for data that's in use, and 4 for damaged data" {
  with_server(() => {
    expect run_command("--port many").exit_code == 2
    expect send("c", "LOAD a 1\nann 2027-01-01T00:00:00Z signup") == "OK loaded=1"
    expect run_command("--port 8091").exit_code == 3

    since = checkpoint()
    send_sigterm()
    expect since.exit_codes() == [0]

    write_file("data/state.1", saved_log().replace("ann", "anx"))
    expect run_command("--port 8090").exit_code == 4
  })
}
