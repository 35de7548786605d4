// These tests run the real main on a simulated network, disk and clock.
import tasks
import server/scenarios {
  checkpoint, close, kill, power_loss, read_file_bytes, run_command, send_sigterm, set_disk_fault,
  start, wait, write_bytes, write_file,
}

with scenarios

fn with_server(scenario: fn()) { scenarios.run(main, settings: ["--port", "8090"], scenario) }

// Sends a request on the named connection, which stays open. Returns the reply, which is empty if
// there wasn't one.
fn send(connection: Str, request: Str) -> Text {
  write_bytes(connection, "{request}\n", 10s).bytes().utf8_lossy().trim_end()
}

const signup = "ann 2027-01-01T09:00:00Z signup"

test "the README's example" {
  requests = """
    LOAD january 10
    ann 2027-01-01T09:00:00Z signup
    ann 2027-01-01T09:10:00Z invite
    ann 2027-01-03T09:00:00Z pay
    bo 2027-01-01T10:00:00Z signup
    bo 2027-01-01T10:30:00Z import
    bo 2027-01-02T10:00:00Z cancel
    bo 2027-01-04T10:00:00Z pay
    cy 2027-01-02T08:00:00Z signup
    cy 2027-01-02T09:00:00Z invite
    di 2027-01-02T12:00:00Z signup
    SNAPSHOT
    FUNNEL trial WITHIN 14d STEPS signup invite|import !cancel pay
    SAVE unpaid DROPOUTS trial 3
    FUNNEL invites AMONG unpaid WITHIN 1d STEPS invite
    SAVE inviters SURVIVORS invites 1
    SAVE both INTERSECT unpaid inviters
    PAGE both 0 100
    FUNNEL settled UNTIL 2027-01-02T00:00:00Z ASOF 2027-01-16T00:00:00Z WITHIN 14d STEPS signup !cancel pay
    FUNNEL today ASOF LATEST WITHIN 14d STEPS signup !cancel pay
    QUIT
    """
  replies = """
    OK loaded=10
    OK events=10 accounts=4
    OK lines=3 accounts=4
    step=1 event=signup reached=4 dropped=0
    step=2 event=invite|import reached=3 dropped=1 from_previous=10m0s/30m0s/1h0m0s/1h0m0s from_start=10m0s/30m0s/1h0m0s/1h0m0s
    step=3 event=pay reached=1 dropped=2 from_previous=47h50m0s/47h50m0s/47h50m0s/47h50m0s from_start=48h0m0s/48h0m0s/48h0m0s/48h0m0s
    OK accounts=2
    OK lines=1 accounts=2
    step=1 event=invite reached=1 dropped=1
    OK accounts=1
    OK accounts=1
    OK lines=1 accounts=1 next=end
    cy
    OK lines=2 accounts=4
    step=1 event=signup reached=2 dropped=2
    step=2 event=pay reached=1 dropped=1 pending=0 lost=1 from_previous=48h0m0s/48h0m0s/48h0m0s/48h0m0s from_start=48h0m0s/48h0m0s/48h0m0s/48h0m0s
    OK lines=2 accounts=4 asof=2027-01-04T10:00:00.000Z
    step=1 event=signup reached=4 dropped=0
    step=2 event=pay reached=1 dropped=3 pending=2 lost=1 from_previous=48h0m0s/48h0m0s/48h0m0s/48h0m0s from_start=48h0m0s/48h0m0s/48h0m0s/48h0m0s
    OK
    """
  with_server(() => { expect send("reader", requests) == replies })
}

test "a confirmed batch is remembered after a power failure" {
  with_server(() => {
    expect send("before", "LOAD b 2\n{signup}\r\n{signup}") == "OK loaded=2"

    power_loss()
    start([])
    expect send("after", "SNAPSHOT") == "OK events=2 accounts=1"
    expect send("after", "LOAD b 2\n{signup}\n{signup}") == "OK repeated=2"
    expect send("after", "LOAD b 1\n{signup}")
      == "ERR exists batch b was loaded with different events"
  })
}

fn saved_log() -> List<u8> {
  read_file_bytes("data/state.1") else panic("the store has a log")
}

test "if data is cut short after a crash, sending every batch again restores what's missing" {
  requests = List.filled_by(20, batch => {
    events = List.filled_by(500, i => "u{batch}-{i} 2027-01-01T09:00:00Z signup")
    "LOAD b{batch} 500\n{events.join("\n")}"
  })

  with_server(() => {
    for request in requests[..10] { expect send("before", request) == "OK loaded=500" }
    last_written = saved_log().find_last_where(it => it != 0) else panic("zeros only pad its end")
    for request in requests[10..] { expect send("before", request) == "OK loaded=500" }
    kill()
    write_file("data/state.1", saved_log()[..=last_written])
    start([])

    expect send("after", "SNAPSHOT") == "OK events=5000 accounts=5000"
    for i, request in requests {
      expect send("after", request) == if i < 10 { "OK repeated=500" } else { "OK loaded=500" }
    }

    expect send("after", "SNAPSHOT") == "OK events=10000 accounts=10000"
  })
}

test "when three clients send the same batch at once, it's loaded once" {
  with_server(() => {
    replies = simulate(only: [], () => tasks.map_index(3, i => send("c{i}", "LOAD b 1\n{signup}")))
    expect replies.sorted() == ["OK loaded=1", "OK repeated=1", "OK repeated=1"]
    expect send("reader", "SNAPSHOT") == "OK events=1 accounts=1"
  })
}

test "the first bad event in a batch is named, and the lines after it aren't taken for commands" {
  with_server(() => {
    expect send("loader", "LOAD b 4\n{signup}\nann today pay\nLOAD b 1\n{signup}")
      == "ERR bad event 2: a time looks like 2027-01-31T09:30:00Z"
    expect send("loader", "SNAPSHOT") == "OK events=0 accounts=0"
    expect send("loader", "LOAD b 1\n{signup}") == "OK loaded=1"
  })
}

test "a line that leaves the server unsure what comes next closes the connection" {
  (line, expected) = each(
    ("HELLO", "ERR unknown that isn't a command\n"),
    ("LOAD b many", "ERR bad expected LOAD BATCH COUNT, with a count from 1 to 2500\n"),
    ("x".repeat(8_193), "ERR bad a line can have at most 8192 bytes\n"),
  )
  with_server(() => {
    reply = write_bytes("stranger", "{line}\nLOAD b 1\n{signup}\n", 1s)
    expect reply.bytes() == expected
    expect reply.is_closed()
  })
}

test "a session outlasts a typing mistake and a coffee break, and ends at QUIT" {
  with_server(() => {
    expect send("analyst", "SNAPSHOT") == "OK events=0 accounts=0"
    expect send("analyst", "SNAPSHTO") == "ERR unknown that isn't a command"
    wait(50m, jumps: 10)
    reply = write_bytes("analyst", "QUIT\n", 1s)
    expect reply.bytes() == "OK\n"
    expect reply.is_closed()
  })
}

test "a reply doesn't wait for the requests that were sent after it" {
  (first, expected) = each(
    ("LOAD a 1\n{signup}", "OK loaded=1\n"),
    ("SNAPSHOT", "OK events=0 accounts=0\n"),
    ("FORGET f", "ERR missing nothing is named f\n"),
  )
  with_server(() => {
    set_disk_fault(:slow(2s))
    requests = "{first}\nLOAD b 1\n{signup}\n"
    expect write_bytes("client", requests, 30s).bytes().utf8_lossy() == expected
    expect write_bytes("client", "", 30s).bytes().utf8_lossy() == "OK loaded=1\n"
  })
}

test "a session's names are its own, and end with its connection" {
  with_server(() => {
    for client in ["first", "second"] {
      _ = send(client, "SNAPSHOT")
      expect send(client, "FUNNEL f WITHIN 1h STEPS signup").starts_with("OK")
    }

    expect send("first", "SAVE g SURVIVORS f 1") == "OK accounts=0"
    expect send("second", "PAGE g 0 1") == "ERR missing there's no group named g"
    close("first")
    expect send("first", "LIST") == "OK lines=0 room=100"
  })
}

test "while batches arrive, a snapshot has only whole ones, and its answers don't change" {
  with_server(() => simulate(only: [], () => {
    (_, opened) = tasks.all(
      () => tasks.map_index(
        2,
        i => send(
          "loader{i}",
          "LOAD b{i} 2\nu{i} 2027-01-01T09:00:00Z signup\nu{i} 2027-01-01T09:01:00Z pay",
        ),
      ),
      () => send("analyst", "SNAPSHOT\nFUNNEL during WITHIN 1h STEPS signup pay")
        .lines()
        .map(line => "{line}"),
    )

    seen = [0, 1, 2].first_where(n => opened[0] == "OK events={2 * n} accounts={n}")
      else panic("part of a batch was seen")
    expect opened[3].starts_with("step=2 event=pay reached={seen} dropped=0")
    expect send("analyst", "FUNNEL after WITHIN 1h STEPS signup pay") == opened[1..].join("\n")
    expect send("analyst", "SNAPSHOT") == "OK events=4 accounts=2"
  }))
}

test "each session keeps its own snapshot" {
  with_server(() => {
    funnel = "WITHIN 1h STEPS signup !cancel pay"
    _ = send("loader", "LOAD a 2\n{signup}\nann 2027-01-01T09:30:00Z pay")
    _ = send("early", "SNAPSHOT")
    before = send("early", "FUNNEL before {funnel}")
    expect before.contains("event=pay reached=1 dropped=0")

    _ = send("loader", "LOAD b 1\nann 2027-01-01T09:15:00Z cancel")
    expect send("late", "SNAPSHOT\nFUNNEL f {funnel}").ends_with("event=pay reached=0 dropped=1")
    expect send("early", "FUNNEL after {funnel}") == before
  })
}

test "a restart keeps the order of accounts, and of events at the same instant" {
  now = "2027-01-01T09:00:00Z"
  with_server(() => {
    expect send("before", "LOAD a 2\nzoe {now} signup\nann {now} pay") == "OK loaded=2"
    power_loss()
    start([])
    expect send("after", "LOAD b 3\nbo {now} signup\nann {now} signup\nzoe {now} pay")
      == "OK loaded=3"

    _ = send("after", "SNAPSHOT\nFUNNEL f WITHIN 0s STEPS signup pay")
    expect send("after", "SAVE began SURVIVORS f 1\nPAGE began 0 9").lines()[2..]
      == ["zoe", "ann", "bo"]
    expect send("after", "SAVE paid SURVIVORS f 2\nPAGE paid 0 9").lines()[2..] == ["zoe"]
  })
}

test "a batch of any size is loaded whole and in order" {
  accounts = List.filled_by(each(49, 50, 51, 101), i => "u{i}")
  events = accounts.map(it => "{it} 2027-01-01T09:00:00Z signup").join("\n")
  with_server(() => {
    expect send("c", "LOAD b {accounts.size}\n{events}") == "OK loaded={accounts.size}"
    _ = send("c", "SNAPSHOT\nFUNNEL f WITHIN 0s STEPS signup\nSAVE g SURVIVORS f 1")
    expect send("c", "PAGE g 0 200").lines()[1..].join(" ") == accounts.join(" ")
  })
}

const mark = "\u{feff}"  // a byte order mark
const di_pays = "di 2027-01-01T00:00:00Z signup\ndi 2027-01-02T00:00:00Z pay"

test "a byte order mark is ignored at the start of an event's line, and refused elsewhere" {
  with_server(() => {
    expect send("c", "LOAD di 2\n{mark}{di_pays}") == "OK loaded=2"
    expect send("c", "LOAD di 2\n{mark}{di_pays}") == "OK repeated=2"
    expect send("c", "LOAD di 2\n{di_pays}") == "OK repeated=2"
    expect send("c", "LOAD ed 1\ned 2027-01-01T00:00:00Z pay{mark}").starts_with("ERR bad ")
    expect send("c", "LOAD ed 1\n{mark}{mark}ed 2027-01-01T00:00:00Z pay").starts_with("ERR bad ")
    expect send("c", "SNAPSHOT") == "OK events=2 accounts=1"
    expect send("c", "FUNNEL e WITHIN 14d STEPS signup pay")
      .lines()[2]
      .starts_with("step=2 event=pay reached=1 dropped=0 ")
  })
}

// A release that kept marks saved this, from one batch named "marked", of `mark` and `di_pays`.
const old_data = embed "../test/old_data/"

test "saved names that have a byte order mark are kept, and their batch adds nothing again" {
  request = "LOAD marked 2\n{each(mark, "")}{di_pays}"
  scenarios.run(main, autostart: false, settings: ["--port", "8090"], () => {
    for (name, bytes) in old_data { write_file("data/{name}", bytes) }
    start([])
    expect send("c", "SNAPSHOT") == "OK events=2 accounts=2"
    expect send("c", request) == "ERR exists batch marked was loaded with different events"
    expect send("c", "SNAPSHOT") == "OK events=2 accounts=2"

    // Other batches can still be loaded.
    expect send("c", "LOAD new 1\n{mark}di 2027-01-03T00:00:00Z view") == "OK loaded=1"
    _ = send("c", "SNAPSHOT\nFUNNEL f WITHIN 1d STEPS view\nSAVE g DROPOUTS f 1")
    expect send("c", "PAGE g 0 9") == "OK lines=1 accounts=1 next=end\n{mark}di"
  })
}

const three_steps = "WITHIN 14d STEPS signup invite pay"

// Cy's view is the newest event, and Di's limit ends exactly then.
const ten_events = """
  ann 2027-01-01T00:00:00Z signup
  ann 2027-01-02T00:00:00Z invite
  ann 2027-01-05T00:00:00Z pay
  bo 2027-01-02T00:00:00Z signup
  bo 2027-01-03T00:00:00Z invite
  cy 2027-01-10T00:00:00Z signup
  cy 2027-01-11T00:00:00Z invite
  cy 2027-01-18T00:00:00Z view
  di 2027-01-04T00:00:00Z signup
  ed 2027-01-17T00:00:00Z signup
  """

// Fay's view is newer than any of those, though it isn't the last to be loaded.
const two_more = "fay 2027-01-24T02:00:00.00025+02:00 view\ned 2027-01-20T00:00:00Z invite"

// Each of these loads on the connection "c", and opens a snapshot there.
fn load_ten() {
  expect send("c", "LOAD ten 10\n{ten_events}") == "OK loaded=10"
  _ = send("c", "SNAPSHOT")
}

fn load_two_more() {
  expect send("c", "LOAD two 2\n{two_more}") == "OK loaded=2"
  _ = send("c", "SNAPSHOT")
}

test "with no events, ASOF LATEST is refused and saves nothing" {
  with_server(() => {
    _ = send("c", "SNAPSHOT")
    expect send("c", "FUNNEL a ASOF LATEST {three_steps}").starts_with("ERR missing ")
    expect send("c", "LIST") == "OK lines=0 room=100"
  })
}

test "ASOF LATEST reports the newest event's time, and has the steps of that time written out" {
  steps = """
    step=1 event=signup reached=5 dropped=0
    step=2 event=invite reached=3 dropped=2 pending=1 lost=1 from_previous=24h0m0s/24h0m0s/24h0m0s/24h0m0s from_start=24h0m0s/24h0m0s/24h0m0s/24h0m0s
    step=3 event=pay reached=1 dropped=2 pending=1 lost=1 from_previous=72h0m0s/72h0m0s/72h0m0s/72h0m0s from_start=96h0m0s/96h0m0s/96h0m0s/96h0m0s
    """
  with_server(() => {
    load_ten()
    expect send("c", "FUNNEL a ASOF LATEST {three_steps}")
      == "OK lines=3 accounts=5 asof=2027-01-18T00:00:00.000Z\n{steps}"
    expect send("c", "FUNNEL same ASOF 2027-01-18T00:00:00.000Z {three_steps}")
      == "OK lines=3 accounts=5\n{steps}"
  })
}

test "a funnel with ASOF LATEST has pending and lost accounts to save" {
  with_server(() => {
    load_ten()
    _ = send("c", "FUNNEL a ASOF LATEST {three_steps}")
    expect send("c", "SAVE nudge PENDING a 3\nPAGE nudge 0 9").lines()[2..] == ["cy"]
    expect send("c", "SAVE gone LOST a 3\nPAGE gone 0 9").lines()[2..] == ["bo"]
  })
}

test "a group that lacks the newest event doesn't move LATEST" {
  with_server(() => {
    load_ten()
    _ = send("c", "FUNNEL a ASOF LATEST {three_steps}\nSAVE gone LOST a 3")
    among = send("c", "FUNNEL b AMONG gone ASOF LATEST {three_steps}").lines()
    expect among[0] == "OK lines=3 accounts=1 asof=2027-01-18T00:00:00.000Z"
    expect among[3] == "step=3 event=pay reached=0 dropped=1 pending=0 lost=1"
  })
}

test "a period doesn't move LATEST" {
  with_server(() => {
    load_ten()
    lines = send("c", "FUNNEL c FROM 2027-02-01T00:00:00Z ASOF LATEST {three_steps}").lines()
    expect lines[0] == "OK lines=3 accounts=5 asof=2027-01-18T00:00:00.000Z"
    expect lines[1] == "step=1 event=signup reached=0 dropped=5"
  })
}

test "a newer snapshot moves LATEST to its newest event, which needn't be the last one loaded" {
  with_server(() => {
    load_ten()
    _ = send("c", "FUNNEL a ASOF LATEST {three_steps}")
    load_two_more()
    later = send("c", "FUNNEL d ASOF LATEST {three_steps}").lines()
    expect later[0] == "OK lines=3 accounts=6 asof=2027-01-24T00:00:00.000250Z"
    expect later[2].starts_with("step=2 event=invite reached=4 dropped=1 pending=0 lost=1 ")
    expect later[3].starts_with("step=3 event=pay reached=1 dropped=3 pending=1 lost=2 ")
    expect send("c", "SAVE running PENDING d 3\nPAGE running 0 9").lines()[2..] == ["ed"]
  })
}

test "after a restart, an older event doesn't move LATEST" {
  with_server(() => {
    load_ten()
    load_two_more()
    before = send("c", "FUNNEL d ASOF LATEST {three_steps}")
    expect before.starts_with("OK lines=3 accounts=6 asof=2027-01-24T00:00:00.000250Z\n")

    send_sigterm()
    start([])
    expect send("after", "LOAD old 1\nann 2026-12-31T00:00:00Z view") == "OK loaded=1"
    _ = send("after", "SNAPSHOT")
    expect send("after", "FUNNEL d ASOF LATEST {three_steps}") == before
  })
}

test "anywhere but after ASOF, LATEST is a name and not a time" {
  with_server(() => {
    load_ten()
    for clause in ["FROM LATEST", "UNTIL LATEST", "ASOF latest"] {
      expect send("c", "FUNNEL x {clause} {three_steps}").starts_with("ERR bad ")
    }

    expect send("c", "LOAD bad 1\nann LATEST view").starts_with("ERR bad ")
    expect send("c", "FUNNEL LATEST WITHIN 1d STEPS LATEST")
      == "OK lines=1 accounts=5 unseen=LATEST\nstep=1 event=LATEST reached=0 dropped=5"
  })
}

test "while newer events arrive, ASOF LATEST keeps to the session's snapshot" {
  with_server(() => simulate(only: [], () => {
    _ = send("analyst", "LOAD first 1\n{signup}")
    _ = send("analyst", "SNAPSHOT")
    before = send("analyst", "FUNNEL before ASOF LATEST {three_steps}")
    expect before.starts_with(
      "OK lines=3 accounts=1 unseen=invite|pay asof=2027-01-01T09:00:00.000Z\n"
    )

    (_, during) = tasks.all(
      () => tasks.map_index(
        2,
        i => send("loader{i}", "LOAD b{i} 1\nann 2027-0{i + 2}-01T00:00:00Z view"),
      ),
      () => send("analyst", "FUNNEL during ASOF LATEST {three_steps}"),
    )

    expect during == before
    expect send("analyst", "FUNNEL after ASOF LATEST {three_steps}") == before
    expect send("late", "SNAPSHOT\nFUNNEL f ASOF LATEST {three_steps}").lines()[1]
      == "OK lines=3 accounts=1 unseen=invite|pay asof=2027-03-01T00:00:00.000Z"
  }))
}

test "while others load events with a funnel's unseen names, they stay unseen in its snapshot" {
  funnel = "WITHIN 14d STEPS signup !e0 e1"
  with_server(() => simulate(only: [], () => {
    _ = send("analyst", "LOAD first 1\n{signup}")
    _ = send("analyst", "SNAPSHOT")
    (_, during) = tasks.all(
      () => tasks.map_index(2, i => send("loader{i}", "LOAD b{i} 1\ncy 2027-01-01T00:00:00Z e{i}")),
      () => send("analyst", "FUNNEL during {funnel}"),
    )

    expect during.starts_with("OK lines=2 accounts=1 unseen=e0|e1\n")
    expect send("analyst", "FUNNEL after {funnel}") == during
    expect send("analyst", "SNAPSHOT\nFUNNEL newer {funnel}").lines()[1] == "OK lines=2 accounts=2"
  }))
}

test "a session ends after an hour of silence" {
  with_server(() => {
    _ = send("analyst", "SNAPSHOT")
    wait(59m, jumps: 10)
    expect not write_bytes("analyst", "", 1s).is_closed()
    wait(2m)
    expect write_bytes("analyst", "", 1s).is_closed()
  })
}

test "a batch has a minute to arrive, however steadily its lines come" {
  (pause, expected) = each((28s, "OK events=3 accounts=1"), (32s, "OK events=0 accounts=0"))
  with_server(() => {
    _ = write_bytes("loader", "LOAD b 3\n{signup}\n", pause)
    _ = write_bytes("loader", "{signup}\n", pause)
    _ = write_bytes("loader", "{signup}\n", 1s)
    expect send("reader", "SNAPSHOT") == expected
  })
}

test "a command has a minute to arrive, even if it began right behind another" {
  beginning = each("L", "SNAPSHOT\nL")
  (pause, is_late) = each((28s, false), (32s, true))
  with_server(() => {
    _ = write_bytes("analyst", beginning, 1s)
    wait(pause - 1s)
    expect write_bytes("analyst", "IS", pause).is_closed() == is_late
    if not is_late { expect send("analyst", "T") == "OK lines=0 room=100" }
  })
}

test "requests get the same replies wherever they pause" {
  requests = "LOAD b 2\r\nzoë 2027-01-01T09:00:00Z pay\r\n{signup}\nSNAPSHOT\n".bytes
  cut = each(1..requests.size)
  with_server(() => {
    first = write_bytes("client", requests[..cut], 1s).bytes()
    rest = write_bytes("client", requests[cut..], 1s).bytes()
    expect (first + rest).utf8_lossy() == "OK loaded=2\nOK events=2 accounts=2\n"
  })
}

test "a line can have 8,192 bytes besides its ending, wherever it pauses" {
  (size, expected) =
    each((8_192, "OK lines=0 room=100\n"), (8_193, "ERR bad a line can have at most 8192 bytes\n"))
  line = "LIST".pad_end(size) + each("\n", "\r\n")
  cut = each(1, 8_191, 8_192, line.size - 1)
  with_server(() => {
    first = write_bytes("client", line[..cut], 1s)
    last = if first.is_closed() { first } else { write_bytes("client", line[cut..], 1s) }
    expect last.bytes().utf8_lossy() == expected
  })
}

test "a line that's too long is refused without waiting for its end" {
  with_server(() => {
    _ = write_bytes("client", "x".repeat(5_000), 1s)
    reply = write_bytes("client", "x".repeat(5_000), 1s)
    expect reply.bytes() == "ERR bad a line can have at most 8192 bytes\n" and reply.is_closed()
  })
}

test "a batch that's cut off loads nothing" {
  with_server(() => {
    expect send("loader", "LOAD b 2\n{signup}") == ""
    expect write_bytes("loader", "bo 2027-01-01T09:00:00Z sign", 1s).bytes() == ""
    close("loader")
    wait(1s)
    expect send("reader", "SNAPSHOT") == "OK events=0 accounts=0"
  })
}

test "a batch that doesn't fit on the disk isn't seen, and can be sent again" {
  with_server(() => {
    set_disk_fault(:full)
    expect send("loader", "LOAD b 1\n{signup}") == "ERR full the server has no room for more events"
    expect send("reader", "SNAPSHOT") == "OK events=0 accounts=0"

    set_disk_fault(:ok)
    expect send("loader", "LOAD b 1\n{signup}") == "OK loaded=1"
  })
}

test "a batch that's still being saved when its client leaves is hidden until then, and kept once" {
  with_server(() => {
    set_disk_fault(:slow(700ms))
    expect write_bytes("loader", "LOAD b 1\n{signup}\n", 200ms).bytes() == ""
    close("loader")
    set_disk_fault(:ok)
    expect send("reader", "SNAPSHOT") == "OK events=0 accounts=0"
    expect send("retry", "LOAD b 1\n{signup}") == "OK repeated=1"
    expect send("reader", "SNAPSHOT") == "OK events=1 accounts=1"
  })
}

// This runs many times, each with a different crash, power loss or disk fault inside `simulate`.
test "whatever fails, a batch is saved whole or not at all, and a retry leaves one copy" {
  with_server(() => {
    request = "LOAD b 2\n{signup}\nbo 2027-01-01T09:00:00Z signup"
    reply = simulate(() => send("loader", request))
    if reply.is_empty() { wait(30s) }  // The batch may still be on its way to a slow disk.

    seen = send("reader", "SNAPSHOT")
    was_saved = seen == "OK events=2 accounts=2"
    expect was_saved or (seen == "OK events=0 accounts=0" and not reply.starts_with("OK"))
    if reply.starts_with("ERR full") or reply.starts_with("ERR down") { expect not was_saved }

    expect send("retry", request) == if was_saved { "OK repeated=2" } else { "OK loaded=2" }
    power_loss()
    start([])
    expect send("later", "SNAPSHOT") == "OK events=2 accounts=2"
  })
}

test "whatever fails while several clients load, each confirmed batch is kept, once" {
  with_server(() => {
    requests = List.filled_by(3, i => "LOAD b{i} 2\n{signup}\nu{i} 2027-01-01T09:00:00Z pay")
    replies = simulate(() => tasks.map_index(3, i => send("loader{i}", requests[i])))
    power_loss()
    start([])

    for i, reply in replies {
      again = send("retry", requests[i])
      if reply.starts_with("OK") { expect again == "OK repeated=2" }
      if reply.starts_with("ERR full") or reply.starts_with("ERR down") {
        expect again == "OK loaded=2"
      }
    }

    expect send("reader", "SNAPSHOT") == "OK events=6 accounts=4"
    expect send("reader", "FUNNEL f WITHIN 1h STEPS pay").ends_with("reached=3 dropped=1")
  })
}

test "whatever fails while clients race to send one batch, a confirmed repeat is kept too" {
  with_server(() => {
    request = "LOAD b 1\n{signup}"
    replies = simulate(() => tasks.map_index(3, i => send("loader{i}", request)))
    power_loss()
    start([])

    expect replies.count(it => it == "OK loaded=1") <= 1
    again = send("retry", request)
    if replies.any(it => it.starts_with("OK")) { expect again == "OK repeated=1" }
    expect send("reader", "SNAPSHOT") == "OK events=1 accounts=1"
  })
}

test "a shutdown doesn't wait for an idle client" {
  with_server(() => {
    expect send("loader", "LOAD b 1\n{signup}") == "OK loaded=1"
    since = checkpoint()
    send_sigterm()
    expect since.exit_codes() == [0]
    expect checkpoint().at - since.at < 1000
  })
}

const t1 = "2027-01-01T00:00:00Z"
const t2 = "2027-01-02T00:00:00Z"

test "a long batch is checked, saved and known again as a whole" {
  events = List.filled_by(101, i => "u{i + 1} {t1} signup")
  var malformed = copy events, swapped = copy events
  malformed[50] = "u51 today signup"
  malformed[100] = "u101"
  swapped.swap(49, 50)
  with_server(() => {
    expect send("c", "LOAD b 101\n{malformed.join("\n")}")
      == "ERR bad event 51: a time looks like 2027-01-31T09:30:00Z"
    expect send("c", "SNAPSHOT") == "OK events=0 accounts=0"
    expect send("c", "LOAD b 101\n{events.join("\n")}") == "OK loaded=101"
    expect send("c", "LOAD b 101\n{events.join("\n")}") == "OK repeated=101"
    expect send("c", "LOAD b 101\n{swapped.join("\n")}")
      == "ERR exists batch b was loaded with different events"
  })
}

test "if a batch's last line has no newline, the next request becomes part of its event" {
  with_server(() => {
    expect write_bytes("c", "LOAD a 2\nann {t1} signup\nann {t2} pay", 1s).bytes() == ""
    expect send("c", "SNAPSHOT") == "OK loaded=2"
    expect send("c", "SNAPSHOT") == "OK events=2 accounts=1"
    reply = send("c", "FUNNEL f WITHIN 14d STEPS signup pay").lines()
    expect reply[0] == "OK lines=2 accounts=1 unseen=pay"
    expect reply[2..] == ["step=2 event=pay reached=0 dropped=1"]
  })
}

test "a batch whose count is too small is saved without its last line" {
  events = "ann {t1} signup\nann {t2} pay"
  with_server(() => {
    _ = send("c", "SNAPSHOT")
    expect send("c", "LOAD a 1\n{events}") == "OK loaded=1\nERR unknown that isn't a command"
    expect send("c", "LOAD a 2\n{events}") == "ERR exists batch a was loaded with different events"
    expect send("c", "SNAPSHOT") == "OK events=1 accounts=1"
  })
}

test "in a batch's name or a command, a byte order mark is a character like any other" {
  with_server(() => {
    _ = send("c", "SNAPSHOT")
    expect send("c", "LOAD a 1\nann {t1} signup") == "OK loaded=1"
    expect send("c", "LOAD {mark}a 1\nann {t1} signup") == "OK loaded=1"
    expect send("c", "{mark}SNAPSHOT") == "ERR unknown that isn't a command"
    expect send("c", "SNAPSHOT") == "OK events=2 accounts=1"
  })
}

test "the exit code is 2 for a bad option, 3 for data that's in use, and 4 for damaged data" {
  with_server(() => {
    expect run_command("--port many").exit_code == 2
    expect send("c", "LOAD a 1\nann {t1} signup") == "OK loaded=1"
    expect run_command("--port 8091").exit_code == 3

    since = checkpoint()
    send_sigterm()
    expect since.exit_codes() == [0]

    write_file("data/state.1", saved_log().replace("ann", "anx"))
    expect run_command("--port 8090").exit_code == 4
  })
}
