// What becomes of batches when the server, its disk or a client fails.
import tasks
import server/scenarios {
  close, kill, power_loss, set_disk_fault, start, wait, write_bytes, write_file,
}
import ../main { saved_log, send, signup, with_server }

with scenarios

test "a confirmed batch is remembered after a power failure" {
  with_server(() => {
    expect send("before", "LOAD b 2\n{signup}\r\n{signup}") == "OK loaded=2"

    power_loss()
    start([])
    expect send("after", "SNAPSHOT") == "OK events=2 accounts=1"
    expect send("after", "LOAD b 2\n{signup}\n{signup}") == "OK repeated=2"
    expect send("after", "LOAD b 1\n{signup}")
      == "ERR exists batch b was loaded with different events"
  })
}

test "a restart keeps the order of accounts, and of events at the same instant" {
  now = "2027-01-01T09:00:00Z"
  with_server(() => {
    expect send("before", "LOAD a 2\nzoe {now} signup\nann {now} pay") == "OK loaded=2"
    power_loss()
    start([])
    expect send("after", "LOAD b 3\nbo {now} signup\nann {now} signup\nzoe {now} pay")
      == "OK loaded=3"

    _ = send("after", "SNAPSHOT\nFUNNEL f WITHIN 0s STEPS signup pay")
    expect send("after", "SAVE began SURVIVORS f 1\nPAGE began 0 9").lines()[2..]
      == ["zoe", "ann", "bo"]
    expect send("after", "SAVE paid SURVIVORS f 2\nPAGE paid 0 9").lines()[2..] == ["zoe"]
  })
}

test "if data is cut short after a crash, sending every batch again restores what's missing" {
  requests = List.filled_by(20, batch => {
    events = List.filled_by(500, i => "u{batch}-{i} 2027-01-01T09:00:00Z signup")
    "LOAD b{batch} 500\n{events.join("\n")}"
  })

  with_server(() => {
    for request in requests[..10] { expect send("before", request) == "OK loaded=500" }
    last_written = saved_log().find_last_where(it => it != 0) else panic("zeros only pad its end")
    for request in requests[10..] { expect send("before", request) == "OK loaded=500" }
    kill()
    write_file("data/state.1", saved_log()[..=last_written])
    start([])

    expect send("after", "SNAPSHOT") == "OK events=5000 accounts=5000"
    for i, request in requests {
      expect send("after", request) == if i < 10 { "OK repeated=500" } else { "OK loaded=500" }
    }

    expect send("after", "SNAPSHOT") == "OK events=10000 accounts=10000"
  })
}

test "a batch that doesn't fit on the disk isn't seen, and can be sent again" {
  with_server(() => {
    set_disk_fault(:full)
    expect send("loader", "LOAD b 1\n{signup}") == "ERR full the server has no room for more events"
    expect send("reader", "SNAPSHOT") == "OK events=0 accounts=0"

    set_disk_fault(:ok)
    expect send("loader", "LOAD b 1\n{signup}") == "OK loaded=1"
  })
}

test "a batch that's still being saved when its client leaves is hidden until then, and kept once" {
  with_server(() => {
    set_disk_fault(:slow(700ms))
    expect write_bytes("loader", "LOAD b 1\n{signup}\n", 200ms).bytes() == ""
    close("loader")
    set_disk_fault(:ok)
    expect send("reader", "SNAPSHOT") == "OK events=0 accounts=0"
    expect send("retry", "LOAD b 1\n{signup}") == "OK repeated=1"
    expect send("reader", "SNAPSHOT") == "OK events=1 accounts=1"
  })
}

// This runs many times, each with a different crash, power loss or disk fault inside `simulate`.
test "whatever fails, a batch is saved whole or not at all, and a retry leaves one copy" {
  with_server(() => {
    request = "LOAD b 2\n{signup}\nbo 2027-01-01T09:00:00Z signup"
    reply = simulate(() => send("loader", request))
    if reply.is_empty() { wait(30s) }  // The batch may still be on its way to a slow disk.

    seen = send("reader", "SNAPSHOT")
    was_saved = seen == "OK events=2 accounts=2"
    expect was_saved or (seen == "OK events=0 accounts=0" and not reply.starts_with("OK"))
    if reply.starts_with("ERR full") or reply.starts_with("ERR down") { expect not was_saved }

    expect send("retry", request) == if was_saved { "OK repeated=2" } else { "OK loaded=2" }
    power_loss()
    start([])
    expect send("later", "SNAPSHOT") == "OK events=2 accounts=2"
  })
}

test "whatever fails while several clients load, each confirmed batch is kept, once" {
  with_server(() => {
    requests = List.filled_by(3, i => "LOAD b{i} 2\n{signup}\nu{i} 2027-01-01T09:00:00Z pay")
    replies = simulate(() => tasks.map_index(3, i => send("loader{i}", requests[i])))
    power_loss()
    start([])

    for i, reply in replies {
      again = send("retry", requests[i])
      if reply.starts_with("OK") { expect again == "OK repeated=2" }
      if reply.starts_with("ERR full") or reply.starts_with("ERR down") {
        expect again == "OK loaded=2"
      }
    }

    expect send("reader", "SNAPSHOT") == "OK events=6 accounts=4"
    expect send("reader", "FUNNEL f WITHIN 1h STEPS pay").ends_with("reached=3 dropped=1")
  })
}

test "whatever fails while clients race to send one batch, a confirmed repeat is kept too" {
  with_server(() => {
    request = "LOAD b 1\n{signup}"
    replies = simulate(() => tasks.map_index(3, i => send("loader{i}", request)))
    power_loss()
    start([])

    expect replies.count(it => it == "OK loaded=1") <= 1
    again = send("retry", request)
    if replies.any(it => it.starts_with("OK")) { expect again == "OK repeated=1" }
    expect send("reader", "SNAPSHOT") == "OK events=1 accounts=1"
  })
}
