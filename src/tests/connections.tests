// How requests are split into lines and answered, and when a session ends.
import server/scenarios { set_disk_fault, wait, write_bytes }
import ../main { send, signup, with_server }

with scenarios

test "requests get the same replies wherever they pause" {
  requests = "LOAD b 2\r\nzoë 2027-01-01T09:00:00Z pay\r\n{signup}\nSNAPSHOT\n".bytes
  cut = each(1..requests.size)
  with_server(() => {
    first = write_bytes("client", requests[..cut], 1s).bytes()
    rest = write_bytes("client", requests[cut..], 1s).bytes()
    expect (first + rest).utf8_lossy() == "OK loaded=2\nOK events=2 accounts=2\n"
  })
}

test "a line can have 8,192 bytes besides its ending, wherever it pauses" {
  (size, expected) =
    each((8_192, "OK lines=0 room=100\n"), (8_193, "ERR bad a line can have at most 8192 bytes\n"))
  line = "LIST".pad_end(size) + each("\n", "\r\n")
  cut = each(1, 8_191, 8_192, line.size - 1)
  with_server(() => {
    first = write_bytes("client", line[..cut], 1s)
    last = if first.is_closed() { first } else { write_bytes("client", line[cut..], 1s) }
    expect last.bytes().utf8_lossy() == expected
  })
}

test "a line that's too long is refused without waiting for its end" {
  with_server(() => {
    _ = write_bytes("client", "x".repeat(5_000), 1s)
    reply = write_bytes("client", "x".repeat(5_000), 1s)
    expect reply.bytes() == "ERR bad a line can have at most 8192 bytes\n" and reply.is_closed()
  })
}

test "a reply doesn't wait for the requests that were sent after it" {
  (first, expected) = each(
    ("LOAD a 1\n{signup}", "OK loaded=1\n"),
    ("SNAPSHOT", "OK events=0 accounts=0\n"),
    ("FORGET f", "ERR missing nothing is named f\n"),
  )
  with_server(() => {
    set_disk_fault(:slow(2s))
    requests = "{first}\nLOAD b 1\n{signup}\n"
    expect write_bytes("client", requests, 30s).bytes().utf8_lossy() == expected
    expect write_bytes("client", "", 30s).bytes().utf8_lossy() == "OK loaded=1\n"
  })
}

test "a line that leaves the server unsure what comes next closes the connection" {
  (line, expected) = each(
    ("HELLO", "ERR unknown that isn't a command\n"),
    ("LOAD b many", "ERR bad expected LOAD BATCH COUNT, with a count from 1 to 2500\n"),
    ("x".repeat(8_193), "ERR bad a line can have at most 8192 bytes\n"),
  )
  with_server(() => {
    reply = write_bytes("stranger", "{line}\nLOAD b 1\n{signup}\n", 1s)
    expect reply.bytes() == expected
    expect reply.is_closed()
  })
}

test "a session outlasts a typing mistake and a coffee break, and ends at QUIT" {
  with_server(() => {
    expect send("analyst", "SNAPSHOT") == "OK events=0 accounts=0"
    expect send("analyst", "SNAPSHTO") == "ERR unknown that isn't a command"
    wait(50m, jumps: 10)
    reply = write_bytes("analyst", "QUIT\n", 1s)
    expect reply.bytes() == "OK\n"
    expect reply.is_closed()
  })
}

test "a session ends after an hour of silence" {
  with_server(() => {
    _ = send("analyst", "SNAPSHOT")
    wait(59m, jumps: 10)
    expect not write_bytes("analyst", "", 1s).is_closed()
    wait(2m)
    expect write_bytes("analyst", "", 1s).is_closed()
  })
}

test "a batch has a minute to arrive, however steadily its lines come" {
  (pause, expected) = each((28s, "OK events=3 accounts=1"), (32s, "OK events=0 accounts=0"))
  with_server(() => {
    _ = write_bytes("loader", "LOAD b 3\n{signup}\n", pause)
    _ = write_bytes("loader", "{signup}\n", pause)
    _ = write_bytes("loader", "{signup}\n", 1s)
    expect send("reader", "SNAPSHOT") == expected
  })
}

test "a command has a minute to arrive, even if it began right behind another" {
  beginning = each("L", "SNAPSHOT\nL")
  (pause, is_late) = each((28s, false), (32s, true))
  with_server(() => {
    _ = write_bytes("analyst", beginning, 1s)
    wait(pause - 1s)
    expect write_bytes("analyst", "IS", pause).is_closed() == is_late
    if not is_late { expect send("analyst", "T") == "OK lines=0 room=100" }
  })
}
