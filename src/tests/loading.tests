// What LOAD saves, refuses and knows again.
import tasks
import server/scenarios { close, wait, write_bytes }
import ../main { send, signup, with_server }

with scenarios

test "a batch of any size is loaded whole and in order" {
  accounts = List.filled_by(each(49, 50, 51, 101), i => "u{i}")
  events = accounts.map(it => "{it} 2027-01-01T09:00:00Z signup").join("\n")
  with_server(() => {
    expect send("c", "LOAD b {accounts.size}\n{events}") == "OK loaded={accounts.size}"
    _ = send("c", "SNAPSHOT\nFUNNEL f WITHIN 0s STEPS signup\nSAVE g SURVIVORS f 1")
    expect send("c", "PAGE g 0 200").lines()[1..].join(" ") == accounts.join(" ")
  })
}

test "a long batch is checked, saved and known again as a whole" {
  events = List.filled_by(101, i => "u{i + 1} 2027-01-01T00:00:00Z signup")
  var malformed = copy events, swapped = copy events
  malformed[50] = "u51 today signup"
  malformed[100] = "u101"
  swapped.swap(49, 50)
  with_server(() => {
    expect send("c", "LOAD b 101\n{malformed.join("\n")}")
      == "ERR bad event 51: a time looks like 2027-01-31T09:30:00Z"
    expect send("c", "SNAPSHOT") == "OK events=0 accounts=0"
    expect send("c", "LOAD b 101\n{events.join("\n")}") == "OK loaded=101"
    expect send("c", "LOAD b 101\n{events.join("\n")}") == "OK repeated=101"
    expect send("c", "LOAD b 101\n{swapped.join("\n")}")
      == "ERR exists batch b was loaded with different events"
  })
}

test "the first bad event in a batch is named, and the lines after it aren't taken for commands" {
  with_server(() => {
    expect send("loader", "LOAD b 4\n{signup}\nann today pay\nLOAD b 1\n{signup}")
      == "ERR bad event 2: a time looks like 2027-01-31T09:30:00Z"
    expect send("loader", "SNAPSHOT") == "OK events=0 accounts=0"
    expect send("loader", "LOAD b 1\n{signup}") == "OK loaded=1"
  })
}

test "when three clients send the same batch at once, it's loaded once" {
  with_server(() => {
    replies = simulate(only: [], () => tasks.map_index(3, i => send("c{i}", "LOAD b 1\n{signup}")))
    expect replies.sorted() == ["OK loaded=1", "OK repeated=1", "OK repeated=1"]
    expect send("reader", "SNAPSHOT") == "OK events=1 accounts=1"
  })
}

test "a batch that's cut off loads nothing" {
  with_server(() => {
    expect send("loader", "LOAD b 2\n{signup}") == ""
    expect write_bytes("loader", "bo 2027-01-01T09:00:00Z sign", 1s).bytes() == ""
    close("loader")
    wait(1s)
    expect send("reader", "SNAPSHOT") == "OK events=0 accounts=0"
  })
}

test "if a batch's last line has no newline, the next request becomes part of its event" {
  with_server(() => {
    expect write_bytes(
      "c",
      "LOAD a 2\nann 2027-01-01T00:00:00Z signup\nann 2027-01-02T00:00:00Z pay",
      1s,
    ).bytes() == ""
    expect send("c", "SNAPSHOT") == "OK loaded=2"
    expect send("c", "SNAPSHOT") == "OK events=2 accounts=1"
    reply = send("c", "FUNNEL f WITHIN 14d STEPS signup pay").lines()
    expect reply[0] == "OK lines=2 accounts=1 unseen=pay"
    expect reply[2..] == ["step=2 event=pay reached=0 dropped=1"]
  })
}

test "a batch whose count is too small is saved without its last line" {
  events = "ann 2027-01-01T00:00:00Z signup\nann 2027-01-02T00:00:00Z pay"
  with_server(() => {
    _ = send("c", "SNAPSHOT")
    expect send("c", "LOAD a 1\n{events}") == "OK loaded=1\nERR unknown that isn't a command"
    expect send("c", "LOAD a 2\n{events}") == "ERR exists batch a was loaded with different events"
    expect send("c", "SNAPSHOT") == "OK events=1 accounts=1"
  })
}
