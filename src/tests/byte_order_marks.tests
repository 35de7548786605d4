// Byte order marks, in new events and in older data.
import server/scenarios
import ../main { send, with_server, with_server_on }

with scenarios

const mark = "\u{feff}"  // a byte order mark

const di_pays = "di 2027-01-01T00:00:00Z signup\ndi 2027-01-02T00:00:00Z pay"

test "a byte order mark is ignored at the start of an event's line, and refused elsewhere" {
  with_server(() => {
    expect send("c", "LOAD di 2\n{mark}{di_pays}") == "OK loaded=2"
    expect send("c", "LOAD di 2\n{mark}{di_pays}") == "OK repeated=2"
    expect send("c", "LOAD di 2\n{di_pays}") == "OK repeated=2"
    expect send("c", "LOAD ed 1\ned 2027-01-01T00:00:00Z pay{mark}").starts_with("ERR bad ")
    expect send("c", "LOAD ed 1\n{mark}{mark}ed 2027-01-01T00:00:00Z pay").starts_with("ERR bad ")
    expect send("c", "SNAPSHOT") == "OK events=2 accounts=1"
    expect send("c", "FUNNEL e WITHIN 14d STEPS signup pay")
      .lines()[2]
      .starts_with("step=2 event=pay reached=1 dropped=0 ")
  })
}

test "in a batch's name or a command, a byte order mark is a character like any other" {
  with_server(() => {
    _ = send("c", "SNAPSHOT")
    expect send("c", "LOAD a 1\nann 2027-01-01T00:00:00Z signup") == "OK loaded=1"
    expect send("c", "LOAD {mark}a 1\nann 2027-01-01T00:00:00Z signup") == "OK loaded=1"
    expect send("c", "{mark}SNAPSHOT") == "ERR unknown that isn't a command"
    expect send("c", "SNAPSHOT") == "OK events=2 accounts=1"
  })
}

// A release that kept marks saved this, from one batch named "marked", of `mark` and `di_pays`.
const old_data = embed "../../test/old_data/"

test "saved names that have a byte order mark are kept, and their batch adds nothing again" {
  request = "LOAD marked 2\n{each(mark, "")}{di_pays}"
  with_server_on(old_data, () => {
    expect send("c", "SNAPSHOT") == "OK events=2 accounts=2"
    expect send("c", request) == "ERR exists batch marked was loaded with different events"
    expect send("c", "SNAPSHOT") == "OK events=2 accounts=2"

    // Other batches can still be loaded.
    expect send("c", "LOAD new 1\n{mark}di 2027-01-03T00:00:00Z view") == "OK loaded=1"
    _ = send("c", "SNAPSHOT\nFUNNEL f WITHIN 1d STEPS view\nSAVE g DROPOUTS f 1")
    expect send("c", "PAGE g 0 9") == "OK lines=1 accounts=1 next=end\n{mark}di"
  })
}
