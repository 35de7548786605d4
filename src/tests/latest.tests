// ASOF LATEST, and the date that it finds.
import tasks
import server/scenarios { send_sigterm, start }
import ../main { send, signup, with_server }
import ./client { Client, client_in_january, client_with, in_minutes, paying }

with scenarios

const no_events = "ERR missing ASOF LATEST needs a snapshot that has events"

test "LATEST is shown in UTC, with three digits after the second or else six" {
  (loaded, shown) = each(
    ("2027-01-18T00:00:00Z", "2027-01-18T00:00:00.000Z"),
    ("2027-01-17T19:00:00.12-05:00", "2027-01-18T00:00:00.120Z"),
    ("2027-01-18T00:00:00.0000019Z", "2027-01-18T00:00:00.000001Z"),
    ("1969-12-31T23:59:59.9995Z", "1969-12-31T23:59:59.999500Z"),
    ("0000-01-01T00:00:00Z", "0000-01-01T00:00:00.000Z"),
    ("9999-12-31T23:59:59.999999Z", "9999-12-31T23:59:59.999999Z"),
  )
  var client = client_with(["ann {loaded} signup"])
  steps =
    "step=1 event=signup reached=1 dropped=0\nstep=2 event=pay reached=0 dropped=1 pending=1 lost=0"
  expect client.send("FUNNEL a ASOF LATEST WITHIN 1us STEPS signup pay")
    == "OK lines=2 accounts=1 unseen=pay asof={shown}\n{steps}"
  expect client.send("FUNNEL b ASOF {shown} WITHIN 1us STEPS signup pay")
    == "OK lines=2 accounts=1 unseen=pay\n{steps}"
}

test "LATEST goes by the snapshot, and not by what's been loaded since" {
  var client = Client()
  _ = client.send("SNAPSHOT")
  client.load(in_minutes(["ann 5 signup"]))
  expect client.send("FUNNEL a ASOF LATEST {paying}") == no_events

  _ = client.send("SNAPSHOT")
  before = client.send("FUNNEL a ASOF LATEST {paying}")
  expect before.starts_with(
    "OK lines=3 accounts=1 unseen=invite|cancel|pay asof=1970-01-01T00:05:00.000Z\n"
  )
  client.load(in_minutes(["ann 100000 view", "bo 100001 view"]))
  expect client.send("FUNNEL b ASOF LATEST {paying}") == before
}

test "a funnel is only told that there's no LATEST if nothing else is wrong with it" {
  var client = Client()
  expect client.send("FUNNEL a ASOF LATEST {paying}") == "ERR missing open a SNAPSHOT first"
  _ = client.send("SNAPSHOT")
  _ = client.send("FUNNEL f {paying}")
  _ = client.send("SAVE nobody SURVIVORS f 1")
  expect client.send("FUNNEL f ASOF LATEST {paying}") == "ERR exists the name f is in use"
  expect client.send("FUNNEL a AMONG g ASOF LATEST {paying}")
    == "ERR missing there's no group named g"
  expect client.send("FUNNEL a ASOF LATEST WITHIN 1d STEPS !a").starts_with("ERR bad ")
  expect client.send("FUNNEL a AMONG nobody ASOF LATEST {paying}") == no_events

  for i in 2..100 { _ = client.send("SAVE g{i} SURVIVORS f 1") }
  expect client.send("FUNNEL a ASOF LATEST {paying}")
    == "ERR full a session holds 100 names, so FORGET one"
}

test "a funnel over an empty group still gets the snapshot's LATEST" {
  var client = client_in_january()
  _ = client.send("FUNNEL f {paying}")
  expect client.send("SAVE nobody DROPOUTS f 1") == "OK accounts=0"
  expect client.send("FUNNEL a AMONG nobody ASOF LATEST {paying}")
    .starts_with("OK lines=3 accounts=0 asof=2027-01-18T00:00:00.000Z\n")
}

test "one event that's dated far ahead sets LATEST, and a running trial then counts as lost" {
  var client = client_with(["ann 2027-01-01T00:00:00Z signup", "bo 2072-01-01T00:00:00Z view"])
  latest = client.send("FUNNEL f ASOF LATEST WITHIN 14d STEPS signup view").lines()
  expect latest[0] == "OK lines=2 accounts=2 asof=2072-01-01T00:00:00.000Z"
  expect latest[2..] == ["step=2 event=view reached=0 dropped=1 pending=0 lost=1"]
  expect client.send("FUNNEL g ASOF 2027-01-02T00:00:00Z WITHIN 14d STEPS signup view")
    .ends_with(" pending=1 lost=0")
}

// ## On the whole server

const three_steps = "WITHIN 14d STEPS signup invite pay"

// Cy's view is the newest event, and Di's limit ends exactly then.
const ten_events = """
  ann 2027-01-01T00:00:00Z signup
  ann 2027-01-02T00:00:00Z invite
  ann 2027-01-05T00:00:00Z pay
  bo 2027-01-02T00:00:00Z signup
  bo 2027-01-03T00:00:00Z invite
  cy 2027-01-10T00:00:00Z signup
  cy 2027-01-11T00:00:00Z invite
  cy 2027-01-18T00:00:00Z view
  di 2027-01-04T00:00:00Z signup
  ed 2027-01-17T00:00:00Z signup
  """

// Fay's view is newer than any of those, though it isn't the last to be loaded.
const two_more = "fay 2027-01-24T02:00:00.00025+02:00 view\ned 2027-01-20T00:00:00Z invite"

// Each of these loads on the connection "c", and opens a snapshot there.
fn load_ten() {
  expect send("c", "LOAD ten 10\n{ten_events}") == "OK loaded=10"
  _ = send("c", "SNAPSHOT")
}

fn load_two_more() {
  expect send("c", "LOAD two 2\n{two_more}") == "OK loaded=2"
  _ = send("c", "SNAPSHOT")
}

test "with no events, ASOF LATEST is refused and saves nothing" {
  with_server(() => {
    _ = send("c", "SNAPSHOT")
    expect send("c", "FUNNEL a ASOF LATEST {three_steps}").starts_with("ERR missing ")
    expect send("c", "LIST") == "OK lines=0 room=100"
  })
}

test "ASOF LATEST reports the newest event's time, and has the steps of that time written out" {
  steps = """
    step=1 event=signup reached=5 dropped=0
    step=2 event=invite reached=3 dropped=2 pending=1 lost=1 from_previous=24h0m0s/24h0m0s/24h0m0s/24h0m0s from_start=24h0m0s/24h0m0s/24h0m0s/24h0m0s
    step=3 event=pay reached=1 dropped=2 pending=1 lost=1 from_previous=72h0m0s/72h0m0s/72h0m0s/72h0m0s from_start=96h0m0s/96h0m0s/96h0m0s/96h0m0s
    """
  with_server(() => {
    load_ten()
    expect send("c", "FUNNEL a ASOF LATEST {three_steps}")
      == "OK lines=3 accounts=5 asof=2027-01-18T00:00:00.000Z\n{steps}"
    expect send("c", "FUNNEL same ASOF 2027-01-18T00:00:00.000Z {three_steps}")
      == "OK lines=3 accounts=5\n{steps}"
  })
}

test "a funnel with ASOF LATEST has pending and lost accounts to save" {
  with_server(() => {
    load_ten()
    _ = send("c", "FUNNEL a ASOF LATEST {three_steps}")
    expect send("c", "SAVE nudge PENDING a 3\nPAGE nudge 0 9").lines()[2..] == ["cy"]
    expect send("c", "SAVE gone LOST a 3\nPAGE gone 0 9").lines()[2..] == ["bo"]
  })
}

test "a group that lacks the newest event doesn't move LATEST" {
  with_server(() => {
    load_ten()
    _ = send("c", "FUNNEL a ASOF LATEST {three_steps}\nSAVE gone LOST a 3")
    among = send("c", "FUNNEL b AMONG gone ASOF LATEST {three_steps}").lines()
    expect among[0] == "OK lines=3 accounts=1 asof=2027-01-18T00:00:00.000Z"
    expect among[3] == "step=3 event=pay reached=0 dropped=1 pending=0 lost=1"
  })
}

test "a period doesn't move LATEST" {
  with_server(() => {
    load_ten()
    lines = send("c", "FUNNEL c FROM 2027-02-01T00:00:00Z ASOF LATEST {three_steps}").lines()
    expect lines[0] == "OK lines=3 accounts=5 asof=2027-01-18T00:00:00.000Z"
    expect lines[1] == "step=1 event=signup reached=0 dropped=5"
  })
}

test "a newer snapshot moves LATEST to its newest event, which needn't be the last one loaded" {
  with_server(() => {
    load_ten()
    _ = send("c", "FUNNEL a ASOF LATEST {three_steps}")
    load_two_more()
    later = send("c", "FUNNEL d ASOF LATEST {three_steps}").lines()
    expect later[0] == "OK lines=3 accounts=6 asof=2027-01-24T00:00:00.000250Z"
    expect later[2].starts_with("step=2 event=invite reached=4 dropped=1 pending=0 lost=1 ")
    expect later[3].starts_with("step=3 event=pay reached=1 dropped=3 pending=1 lost=2 ")
    expect send("c", "SAVE running PENDING d 3\nPAGE running 0 9").lines()[2..] == ["ed"]
  })
}

test "after a restart, an older event doesn't move LATEST" {
  with_server(() => {
    load_ten()
    load_two_more()
    before = send("c", "FUNNEL d ASOF LATEST {three_steps}")
    expect before.starts_with("OK lines=3 accounts=6 asof=2027-01-24T00:00:00.000250Z\n")

    send_sigterm()
    start([])
    expect send("after", "LOAD old 1\nann 2026-12-31T00:00:00Z view") == "OK loaded=1"
    _ = send("after", "SNAPSHOT")
    expect send("after", "FUNNEL d ASOF LATEST {three_steps}") == before
  })
}

test "anywhere but after ASOF, LATEST is a name and not a time" {
  with_server(() => {
    load_ten()
    for clause in ["FROM LATEST", "UNTIL LATEST", "ASOF latest"] {
      expect send("c", "FUNNEL x {clause} {three_steps}").starts_with("ERR bad ")
    }

    expect send("c", "LOAD bad 1\nann LATEST view").starts_with("ERR bad ")
    expect send("c", "FUNNEL LATEST WITHIN 1d STEPS LATEST")
      == "OK lines=1 accounts=5 unseen=LATEST\nstep=1 event=LATEST reached=0 dropped=5"
  })
}

test "while newer events arrive, ASOF LATEST keeps to the session's snapshot" {
  with_server(() => simulate(only: [], () => {
    _ = send("analyst", "LOAD first 1\n{signup}")
    _ = send("analyst", "SNAPSHOT")
    before = send("analyst", "FUNNEL before ASOF LATEST {three_steps}")
    expect before.starts_with(
      "OK lines=3 accounts=1 unseen=invite|pay asof=2027-01-01T09:00:00.000Z\n"
    )

    (_, during) = tasks.all(
      () => tasks.map_index(
        2,
        i => send("loader{i}", "LOAD b{i} 1\nann 2027-0{i + 2}-01T00:00:00Z view"),
      ),
      () => send("analyst", "FUNNEL during ASOF LATEST {three_steps}"),
    )

    expect during == before
    expect send("analyst", "FUNNEL after ASOF LATEST {three_steps}") == before
    expect send("late", "SNAPSHOT\nFUNNEL f ASOF LATEST {three_steps}").lines()[1]
      == "OK lines=3 accounts=1 unseen=invite|pay asof=2027-03-01T00:00:00.000Z"
  }))
}
