// ASOF LATEST, and the date that it finds.
import ./client { Client, client_in_january, client_with, in_minutes, paying }

const no_events = "ERR missing ASOF LATEST needs a snapshot that has events"

test "LATEST is shown in UTC, with three digits after the second or else six" {
  (loaded, shown) = each(
    ("2027-01-18T00:00:00Z", "2027-01-18T00:00:00.000Z"),
    ("2027-01-17T19:00:00.12-05:00", "2027-01-18T00:00:00.120Z"),
    ("2027-01-18T00:00:00.0000019Z", "2027-01-18T00:00:00.000001Z"),
    ("1969-12-31T23:59:59.9995Z", "1969-12-31T23:59:59.999500Z"),
    ("0000-01-01T00:00:00Z", "0000-01-01T00:00:00.000Z"),
    ("9999-12-31T23:59:59.999999Z", "9999-12-31T23:59:59.999999Z"),
  )
  var client = client_with(["ann {loaded} signup"])
  steps =
    "step=1 event=signup reached=1 dropped=0\nstep=2 event=pay reached=0 dropped=1 pending=1 lost=0"
  expect client.send("FUNNEL a ASOF LATEST WITHIN 1us STEPS signup pay")
    == "OK lines=2 accounts=1 unseen=pay asof={shown}\n{steps}"
  expect client.send("FUNNEL b ASOF {shown} WITHIN 1us STEPS signup pay")
    == "OK lines=2 accounts=1 unseen=pay\n{steps}"
}

test "LATEST goes by the snapshot, and not by what's been loaded since" {
  var client = Client()
  _ = client.send("SNAPSHOT")
  client.load(in_minutes(["ann 5 signup"]))
  expect client.send("FUNNEL a ASOF LATEST {paying}") == no_events

  _ = client.send("SNAPSHOT")
  before = client.send("FUNNEL a ASOF LATEST {paying}")
  expect before.starts_with(
    "OK lines=3 accounts=1 unseen=invite|cancel|pay asof=1970-01-01T00:05:00.000Z\n"
  )
  client.load(in_minutes(["ann 100000 view", "bo 100001 view"]))
  expect client.send("FUNNEL b ASOF LATEST {paying}") == before
}

test "a funnel is only told that there's no LATEST if nothing else is wrong with it" {
  var client = Client()
  expect client.send("FUNNEL a ASOF LATEST {paying}") == "ERR missing open a SNAPSHOT first"
  _ = client.send("SNAPSHOT")
  _ = client.send("FUNNEL f {paying}")
  _ = client.send("SAVE nobody SURVIVORS f 1")
  expect client.send("FUNNEL f ASOF LATEST {paying}") == "ERR exists the name f is in use"
  expect client.send("FUNNEL a AMONG g ASOF LATEST {paying}")
    == "ERR missing there's no group named g"
  expect client.send("FUNNEL a ASOF LATEST WITHIN 1d STEPS !a").starts_with("ERR bad ")
  expect client.send("FUNNEL a AMONG nobody ASOF LATEST {paying}") == no_events

  for i in 2..100 { _ = client.send("SAVE g{i} SURVIVORS f 1") }
  expect client.send("FUNNEL a ASOF LATEST {paying}")
    == "ERR full a session holds 100 names, so FORGET one"
}

test "a funnel over an empty group still gets the snapshot's LATEST" {
  var client = client_in_january()
  _ = client.send("FUNNEL f {paying}")
  expect client.send("SAVE nobody DROPOUTS f 1") == "OK accounts=0"
  expect client.send("FUNNEL a AMONG nobody ASOF LATEST {paying}")
    .starts_with("OK lines=3 accounts=0 asof=2027-01-18T00:00:00.000Z\n")
}

test "one event that's dated far ahead sets LATEST, and a running trial then counts as lost" {
  var client = client_with(["ann 2027-01-01T00:00:00Z signup", "bo 2072-01-01T00:00:00Z view"])
  latest = client.send("FUNNEL f ASOF LATEST WITHIN 14d STEPS signup view").lines()
  expect latest[0] == "OK lines=2 accounts=2 asof=2072-01-01T00:00:00.000Z"
  expect latest[2..] == ["step=2 event=view reached=0 dropped=1 pending=0 lost=1"]
  expect client.send("FUNNEL g ASOF 2027-01-02T00:00:00Z WITHIN 14d STEPS signup view")
    .ends_with(" pending=1 lost=0")
}
