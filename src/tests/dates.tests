// FROM, UNTIL and a written ASOF, and the pending and lost accounts that a date gives.
import ./client { Client, client_in_january, paying }

const mid_january = "ASOF 2027-01-16T00:00:00Z"

test "a period limits who begins, and not when they go on" {
  var client = client_in_january()
  period = "FROM 2027-01-02T00:00:00Z UNTIL 2027-01-14T00:00:00Z"
  expect client.send("FUNNEL c {period} {paying}") == """
    OK lines=3 accounts=7
    step=1 event=signup reached=3 dropped=4
    step=2 event=invite reached=3 dropped=0 from_previous=24h0m0s/24h0m0s/24h0m0s/24h0m0s from_start=24h0m0s/24h0m0s/24h0m0s/24h0m0s
    step=3 event=pay reached=1 dropped=2 from_previous=168h0m0s/168h0m0s/168h0m0s/168h0m0s from_start=192h0m0s/192h0m0s/192h0m0s/192h0m0s
    """
}

test "nobody begins in a period that starts after the funnel's date" {
  var client = client_in_january()
  dates = "FROM 2027-01-17T00:00:00Z ASOF 2027-01-16T00:00:00Z"
  expect client.send("FUNNEL f {dates} WITHIN 14d STEPS signup")
    == "OK lines=1 accounts=7\nstep=1 event=signup reached=0 dropped=7"
}

test "with a date, each step after the first splits its dropouts into pending and lost" {
  var client = client_in_january()
  expect client.send("FUNNEL a {mid_january} {paying}") == """
    OK lines=3 accounts=7
    step=1 event=signup reached=6 dropped=1
    step=2 event=invite reached=5 dropped=1 pending=1 lost=0 from_previous=24h0m0s/24h0m0s/72h0m0s/72h0m0s from_start=24h0m0s/24h0m0s/72h0m0s/72h0m0s
    step=3 event=pay reached=1 dropped=4 pending=3 lost=1 from_previous=72h0m0s/72h0m0s/72h0m0s/72h0m0s from_start=96h0m0s/96h0m0s/96h0m0s/96h0m0s
    """
}

test "a signup after the period keeps nobody pending" {
  var client = client_in_january()
  lines = client.send("FUNNEL d UNTIL 2027-01-10T00:00:00Z {mid_january} {paying}").lines()
  expect lines[1] == "step=1 event=signup reached=3 dropped=4"
  expect lines[2].starts_with("step=2 event=invite reached=3 dropped=0 pending=0 lost=0 from_")
  expect lines[3].starts_with("step=3 event=pay reached=1 dropped=2 pending=0 lost=2 from_")
}

test "without a date, every event counts and nobody is pending or lost" {
  var client = client_in_january()
  reply = client.send("FUNNEL f {paying}")
  expect reply.lines()[1..].map(line => line.words().list()[2])
    == ["reached=7", "reached=5", "reached=2"]
  expect not reply.contains("pending") and not reply.contains("lost")
}

test "a date long after the last event leaves accounts pending only if the limit is longer still" {
  var client = client_in_january()
  (limit, split) = each(("14d", "pending=0 lost=7"), ("20000y", "pending=7 lost=0"))
  expect client.send(
    "FUNNEL f ASOF 9999-12-31T23:59:59.999999Z WITHIN {limit} STEPS signup upgrade"
  ).ends_with("reached=0 dropped=7 {split}")
}

test "a period that ends one limit before the date has nobody pending, and stays as it is" {
  var client = client_in_january()
  until = Moment.from_seconds(1_798_761_600) + 24h * each(0..20) + each(0s, 1us)  // from January 1
  settled = client.send("FUNNEL f UNTIL {until} ASOF {until + 14 * 24h} {paying}")
  expect settled.count("pending=0 ") == 2
  expect client.send("FUNNEL later UNTIL {until} ASOF 2028-01-01T00:00:00Z {paying}") == settled
}

// It has saved the funnel a, and that funnel's last step as the groups nudge and gone.
fn client_with_split() -> Client {
  var client = client_in_january()
  _ = client.send("FUNNEL a {mid_january} {paying}")
  expect client.send("SAVE nudge PENDING a 3") == "OK accounts=3"
  expect client.send("SAVE gone LOST a 3") == "OK accounts=1"
  client
}

test "pending and lost accounts can be saved, and the dropouts still have both" {
  var client = client_with_split()
  expect client.send("SAVE all DROPOUTS a 3") == "OK accounts=4"
  expect client.send("PAGE nudge 0 9") == "OK lines=3 accounts=3 next=end\ncy\ndi\ned"
  expect client.send("PAGE gone 0 9") == "OK lines=1 accounts=1 next=end\nbo"
  expect client.send("PAGE all 0 9") == "OK lines=4 accounts=4 next=end\nbo\ncy\ndi\ned"
}

test "an account is lost if a forbidden event also rules out repeating the step before" {
  var client = client_with_split()
  steps = "signup !cancel invite !cancel pay"
  reply = client.send("FUNNEL b AMONG nudge {mid_january} WITHIN 14d STEPS {steps}")
  expect reply.starts_with("OK lines=3 accounts=3\n")
  expect reply.ends_with("\nstep=3 event=pay reached=0 dropped=3 pending=2 lost=1")
  _ = client.send("SAVE canceled LOST b 3")
  expect client.send("PAGE canceled 0 9") == "OK lines=1 accounts=1 next=end\ndi"
}

test "a microsecond is enough to be pending, even for an event that nobody has had" {
  var client = client_with_split()
  request = "FUNNEL e AMONG gone ASOF 2027-01-15T23:59:59.999999Z WITHIN 14d STEPS signup upgrade"
  expect client.send(request)
    .ends_with("\nstep=2 event=upgrade reached=0 dropped=1 pending=1 lost=0")
}

test "a bad date, or a step that has no pending and lost accounts, is refused and saves nothing" {
  var client = client_with_split()
  _ = client.send("FUNNEL c FROM 2027-01-02T00:00:00Z UNTIL 2027-01-14T00:00:00Z {paying}")
  before = client.send("LIST")
  request = each(
    "SAVE x PENDING c 3",
    "SAVE x LOST c 3",
    "SAVE x PENDING a 1",
    "SAVE x LOST a 1",
    "SAVE x PENDING a 4",
    "SAVE x LOST a 4",
    "FUNNEL x ASOF 2027-01-16 WITHIN 14d STEPS signup",
    "FUNNEL x FROM 2027-01-02T00:00:00Z UNTIL 2027-01-02T01:00:00+01:00 WITHIN 14d STEPS signup",
    "FUNNEL x ASOF 2027-01-16T00:00:00Z FROM 2027-01-02T00:00:00Z WITHIN 14d STEPS signup",
  )
  expect client.send(request).starts_with("ERR bad ")
  expect client.send("LIST") == before
}

test "PENDING and LOST are told first of a name that's taken or a funnel that's missing" {
  var client = client_with_split()
  kind = each("PENDING", "LOST")
  expect client.send("SAVE gone {kind} a 1") == "ERR exists the name gone is in use"
  expect client.send("SAVE x {kind} gone 1") == "ERR missing there's no funnel named gone"
}
