import ./batch { batch_of }
import ./protocol

type Client { state: State = State(), session: Session = Session() }

// Loads one batch, whose lines are written as in LOAD.
fn Client.load(edit self, lines: [Text]) {
  batch = batch_of(lines.map(line => protocol.parse_event(line)))
  expect @state.load("batch-{@state.snapshot().event_count}", batch)
}

// Turns lines such as "ann 5 signup", where the number is of minutes, into lines for LOAD.
fn in_minutes(lines: [Str]) -> List<Text> {
  lines.map(line => {
    [account, minutes, name] = line.words().list() else panic("an event has three words")
    time = Moment.epoch() + 1m * (minutes.to_int() else panic("the minutes are a number"))
    "{account} {time} {name}"
  })
}

// It has loaded these lines, and opened a snapshot.
fn client_with(lines: [Text]) -> Client {
  var client = Client {}
  client.load(lines)
  _ = client.send("SNAPSHOT")
  client
}

fn Client.send(edit self, line: Str) -> Text {
  {
    :command(command) = protocol.parse_request(line) else panic("it isn't for the session")
    @session.run(Frozen.of(copy @state), command).value
  } catch why {
    why.reply()
  }
}

const trial = "WITHIN 1h STEPS signup invite|import !cancel pay"

// Ann pays, Bo cancels first, Cy pays too late, Di only signs up, and Ed never does.
fn client_with_trials() -> Client {
  var client = Client {}
  client.load(in_minutes(["ann 0 signup", "bo 0 signup", "cy 0 signup", "di 0 signup", "ed 0 pay"]))
  client.load(in_minutes(["ann 30 pay", "bo 25 cancel", "bo 30 pay", "cy 61 pay", "di 5 signup"]))
  client.load(in_minutes(["ann 10 invite", "bo 20 import", "cy 60 invite"]))
  _ = client.send("SNAPSHOT")
  client
}

test "a funnel reports each step" {
  var client = client_with_trials()
  expect client.send("FUNNEL trial {trial}") == """
    OK lines=3 accounts=5
    step=1 event=signup reached=4 dropped=1
    step=2 event=invite|import reached=3 dropped=1 from_previous=10m0s/20m0s/1h0m0s/1h0m0s from_start=10m0s/20m0s/1h0m0s/1h0m0s
    step=3 event=pay reached=1 dropped=2 from_previous=20m0s/20m0s/20m0s/20m0s from_start=30m0s/30m0s/30m0s/30m0s
    """
}

test "times are exact, from a microsecond to the whole calendar" {
  var client = client_with([
    "ann 0000-01-01T00:00:00Z a",
    "ann 9999-12-31T23:59:59.999999Z b",
    "bo 2027-01-01T00:00:00Z a",
    "bo 2027-01-01T00:00:00.000001Z b",
  ])
  longest = "87658199h59m59.999999s"
  expect client.send("FUNNEL f WITHIN 20000y STEPS a b")
    .ends_with("from_start=1µs/1µs/{longest}/{longest}")
}

test "an event that nobody has had satisfies no step, and forbids nothing" {
  var client = client_with_trials()
  reply = client.send("FUNNEL f WITHIN 1h STEPS signup !refund pay upgrade")
  expect reply.contains("event=pay reached=2 dropped=2")
  expect reply.ends_with("event=upgrade reached=0 dropped=2")
}

test "names that differ only in case or in how an accent is written are different names" {
  var client = Client {}
  client.load(in_minutes(["zo\u{eb} 0 pay", "zoe\u{308} 0 pay", "Zo\u{eb} 0 Pay"]))
  expect client.send("SNAPSHOT") == "OK events=3 accounts=3"
  expect client.send("FUNNEL f WITHIN 1h STEPS pay").ends_with("reached=2 dropped=1")
  expect client.send("FUNNEL F WITHIN 1h STEPS Pay").ends_with("reached=1 dropped=2")
}

test "a funnel needs a snapshot, which may be empty, and a name that's free" {
  var client = Client {}
  expect client.send("FUNNEL trial {trial}") == "ERR missing open a SNAPSHOT first"
  _ = client.send("SNAPSHOT")
  expect client.send("FUNNEL trial {trial}")
    .starts_with("OK lines=3 accounts=0 unseen=signup|invite|import|cancel|pay\n")
  expect client.send("FUNNEL trial {trial}") == "ERR exists the name trial is in use"
}

test "a snapshot's answers stay the same until another is opened" {
  var client = client_with_trials()
  before = client.send("FUNNEL trial {trial}")
  client.load(in_minutes(["ann 15 cancel", "fay 0 signup"]))
  expect client.send("FUNNEL again {trial}") == before

  expect client.send("SNAPSHOT") == "OK events=15 accounts=6"
  expect client.send("FUNNEL newer {trial}").ends_with("event=pay reached=0 dropped=3")
}

test "a step's survivors and dropouts can be saved and listed" {
  var client = client_with_trials()
  _ = client.send("FUNNEL trial {trial}")
  (selection, expected) = each(
    ("SURVIVORS trial 1", "ann bo cy di"),
    ("DROPOUTS trial 1", "ed"),
    ("SURVIVORS trial 2", "ann bo cy"),
    ("DROPOUTS trial 2", "di"),
    ("SURVIVORS trial 3", "ann"),
    ("DROPOUTS trial 3", "bo cy"),
  )
  expect client.send("SAVE g {selection}") == "OK accounts={expected.words().count()}"
  expect client.send("PAGE g 0 10").lines()[1..].join(" ") == expected
}

test "each page says where the next begins" {
  var client = client_with_trials()
  _ = client.send("FUNNEL trial {trial}")
  _ = client.send("SAVE g SURVIVORS trial 1")
  expect client.send("PAGE g 0 3") == "OK lines=3 accounts=4 next=3\nann\nbo\ncy"
  expect client.send("PAGE g 3 3") == "OK lines=1 accounts=4 next=end\ndi"
  expect client.send("PAGE g 2 2") == "OK lines=2 accounts=4 next=end\ncy\ndi"
  expect client.send("PAGE g {each(4, 1 << 56)} 2500") == "OK lines=0 accounts=4 next=end"
}

test "a funnel's result and its groups stay as they were under a newer snapshot" {
  var client = client_with_trials()
  _ = client.send("FUNNEL trial {trial}")
  _ = client.send("SAVE early DROPOUTS trial 3")
  client.load(in_minutes(["cy 60 pay"]))
  _ = client.send("SNAPSHOT")
  _ = client.send("SAVE late DROPOUTS trial 3")
  expect client.send("PAGE {each("early", "late")} 0 9") == "OK lines=2 accounts=2 next=end\nbo\ncy"
}

test "the groups of two funnels can be intersected" {
  var client = client_with_trials()
  _ = client.send("FUNNEL trial {trial}")
  _ = client.send("FUNNEL invites WITHIN 1h STEPS signup invite")
  _ = client.send("SAVE unpaid DROPOUTS trial 3")
  _ = client.send("SAVE inviters SURVIVORS invites 2")
  expect client.send("SAVE both INTERSECT unpaid inviters") == "OK accounts=1"
  expect client.send("PAGE both 0 9") == "OK lines=1 accounts=1 next=end\ncy"
}

test "a group fed into a funnel brings its whole history, from the snapshot that's open now" {
  var client = client_with_trials()
  _ = client.send("FUNNEL trial {trial}")
  _ = client.send("SAVE unpaid DROPOUTS trial 3")
  client.load(in_minutes(["cy 90 return", "ann 90 return"]))
  expect client.send("FUNNEL before AMONG unpaid WITHIN 1d STEPS signup return") == """
    OK lines=2 accounts=2 unseen=return
    step=1 event=signup reached=2 dropped=0
    step=2 event=return reached=0 dropped=2
    """

  _ = client.send("SNAPSHOT")
  _ = client.send("FUNNEL after AMONG unpaid WITHIN 1d STEPS signup return")
  _ = client.send("SAVE back SURVIVORS after 2")
  expect client.send("PAGE back 0 9") == "OK lines=1 accounts=1 next=end\ncy"
}

test "a command that names the wrong thing is told why" {
  var client = client_with_trials()
  _ = client.send("FUNNEL trial {trial}")
  _ = client.send("SAVE paid SURVIVORS trial 3")
  (request, expected) = each(
    ("SAVE paid DROPOUTS trial 1", "ERR exists the name paid is in use"),
    ("SAVE g DROPOUTS paid 1", "ERR missing there's no funnel named paid"),
    ("SAVE g DROPOUTS trial 0", "ERR bad a step is a number from 1"),
    ("SAVE g SURVIVORS trial 4", "ERR bad trial has 3 steps"),
    ("SAVE g INTERSECT paid trial", "ERR missing there's no group named trial"),
    ("FUNNEL f AMONG piad WITHIN 1h STEPS pay", "ERR missing there's no group named piad"),
    ("PAGE trial 0 1", "ERR missing there's no group named trial"),
    ("PAGE paid -1 1", "ERR bad an offset is a number from 0"),
    ("PAGE paid 0 0", "ERR bad a page has 1 to 2500 accounts"),
    ("PAGE paid 0 2501", "ERR bad a page has 1 to 2500 accounts"),
  )
  expect client.send(request) == expected
  expect client.send("PAGE paid 0 9") == "OK lines=1 accounts=1 next=end\nann"
}

test "a name can be forgotten and used again, and what was made from it stays" {
  var client = client_with_trials()
  _ = client.send("FUNNEL trial {trial}")
  _ = client.send("SAVE unpaid DROPOUTS trial 3")
  _ = client.send("SAVE paid SURVIVORS trial 3")
  expect client.send("FORGET trial") == "OK"
  expect client.send("FORGET trial") == "ERR missing nothing is named trial"

  _ = client.send("FUNNEL trial AMONG unpaid WITHIN 1h STEPS pay")
  expect client.send("LIST") == """
    OK lines=3 room=97
    name=unpaid kind=group accounts=2
    name=paid kind=group accounts=1
    name=trial kind=funnel accounts=2 steps=1
    """
}

test "a session holds 100 names" {
  var client = client_with_trials()
  _ = client.send("FUNNEL trial {trial}")
  for i in 1..100 {
    expect client.send("SAVE g{i} SURVIVORS trial 3") == "OK accounts=1"
  }

  one_more = each("SAVE last SURVIVORS trial 3", "FUNNEL last WITHIN 1h STEPS pay")
  expect client.send(one_more) == "ERR full a session holds 100 names, so FORGET one"
  expect client.send("FORGET g1") == "OK"
  expect client.send(one_more).starts_with("OK")
}

// Some of these trials have ended by January 16, some are running, and one hasn't begun.
fn client_in_january() -> Client {
  client_with([
    "ann 2027-01-01T00:00:00Z signup",
    "ann 2027-01-02T00:00:00Z invite",
    "ann 2027-01-05T00:00:00Z pay",
    "bo 2027-01-02T00:00:00Z signup",
    "bo 2027-01-03T00:00:00Z invite",
    "cy 2027-01-10T00:00:00Z signup",
    "cy 2027-01-11T00:00:00Z invite",
    "cy 2027-01-18T00:00:00Z pay",
    "di 2027-01-10T00:00:00Z signup",
    "di 2027-01-11T00:00:00Z invite",
    "di 2027-01-12T00:00:00Z cancel",
    "ed 2027-01-01T00:00:00Z signup",
    "ed 2027-01-04T00:00:00Z invite",
    "ed 2027-01-14T00:00:00Z signup",
    "fay 2027-01-16T00:00:00Z signup",
    "gus 2027-01-17T00:00:00Z signup",
  ])
}

const paying = "WITHIN 14d STEPS signup invite !cancel pay"

test "a period limits who begins, and not when they go on" {
  var client = client_in_january()
  period = "FROM 2027-01-02T00:00:00Z UNTIL 2027-01-14T00:00:00Z"
  expect client.send("FUNNEL c {period} {paying}") == """
    OK lines=3 accounts=7
    step=1 event=signup reached=3 dropped=4
    step=2 event=invite reached=3 dropped=0 from_previous=24h0m0s/24h0m0s/24h0m0s/24h0m0s from_start=24h0m0s/24h0m0s/24h0m0s/24h0m0s
    step=3 event=pay reached=1 dropped=2 from_previous=168h0m0s/168h0m0s/168h0m0s/168h0m0s from_start=192h0m0s/192h0m0s/192h0m0s/192h0m0s
    """
}

test "nobody begins in a period that starts after the funnel's date" {
  var client = client_in_january()
  dates = "FROM 2027-01-17T00:00:00Z ASOF 2027-01-16T00:00:00Z"
  expect client.send("FUNNEL f {dates} WITHIN 14d STEPS signup")
    == "OK lines=1 accounts=7\nstep=1 event=signup reached=0 dropped=7"
}

const mid_january = "ASOF 2027-01-16T00:00:00Z"

test "with a date, each step after the first splits its dropouts into pending and lost" {
  var client = client_in_january()
  expect client.send("FUNNEL a {mid_january} {paying}") == """
    OK lines=3 accounts=7
    step=1 event=signup reached=6 dropped=1
    step=2 event=invite reached=5 dropped=1 pending=1 lost=0 from_previous=24h0m0s/24h0m0s/72h0m0s/72h0m0s from_start=24h0m0s/24h0m0s/72h0m0s/72h0m0s
    step=3 event=pay reached=1 dropped=4 pending=3 lost=1 from_previous=72h0m0s/72h0m0s/72h0m0s/72h0m0s from_start=96h0m0s/96h0m0s/96h0m0s/96h0m0s
    """
}

test "a signup after the period keeps nobody pending" {
  var client = client_in_january()
  lines = client.send("FUNNEL d UNTIL 2027-01-10T00:00:00Z {mid_january} {paying}").lines()
  expect lines[1] == "step=1 event=signup reached=3 dropped=4"
  expect lines[2].starts_with("step=2 event=invite reached=3 dropped=0 pending=0 lost=0 from_")
  expect lines[3].starts_with("step=3 event=pay reached=1 dropped=2 pending=0 lost=2 from_")
}

test "without a date, every event counts and nobody is pending or lost" {
  var client = client_in_january()
  reply = client.send("FUNNEL f {paying}")
  expect reply.lines()[1..].map(line => line.words().list()[2])
    == ["reached=7", "reached=5", "reached=2"]
  expect not reply.contains("pending") and not reply.contains("lost")
}

test "a date long after the last event leaves accounts pending only if the limit is longer still" {
  var client = client_in_january()
  (limit, split) = each(("14d", "pending=0 lost=7"), ("20000y", "pending=7 lost=0"))
  expect client.send(
    "FUNNEL f ASOF 9999-12-31T23:59:59.999999Z WITHIN {limit} STEPS signup upgrade"
  ).ends_with("reached=0 dropped=7 {split}")
}

test "a period that ends one limit before the date has nobody pending, and stays as it is" {
  var client = client_in_january()
  until = Moment.from_seconds(1_798_761_600) + 24h * each(0..20) + each(0s, 1us)  // from January 1
  settled = client.send("FUNNEL f UNTIL {until} ASOF {until + 14 * 24h} {paying}")
  expect settled.count("pending=0 ") == 2
  expect client.send("FUNNEL later UNTIL {until} ASOF 2028-01-01T00:00:00Z {paying}") == settled
}

// It has saved the funnel a, and that funnel's last step as the groups nudge and gone.
fn client_with_split() -> Client {
  var client = client_in_january()
  _ = client.send("FUNNEL a {mid_january} {paying}")
  expect client.send("SAVE nudge PENDING a 3") == "OK accounts=3"
  expect client.send("SAVE gone LOST a 3") == "OK accounts=1"
  client
}

test "pending and lost accounts can be saved, and the dropouts still have both" {
  var client = client_with_split()
  expect client.send("SAVE all DROPOUTS a 3") == "OK accounts=4"
  expect client.send("PAGE nudge 0 9") == "OK lines=3 accounts=3 next=end\ncy\ndi\ned"
  expect client.send("PAGE gone 0 9") == "OK lines=1 accounts=1 next=end\nbo"
  expect client.send("PAGE all 0 9") == "OK lines=4 accounts=4 next=end\nbo\ncy\ndi\ned"
}

test "an account is lost if a forbidden event also rules out repeating the step before" {
  var client = client_with_split()
  steps = "signup !cancel invite !cancel pay"
  reply = client.send("FUNNEL b AMONG nudge {mid_january} WITHIN 14d STEPS {steps}")
  expect reply.starts_with("OK lines=3 accounts=3\n")
  expect reply.ends_with("\nstep=3 event=pay reached=0 dropped=3 pending=2 lost=1")
  _ = client.send("SAVE canceled LOST b 3")
  expect client.send("PAGE canceled 0 9") == "OK lines=1 accounts=1 next=end\ndi"
}

test "a microsecond is enough to be pending, even for an event that nobody has had" {
  var client = client_with_split()
  request = "FUNNEL e AMONG gone ASOF 2027-01-15T23:59:59.999999Z WITHIN 14d STEPS signup upgrade"
  expect client.send(request)
    .ends_with("\nstep=2 event=upgrade reached=0 dropped=1 pending=1 lost=0")
}

test "a bad date, or a step that has no pending and lost accounts, is refused and saves nothing" {
  var client = client_with_split()
  _ = client.send("FUNNEL c FROM 2027-01-02T00:00:00Z UNTIL 2027-01-14T00:00:00Z {paying}")
  before = client.send("LIST")
  request = each(
    "SAVE x PENDING c 3",
    "SAVE x LOST c 3",
    "SAVE x PENDING a 1",
    "SAVE x LOST a 1",
    "SAVE x PENDING a 4",
    "SAVE x LOST a 4",
    "FUNNEL x ASOF 2027-01-16 WITHIN 14d STEPS signup",
    "FUNNEL x FROM 2027-01-02T00:00:00Z UNTIL 2027-01-02T01:00:00+01:00 WITHIN 14d STEPS signup",
    "FUNNEL x ASOF 2027-01-16T00:00:00Z FROM 2027-01-02T00:00:00Z WITHIN 14d STEPS signup",
  )
  expect client.send(request).starts_with("ERR bad ")
  expect client.send("LIST") == before
}

test "PENDING and LOST are told first of a name that's taken or a funnel that's missing" {
  var client = client_with_split()
  kind = each("PENDING", "LOST")
  expect client.send("SAVE gone {kind} a 1") == "ERR exists the name gone is in use"
  expect client.send("SAVE x {kind} gone 1") == "ERR missing there's no funnel named gone"
}

test "LATEST is shown in UTC, with three digits after the second or else six" {
  (loaded, shown) = each(
    ("2027-01-18T00:00:00Z", "2027-01-18T00:00:00.000Z"),
    ("2027-01-17T19:00:00.12-05:00", "2027-01-18T00:00:00.120Z"),
    ("2027-01-18T00:00:00.0000019Z", "2027-01-18T00:00:00.000001Z"),
    ("1969-12-31T23:59:59.9995Z", "1969-12-31T23:59:59.999500Z"),
    ("0000-01-01T00:00:00Z", "0000-01-01T00:00:00.000Z"),
    ("9999-12-31T23:59:59.999999Z", "9999-12-31T23:59:59.999999Z"),
  )
  var client = client_with(["ann {loaded} signup"])
  steps =
    "step=1 event=signup reached=1 dropped=0\nstep=2 event=pay reached=0 dropped=1 pending=1 lost=0"
  expect client.send("FUNNEL a ASOF LATEST WITHIN 1us STEPS signup pay")
    == "OK lines=2 accounts=1 unseen=pay asof={shown}\n{steps}"
  expect client.send("FUNNEL b ASOF {shown} WITHIN 1us STEPS signup pay")
    == "OK lines=2 accounts=1 unseen=pay\n{steps}"
}

const no_events = "ERR missing ASOF LATEST needs a snapshot that has events"

test "LATEST goes by the snapshot, and not by what's been loaded since" {
  var client = Client {}
  _ = client.send("SNAPSHOT")
  client.load(in_minutes(["ann 5 signup"]))
  expect client.send("FUNNEL a ASOF LATEST {paying}") == no_events

  _ = client.send("SNAPSHOT")
  before = client.send("FUNNEL a ASOF LATEST {paying}")
  expect before.starts_with(
    "OK lines=3 accounts=1 unseen=invite|cancel|pay asof=1970-01-01T00:05:00.000Z\n"
  )
  client.load(in_minutes(["ann 100000 view", "bo 100001 view"]))
  expect client.send("FUNNEL b ASOF LATEST {paying}") == before
}

test "a funnel is only told that there's no LATEST if nothing else is wrong with it" {
  var client = Client {}
  expect client.send("FUNNEL a ASOF LATEST {paying}") == "ERR missing open a SNAPSHOT first"
  _ = client.send("SNAPSHOT")
  _ = client.send("FUNNEL f {paying}")
  _ = client.send("SAVE nobody SURVIVORS f 1")
  expect client.send("FUNNEL f ASOF LATEST {paying}") == "ERR exists the name f is in use"
  expect client.send("FUNNEL a AMONG g ASOF LATEST {paying}")
    == "ERR missing there's no group named g"
  expect client.send("FUNNEL a ASOF LATEST WITHIN 1d STEPS !a").starts_with("ERR bad ")
  expect client.send("FUNNEL a AMONG nobody ASOF LATEST {paying}") == no_events

  for i in 2..100 { _ = client.send("SAVE g{i} SURVIVORS f 1") }
  expect client.send("FUNNEL a ASOF LATEST {paying}")
    == "ERR full a session holds 100 names, so FORGET one"
}

test "a funnel over an empty group still gets the snapshot's LATEST" {
  var client = client_in_january()
  _ = client.send("FUNNEL f {paying}")
  expect client.send("SAVE nobody DROPOUTS f 1") == "OK accounts=0"
  expect client.send("FUNNEL a AMONG nobody ASOF LATEST {paying}")
    .starts_with("OK lines=3 accounts=0 asof=2027-01-18T00:00:00.000Z\n")
}

// Ann cancels before she pays, and Bo doesn't.
fn client_with_cancellation() -> Client {
  client_with([
    "ann 2027-01-01T00:00:00Z signup",
    "ann 2027-01-02T00:00:00Z cancel",
    "ann 2027-01-03T00:00:00Z pay",
    "bo 2027-01-01T00:00:00Z signup",
    "bo 2027-01-02T00:00:00Z pay",
  ])
}

const misspelled = "WITHIN 14d STEPS signup !cancle pay"

test "a misspelled name is pointed out, and the funnel still runs" {
  var client = client_with_cancellation()
  wrong = client.send("FUNNEL a {misspelled}").lines()
  expect wrong[0] == "OK lines=2 accounts=2 unseen=cancle"
  expect wrong[2].starts_with("step=2 event=pay reached=2 dropped=0 ")

  right = client.send("FUNNEL b WITHIN 14d STEPS signup !cancel pay").lines()
  expect right[0] == "OK lines=2 accounts=2"
  expect right[2].starts_with("step=2 event=pay reached=1 dropped=1 ")
}

test "unseen names come once each, in the order written, and before the date" {
  var client = client_with_cancellation()
  expect client.send("FUNNEL c ASOF LATEST WITHIN 14d STEPS signup|join !cancle pay|join")
    .starts_with("OK lines=2 accounts=2 unseen=join|cancle asof=2027-01-03T00:00:00.000Z\n")
}

test "a name isn't unseen just because the funnel's clauses leave out its events" {
  var client = client_with_cancellation()
  _ = client.send("FUNNEL f WITHIN 1d STEPS cancel")
  _ = client.send("SAVE loyal DROPOUTS f 1")
  (clause, accounts) = each(
    ("ASOF 2027-01-01T12:00:00Z", 2),
    ("FROM 2027-02-01T00:00:00Z", 2),
    ("UNTIL 2026-01-01T00:00:00Z", 2),
    ("AMONG loyal", 1),
  )
  expect client.send("FUNNEL d {clause} WITHIN 14d STEPS signup !cancel pay")
    .starts_with("OK lines=2 accounts={accounts}\n")
}

test "a name stays unseen until a snapshot has an event with it" {
  var client = client_with_cancellation()
  before = client.send("FUNNEL a {misspelled}")
  client.load(["cy 2027-01-01T00:00:00Z cancle"])
  expect client.send("FUNNEL again {misspelled}") == before

  _ = client.send("SNAPSHOT")
  expect client.send("FUNNEL newer {misspelled}").starts_with("OK lines=2 accounts=3\n")
}

test "a clause that's written after STEPS is refused, and saves nothing" {
  var client = client_with_cancellation()
  request = each(
    "FUNNEL x WITHIN 14d STEPS signup pay UNTIL 2026-01-01T00:00:00Z",
    "FUNNEL x WITHIN 14d STEPS signup pay ASOF LATEST",
    "FUNNEL x WITHIN 14d STEPS signup AMONG g pay",
    "FUNNEL x WITHIN 14d STEPS FROM",
  )
  expect client.send(request) == "ERR bad clauses go before STEPS"
  expect client.send("LIST") == "OK lines=0 room=100"
}

test "an event that's named like a clause is a step if it's written twice" {
  var client = client_with_cancellation()
  request = "WITHIN 1d STEPS FROM|FROM until"
  expect client.send("FUNNEL h {request}").starts_with("OK lines=2 accounts=2 unseen=FROM|until\n")

  client.load(in_minutes(["ann 0 FROM", "ann 1 until"]))
  _ = client.send("SNAPSHOT")
  expect client.send("FUNNEL i {request}").lines()[..2]
    == ["OK lines=2 accounts=2", "step=1 event=FROM|FROM reached=1 dropped=1"]
}

test "one event that's dated far ahead sets LATEST, and a running trial then counts as lost" {
  var client = client_with(["ann 2027-01-01T00:00:00Z signup", "bo 2072-01-01T00:00:00Z view"])
  latest = client.send("FUNNEL f ASOF LATEST WITHIN 14d STEPS signup view").lines()
  expect latest[0] == "OK lines=2 accounts=2 asof=2072-01-01T00:00:00.000Z"
  expect latest[2..] == ["step=2 event=view reached=0 dropped=1 pending=0 lost=1"]
  expect client.send("FUNNEL g ASOF 2027-01-02T00:00:00Z WITHIN 14d STEPS signup view")
    .ends_with(" pending=1 lost=0")
}

fn client_with_group_named_steps() -> Client {
  var client = client_with(["ann 2027-01-01T00:00:00Z signup", "bo 2027-01-01T00:00:00Z view"])
  _ = client.send("FUNNEL f WITHIN 1d STEPS signup")
  _ = client.send("SAVE STEPS SURVIVORS f 1")
  client
}

test "a group that's named STEPS doesn't begin a funnel's steps" {
  var client = client_with_group_named_steps()
  expect client.send("FUNNEL g AMONG STEPS WITHIN 1d STEPS signup")
    == "OK lines=1 accounts=1\nstep=1 event=signup reached=1 dropped=0"
}

test "a funnel is told first of a late clause, then of a bad limit, and then of a bad time" {
  var client = client_with_group_named_steps()
  expect client.send("FUNNEL x AMONG STEPS FROM soon WITHIN never STEPS signup UNTIL")
    == "ERR bad clauses go before STEPS"
  expect client.send("FUNNEL x AMONG STEPS FROM soon WITHIN never STEPS signup")
    == "ERR bad a time limit looks like 14d or 1h30m"
  expect client.send("FUNNEL x AMONG STEPS FROM soon WITHIN 1d STEPS signup")
    == "ERR bad a time looks like 2027-01-31T09:30:00Z"
}
