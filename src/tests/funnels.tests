// A funnel's steps and times, and how its request is written.
import ./client {
  Client, client_with, client_with_cancellation, client_with_trials, in_minutes, trial,
}

test "a funnel reports each step" {
  var client = client_with_trials()
  expect client.send("FUNNEL trial {trial}") == """
    OK lines=3 accounts=5
    step=1 event=signup reached=4 dropped=1
    step=2 event=invite|import reached=3 dropped=1 from_previous=10m0s/20m0s/1h0m0s/1h0m0s from_start=10m0s/20m0s/1h0m0s/1h0m0s
    step=3 event=pay reached=1 dropped=2 from_previous=20m0s/20m0s/20m0s/20m0s from_start=30m0s/30m0s/30m0s/30m0s
    """
}

test "times are exact, from a microsecond to the whole calendar" {
  var client = client_with([
    "ann 0000-01-01T00:00:00Z a",
    "ann 9999-12-31T23:59:59.999999Z b",
    "bo 2027-01-01T00:00:00Z a",
    "bo 2027-01-01T00:00:00.000001Z b",
  ])
  longest = "87658199h59m59.999999s"
  expect client.send("FUNNEL f WITHIN 20000y STEPS a b")
    .ends_with("from_start=1µs/1µs/{longest}/{longest}")
}

test "an event that nobody has had satisfies no step, and forbids nothing" {
  var client = client_with_trials()
  reply = client.send("FUNNEL f WITHIN 1h STEPS signup !refund pay upgrade")
  expect reply.contains("event=pay reached=2 dropped=2")
  expect reply.ends_with("event=upgrade reached=0 dropped=2")
}

test "names that differ only in case or in how an accent is written are different names" {
  var client = Client()
  client.load(in_minutes(["zo\u{eb} 0 pay", "zoe\u{308} 0 pay", "Zo\u{eb} 0 Pay"]))
  expect client.send("SNAPSHOT") == "OK events=3 accounts=3"
  expect client.send("FUNNEL f WITHIN 1h STEPS pay").ends_with("reached=2 dropped=1")
  expect client.send("FUNNEL F WITHIN 1h STEPS Pay").ends_with("reached=1 dropped=2")
}

test "a funnel needs a snapshot, which may be empty, and a name that's free" {
  var client = Client()
  expect client.send("FUNNEL trial {trial}") == "ERR missing open a SNAPSHOT first"
  _ = client.send("SNAPSHOT")
  expect client.send("FUNNEL trial {trial}")
    .starts_with("OK lines=3 accounts=0 unseen=signup|invite|import|cancel|pay\n")
  expect client.send("FUNNEL trial {trial}") == "ERR exists the name trial is in use"
}

test "a clause that's written after STEPS is refused, and saves nothing" {
  var client = client_with_cancellation()
  request = each(
    "FUNNEL x WITHIN 14d STEPS signup pay UNTIL 2026-01-01T00:00:00Z",
    "FUNNEL x WITHIN 14d STEPS signup pay ASOF LATEST",
    "FUNNEL x WITHIN 14d STEPS signup AMONG g pay",
    "FUNNEL x WITHIN 14d STEPS FROM",
  )
  expect client.send(request) == "ERR bad clauses go before STEPS"
  expect client.send("LIST") == "OK lines=0 room=100"
}

test "an event that's named like a clause is a step if it's written twice" {
  var client = client_with_cancellation()
  request = "WITHIN 1d STEPS FROM|FROM until"
  expect client.send("FUNNEL h {request}").starts_with("OK lines=2 accounts=2 unseen=FROM|until\n")

  client.load(in_minutes(["ann 0 FROM", "ann 1 until"]))
  _ = client.send("SNAPSHOT")
  expect client.send("FUNNEL i {request}").lines()[..2]
    == ["OK lines=2 accounts=2", "step=1 event=FROM|FROM reached=1 dropped=1"]
}

fn client_with_group_named_steps() -> Client {
  var client = client_with(["ann 2027-01-01T00:00:00Z signup", "bo 2027-01-01T00:00:00Z view"])
  _ = client.send("FUNNEL f WITHIN 1d STEPS signup")
  _ = client.send("SAVE STEPS SURVIVORS f 1")
  client
}

test "a group that's named STEPS doesn't begin a funnel's steps" {
  var client = client_with_group_named_steps()
  expect client.send("FUNNEL g AMONG STEPS WITHIN 1d STEPS signup")
    == "OK lines=1 accounts=1\nstep=1 event=signup reached=1 dropped=0"
}

test "a funnel is told first of a late clause, then of a bad limit, and then of a bad time" {
  var client = client_with_group_named_steps()
  expect client.send("FUNNEL x AMONG STEPS FROM soon WITHIN never STEPS signup UNTIL")
    == "ERR bad clauses go before STEPS"
  expect client.send("FUNNEL x AMONG STEPS FROM soon WITHIN never STEPS signup")
    == "ERR bad a time limit looks like 14d or 1h30m"
  expect client.send("FUNNEL x AMONG STEPS FROM soon WITHIN 1d STEPS signup")
    == "ERR bad a time looks like 2027-01-31T09:30:00Z"
}
