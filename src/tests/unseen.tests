// The names of a funnel's that no event has, which its reply lists after unseen=.
import tasks
import server/scenarios
import ../main { send, signup, with_server }
import ./client { client_with_cancellation }

with scenarios

const misspelled = "WITHIN 14d STEPS signup !cancle pay"

test "a misspelled name is pointed out, and the funnel still runs" {
  var client = client_with_cancellation()
  wrong = client.send("FUNNEL a {misspelled}").lines()
  expect wrong[0] == "OK lines=2 accounts=2 unseen=cancle"
  expect wrong[2].starts_with("step=2 event=pay reached=2 dropped=0 ")

  right = client.send("FUNNEL b WITHIN 14d STEPS signup !cancel pay").lines()
  expect right[0] == "OK lines=2 accounts=2"
  expect right[2].starts_with("step=2 event=pay reached=1 dropped=1 ")
}

test "unseen names come once each, in the order written, and before the date" {
  var client = client_with_cancellation()
  expect client.send("FUNNEL c ASOF LATEST WITHIN 14d STEPS signup|join !cancle pay|join")
    .starts_with("OK lines=2 accounts=2 unseen=join|cancle asof=2027-01-03T00:00:00.000Z\n")
}

test "a name isn't unseen just because the funnel's clauses leave out its events" {
  var client = client_with_cancellation()
  _ = client.send("FUNNEL f WITHIN 1d STEPS cancel")
  _ = client.send("SAVE loyal DROPOUTS f 1")
  (clause, accounts) = each(
    ("ASOF 2027-01-01T12:00:00Z", 2),
    ("FROM 2027-02-01T00:00:00Z", 2),
    ("UNTIL 2026-01-01T00:00:00Z", 2),
    ("AMONG loyal", 1),
  )
  expect client.send("FUNNEL d {clause} WITHIN 14d STEPS signup !cancel pay")
    .starts_with("OK lines=2 accounts={accounts}\n")
}

test "a name stays unseen until a snapshot has an event with it" {
  var client = client_with_cancellation()
  before = client.send("FUNNEL a {misspelled}")
  client.load(["cy 2027-01-01T00:00:00Z cancle"])
  expect client.send("FUNNEL again {misspelled}") == before

  _ = client.send("SNAPSHOT")
  expect client.send("FUNNEL newer {misspelled}").starts_with("OK lines=2 accounts=3\n")
}

// ## On the whole server

test "while others load events with a funnel's unseen names, they stay unseen in its snapshot" {
  funnel = "WITHIN 14d STEPS signup !e0 e1"
  with_server(() => simulate(only: [], () => {
    _ = send("analyst", "LOAD first 1\n{signup}")
    _ = send("analyst", "SNAPSHOT")
    (_, during) = tasks.all(
      () => tasks.map_index(2, i => send("loader{i}", "LOAD b{i} 1\ncy 2027-01-01T00:00:00Z e{i}")),
      () => send("analyst", "FUNNEL during {funnel}"),
    )

    expect during.starts_with("OK lines=2 accounts=1 unseen=e0|e1\n")
    expect send("analyst", "FUNNEL after {funnel}") == during
    expect send("analyst", "SNAPSHOT\nFUNNEL newer {funnel}").lines()[1] == "OK lines=2 accounts=2"
  }))
}
