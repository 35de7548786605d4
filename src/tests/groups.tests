// Saving, combining and paging through groups, and the names that a session holds.
import server/scenarios { close }
import ../main { send, with_server }
import ./client { client_with_trials, in_minutes, trial }

with scenarios

test "a step's survivors and dropouts can be saved and listed" {
  var client = client_with_trials()
  _ = client.send("FUNNEL trial {trial}")
  (selection, expected) = each(
    ("SURVIVORS trial 1", "ann bo cy di"),
    ("DROPOUTS trial 1", "ed"),
    ("SURVIVORS trial 2", "ann bo cy"),
    ("DROPOUTS trial 2", "di"),
    ("SURVIVORS trial 3", "ann"),
    ("DROPOUTS trial 3", "bo cy"),
  )
  expect client.send("SAVE g {selection}") == "OK accounts={expected.words().count()}"
  expect client.send("PAGE g 0 10").lines()[1..].join(" ") == expected
}

test "each page says where the next begins" {
  var client = client_with_trials()
  _ = client.send("FUNNEL trial {trial}")
  _ = client.send("SAVE g SURVIVORS trial 1")
  expect client.send("PAGE g 0 3") == "OK lines=3 accounts=4 next=3\nann\nbo\ncy"
  expect client.send("PAGE g 3 3") == "OK lines=1 accounts=4 next=end\ndi"
  expect client.send("PAGE g 2 2") == "OK lines=2 accounts=4 next=end\ncy\ndi"
  expect client.send("PAGE g {each(4, 1 << 56)} 2500") == "OK lines=0 accounts=4 next=end"
}

test "the groups of two funnels can be intersected" {
  var client = client_with_trials()
  _ = client.send("FUNNEL trial {trial}")
  _ = client.send("FUNNEL invites WITHIN 1h STEPS signup invite")
  _ = client.send("SAVE unpaid DROPOUTS trial 3")
  _ = client.send("SAVE inviters SURVIVORS invites 2")
  expect client.send("SAVE both INTERSECT unpaid inviters") == "OK accounts=1"
  expect client.send("PAGE both 0 9") == "OK lines=1 accounts=1 next=end\ncy"
}

test "a group fed into a funnel brings its whole history, from the snapshot that's open now" {
  var client = client_with_trials()
  _ = client.send("FUNNEL trial {trial}")
  _ = client.send("SAVE unpaid DROPOUTS trial 3")
  client.load(in_minutes(["cy 90 return", "ann 90 return"]))
  expect client.send("FUNNEL before AMONG unpaid WITHIN 1d STEPS signup return") == """
    OK lines=2 accounts=2 unseen=return
    step=1 event=signup reached=2 dropped=0
    step=2 event=return reached=0 dropped=2
    """

  _ = client.send("SNAPSHOT")
  _ = client.send("FUNNEL after AMONG unpaid WITHIN 1d STEPS signup return")
  _ = client.send("SAVE back SURVIVORS after 2")
  expect client.send("PAGE back 0 9") == "OK lines=1 accounts=1 next=end\ncy"
}

test "a command that names the wrong thing is told why" {
  var client = client_with_trials()
  _ = client.send("FUNNEL trial {trial}")
  _ = client.send("SAVE paid SURVIVORS trial 3")
  (request, expected) = each(
    ("SAVE paid DROPOUTS trial 1", "ERR exists the name paid is in use"),
    ("SAVE g DROPOUTS paid 1", "ERR missing there's no funnel named paid"),
    ("SAVE g DROPOUTS trial 0", "ERR bad a step is a number from 1"),
    ("SAVE g SURVIVORS trial 4", "ERR bad trial has 3 steps"),
    ("SAVE g INTERSECT paid trial", "ERR missing there's no group named trial"),
    ("FUNNEL f AMONG piad WITHIN 1h STEPS pay", "ERR missing there's no group named piad"),
    ("PAGE trial 0 1", "ERR missing there's no group named trial"),
    ("PAGE paid -1 1", "ERR bad an offset is a number from 0"),
    ("PAGE paid 0 0", "ERR bad a page has 1 to 2500 accounts"),
    ("PAGE paid 0 2501", "ERR bad a page has 1 to 2500 accounts"),
  )
  expect client.send(request) == expected
  expect client.send("PAGE paid 0 9") == "OK lines=1 accounts=1 next=end\nann"
}

test "a name can be forgotten and used again, and what was made from it stays" {
  var client = client_with_trials()
  _ = client.send("FUNNEL trial {trial}")
  _ = client.send("SAVE unpaid DROPOUTS trial 3")
  _ = client.send("SAVE paid SURVIVORS trial 3")
  expect client.send("FORGET trial") == "OK"
  expect client.send("FORGET trial") == "ERR missing nothing is named trial"

  _ = client.send("FUNNEL trial AMONG unpaid WITHIN 1h STEPS pay")
  expect client.send("LIST") == """
    OK lines=3 room=97
    name=unpaid kind=group accounts=2
    name=paid kind=group accounts=1
    name=trial kind=funnel accounts=2 steps=1
    """
}

test "a session holds 100 names" {
  var client = client_with_trials()
  _ = client.send("FUNNEL trial {trial}")
  for i in 1..100 {
    expect client.send("SAVE g{i} SURVIVORS trial 3") == "OK accounts=1"
  }

  one_more = each("SAVE last SURVIVORS trial 3", "FUNNEL last WITHIN 1h STEPS pay")
  expect client.send(one_more) == "ERR full a session holds 100 names, so FORGET one"
  expect client.send("FORGET g1") == "OK"
  expect client.send(one_more).starts_with("OK")
}

// ## On the whole server

test "a session's names are its own, and end with its connection" {
  with_server(() => {
    for client in ["first", "second"] {
      _ = send(client, "SNAPSHOT")
      expect send(client, "FUNNEL f WITHIN 1h STEPS signup").starts_with("OK")
    }

    expect send("first", "SAVE g SURVIVORS f 1") == "OK accounts=0"
    expect send("second", "PAGE g 0 1") == "ERR missing there's no group named g"
    close("first")
    expect send("first", "LIST") == "OK lines=0 room=100"
  })
}
