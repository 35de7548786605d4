// What a session sees of the events that are loaded after its snapshot.
import ./client { client_with_trials, in_minutes, trial }

test "a snapshot's answers stay the same until another is opened" {
  var client = client_with_trials()
  before = client.send("FUNNEL trial {trial}")
  client.load(in_minutes(["ann 15 cancel", "fay 0 signup"]))
  expect client.send("FUNNEL again {trial}") == before

  expect client.send("SNAPSHOT") == "OK events=15 accounts=6"
  expect client.send("FUNNEL newer {trial}").ends_with("event=pay reached=0 dropped=3")
}

test "a funnel's result and its groups stay as they were under a newer snapshot" {
  var client = client_with_trials()
  _ = client.send("FUNNEL trial {trial}")
  _ = client.send("SAVE early DROPOUTS trial 3")
  client.load(in_minutes(["cy 60 pay"]))
  _ = client.send("SNAPSHOT")
  _ = client.send("SAVE late DROPOUTS trial 3")
  expect client.send("PAGE {each("early", "late")} 0 9") == "OK lines=2 accounts=2 next=end\nbo\ncy"
}
