// What a session sees of the events that are loaded after its snapshot.
import tasks
import server/scenarios
import ../main { send, signup, with_server }
import ./client { client_with_trials, in_minutes, trial }

with scenarios

test "a snapshot's answers stay the same until another is opened" {
  var client = client_with_trials()
  before = client.send("FUNNEL trial {trial}")
  client.load(in_minutes(["ann 15 cancel", "fay 0 signup"]))
  expect client.send("FUNNEL again {trial}") == before

  expect client.send("SNAPSHOT") == "OK events=15 accounts=6"
  expect client.send("FUNNEL newer {trial}").ends_with("event=pay reached=0 dropped=3")
}

test "a funnel's result and its groups stay as they were under a newer snapshot" {
  var client = client_with_trials()
  _ = client.send("FUNNEL trial {trial}")
  _ = client.send("SAVE early DROPOUTS trial 3")
  client.load(in_minutes(["cy 60 pay"]))
  _ = client.send("SNAPSHOT")
  _ = client.send("SAVE late DROPOUTS trial 3")
  expect client.send("PAGE {each("early", "late")} 0 9") == "OK lines=2 accounts=2 next=end\nbo\ncy"
}

// ## On the whole server

test "each session keeps its own snapshot" {
  with_server(() => {
    funnel = "WITHIN 1h STEPS signup !cancel pay"
    _ = send("loader", "LOAD a 2\n{signup}\nann 2027-01-01T09:30:00Z pay")
    _ = send("early", "SNAPSHOT")
    before = send("early", "FUNNEL before {funnel}")
    expect before.contains("event=pay reached=1 dropped=0")

    _ = send("loader", "LOAD b 1\nann 2027-01-01T09:15:00Z cancel")
    expect send("late", "SNAPSHOT\nFUNNEL f {funnel}").ends_with("event=pay reached=0 dropped=1")
    expect send("early", "FUNNEL after {funnel}") == before
  })
}

test "while batches arrive, a snapshot has only whole ones, and its answers don't change" {
  with_server(() => simulate(only: [], () => {
    (_, opened) = tasks.all(
      () => tasks.map_index(
        2,
        i => send(
          "loader{i}",
          "LOAD b{i} 2\nu{i} 2027-01-01T09:00:00Z signup\nu{i} 2027-01-01T09:01:00Z pay",
        ),
      ),
      () => send("analyst", "SNAPSHOT\nFUNNEL during WITHIN 1h STEPS signup pay")
        .lines()
        .map(line => "{line}"),
    )

    seen = [0, 1, 2].first_where(n => opened[0] == "OK events={2 * n} accounts={n}")
      else panic("part of a batch was seen")
    expect opened[3].starts_with("step=2 event=pay reached={seen} dropped=0")
    expect send("analyst", "FUNNEL after WITHIN 1h STEPS signup pay") == opened[1..].join("\n")
    expect send("analyst", "SNAPSHOT") == "OK events=4 accounts=2"
  }))
}
