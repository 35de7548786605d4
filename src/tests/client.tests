// A session and its events, with no server around them, and the data that several subjects share.
import ../batch { batch_of }
import ../protocol
import ../session { Session }
import ../state { State }

pub type Client { state: State = State(), session: Session = Session() }

pub fn Client.new() -> Client { Client {} }

// Loads one batch, whose lines are written as in LOAD.
pub fn Client.load(edit self, lines: [Text]) {
  batch = batch_of(lines.map(line => protocol.parse_event(line)))
  expect @state.load("batch-{@state.snapshot().event_count}", batch)
}

pub fn Client.send(edit self, line: Str) -> Text {
  {
    :command(command) = protocol.parse_request(line) else panic("it isn't for the session")
    @session.run(Frozen.of(copy @state), command).value
  } catch why {
    why.reply()
  }
}

// Turns lines such as "ann 5 signup", where the number is of minutes, into lines for LOAD.
pub fn in_minutes(lines: [Str]) -> List<Text> {
  lines.map(line => {
    [account, minutes, name] = line.words().list() else panic("an event has three words")
    time = Moment.epoch() + 1m * (minutes.to_int() else panic("the minutes are a number"))
    "{account} {time} {name}"
  })
}

// It has loaded these lines, and opened a snapshot.
pub fn client_with(lines: [Text]) -> Client {
  var client = Client {}
  client.load(lines)
  _ = client.send("SNAPSHOT")
  client
}

pub const trial = "WITHIN 1h STEPS signup invite|import !cancel pay"

// Ann pays, Bo cancels first, Cy pays too late, Di only signs up, and Ed never does.
pub fn client_with_trials() -> Client {
  var client = Client {}
  client.load(in_minutes(["ann 0 signup", "bo 0 signup", "cy 0 signup", "di 0 signup", "ed 0 pay"]))
  client.load(in_minutes(["ann 30 pay", "bo 25 cancel", "bo 30 pay", "cy 61 pay", "di 5 signup"]))
  client.load(in_minutes(["ann 10 invite", "bo 20 import", "cy 60 invite"]))
  _ = client.send("SNAPSHOT")
  client
}

pub const paying = "WITHIN 14d STEPS signup invite !cancel pay"

// Some of these trials have ended by January 16, some are running, and one hasn't begun.
pub fn client_in_january() -> Client {
  client_with([
    "ann 2027-01-01T00:00:00Z signup",
    "ann 2027-01-02T00:00:00Z invite",
    "ann 2027-01-05T00:00:00Z pay",
    "bo 2027-01-02T00:00:00Z signup",
    "bo 2027-01-03T00:00:00Z invite",
    "cy 2027-01-10T00:00:00Z signup",
    "cy 2027-01-11T00:00:00Z invite",
    "cy 2027-01-18T00:00:00Z pay",
    "di 2027-01-10T00:00:00Z signup",
    "di 2027-01-11T00:00:00Z invite",
    "di 2027-01-12T00:00:00Z cancel",
    "ed 2027-01-01T00:00:00Z signup",
    "ed 2027-01-04T00:00:00Z invite",
    "ed 2027-01-14T00:00:00Z signup",
    "fay 2027-01-16T00:00:00Z signup",
    "gus 2027-01-17T00:00:00Z signup",
  ])
}

// Ann cancels before she pays, and Bo doesn't.
pub fn client_with_cancellation() -> Client {
  client_with([
    "ann 2027-01-01T00:00:00Z signup",
    "ann 2027-01-02T00:00:00Z cancel",
    "ann 2027-01-03T00:00:00Z pay",
    "bo 2027-01-01T00:00:00Z signup",
    "bo 2027-01-02T00:00:00Z pay",
  ])
}
