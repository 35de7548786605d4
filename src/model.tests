// Compares whole sessions with a slow model, which shares no code with the server.
import random
import time
import ./batch { batch_of }
import ./protocol
import ./rejection { Rejection }
import ./session { Session }
import ./state { State }

data ModelEvent { account: Text, second: Int, name: Text }

// Unlike in the server, a step holds the events that are forbidden before it.
data ModelStep { forbidden: List<Text>, names: List<Text> }

// The times are in seconds.
data ModelFunnel { steps: List<ModelStep>, limit: Int, from: Int?, until: Int?, as_of: Int? }

// Adds every attempt that begins with `taken`, which are positions in the history.
fn add_attempts(
  edit found: List<List<Int>>,
  history: [ModelEvent],
  funnel: ModelFunnel,
  taken: [Int],
) {
  found.push(taken)
  step = funnel.steps.get(taken.size) else return
  for at in (taken.last() else -1) + 1..history.size {
    if taken.first() is some(start) and history[at].second > history[start].second + funnel.limit {
      return
    }

    is_outside = (funnel.from is some(from) and history[at].second < from)
      or (funnel.until is some(until) and history[at].second >= until)
    if step.names.has(history[at].name) and not (taken.is_empty() and is_outside) {
      add_attempts(edit found, history, funnel, taken + [at])
    }

    if step.forbidden.has(history[at].name) { return }
  }
}

fn history_of(events: [ModelEvent], account: Str, funnel: ModelFunnel) -> List<ModelEvent> {
  events
    .filter(it => it.account == account and not (funnel.as_of is some(as_of) and it.second > as_of))
    .sorted_by(it => it.second)
}

// Returns the times of the steps that count for the account.
fn step_times(events: [ModelEvent], account: Str, funnel: ModelFunnel) -> List<Int> {
  history = history_of(events, account, funnel)
  var found = List<List<Int>>()
  add_attempts(edit found, history, funnel, [])
  best = found.min_by(it => (-it.size, it.last() else 0, -(it.first() else 0), copy it))
    else panic("the empty attempt is always there")
  best.map(at => history[at].second)
}

// Gives the account each run of the funnel's last steps, a second after the date, and sees whether
// an attempt that it had begun then gets to the step that it dropped out at.
fn is_pending(events: [ModelEvent], account: Str, funnel: ModelFunnel) -> Bool {
  as_of = funnel.as_of else return false
  past = history_of(events, account, funnel)
  reached = step_times(events, account, funnel).size
  for first in 0..funnel.steps.size {
    future =
      funnel.steps[first..].map(it => ModelEvent { account, second: as_of + 1, name: it.names[0] })
    var found = List<List<Int>>()
    add_attempts(edit found, past + future, funnel, [])
    if found.any(it => it.size > reached and it[0] < past.size) { return true }
  }

  false
}

fn figures(seconds: [Int]) -> Text {
  [0, 50, 90, 100]
    .map(percent => {
      enough =
        seconds.filter(limit => 100 * seconds.count(it => it <= limit) >= percent * seconds.size)
      time.format_duration(1s * (enough.min() else panic("the longest is always enough")))
    })
    .join("/")
}

data ModelResult { account: Text, times: List<Int>, is_pending: Bool }

fn accounts_of(results: [ModelResult]) -> List<Text> { results.map(it => copy it.account) }

// The names in the words after STEPS that none of the events has.
fn unseen_names(words: Str, events: [ModelEvent]) -> List<Text> {
  var unseen = List<Text>()
  for name in words.replace("!", " ").replace("|", " ").words() {
    if not events.any(it => it.name == name) and not unseen.has(name) { unseen.push(name) }
  }

  unseen
}

fn expected_report(
  funnel: ModelFunnel,
  is_latest: Bool,
  unseen: [Text],
  results: [ModelResult],
) -> Text {
  times = results.map(it => copy it.times)
  var report = "OK lines={funnel.steps.size} accounts={times.size}"
  if not unseen.is_empty() { report.add(" unseen={unseen.join("|")}") }
  if is_latest and funnel.as_of is some(second) {
    report.add(" asof=1970-01-01T00:00:{second.zero_pad(2)}.000Z")
  }

  for i, step in funnel.steps {
    reached = times.filter(it => it.size > i)
    report.add("\nstep={i + 1} event={step.names.join("|")} reached={reached.size}")
    report.add(" dropped={times.count(it => it.size >= i) - reached.size}")
    if i > 0 and funnel.as_of is not none {
      report.add(" pending={results.count(it => it.times.size == i and it.is_pending)}")
      report.add(" lost={results.count(it => it.times.size == i and not it.is_pending)}")
    }

    if i == 0 or reached.is_empty() { continue }
    report.add(" from_previous={figures(reached.map(it => it[i] - it[i - 1]))}")
    report.add(" from_start={figures(reached.map(it => it[i] - it[0]))}")
  }

  report
}

type Trial {
  rng: random.Rng,
  state: State = State(),
  server: Session = Session(),
  loaded: List<ModelEvent> = [],
  snapshot: List<ModelEvent> = [],
  groups: List<List<Text>> = [],  // The server knows groups[3] as g3.
}

fn Trial.send(edit self, line: Str) -> Text {
  :command(command) = protocol.parse_request(line) else panic("it isn't for the session")
  @server.run(Frozen.of(copy @state), command).value
}

fn Trial.event_name(edit self) -> Text { "e{@rng.below(4)}" }

fn Trial.load(edit self, max_size: Int = 40) {
  // The first batches have fewer names, so a funnel may name an event that's newer than its
  // snapshot.
  name_count = min(2 + @loaded.size / 15, 4)
  var batch = List<ModelEvent>()
  for _ in 0..=@rng.below(max_size) {
    batch.push(ModelEvent {
      account: "u{@rng.below(14)}",
      second: @rng.below(12),
      name: "e{@rng.below(name_count)}",
    })
  }

  lines = batch.map(it => "{it.account} {Moment.from_seconds(it.second)} {it.name}")
  expect @state.load("b{@loaded.size}", batch_of(lines.map(line => protocol.parse_event(line))))
  @loaded.append(batch)
}

fn Trial.everyone(self) -> List<Text> { Set.of(@snapshot.map(it => copy it.account)).keys() }

fn Trial.open_snapshot(edit self) {
  @snapshot = @loaded
  expect @send("SNAPSHOT") == "OK events={@snapshot.size} accounts={@everyone().size}"
}

// Saves a group, and reads it back in pages of a random size.
fn Trial.save(edit self, selection: Str, expected: [Text]) {
  name = "g{@groups.size}"
  expect @send("SAVE {name} {selection}") == "OK accounts={expected.size}"
  @groups.push(expected)

  var seen = List<Text>(), next: Text = "0"
  while next != "end" {
    reply = @send("PAGE {name} {next} {1 + @rng.below(5)}")
    for account in reply.lines()[1..] { seen.push(account) }
    next = reply.lines()[0].cut_last('=').1 else panic("a page says what's next")
  }

  expect seen == expected
}

// Half of the time, picks a second from `first` to a little after the last event's.
fn Trial.maybe_second(edit self, first: Int) -> Int? {
  if @rng.below(2) == 0 { first + @rng.below(max(14 - first, 1)) } else { none }
}

fn clause(keyword: Str, second: Int?) -> Text {
  if second is some(given) { " {keyword} {Moment.from_seconds(given)}" } else { "" }
}

fn Trial.run_funnel(edit self, is_latest: Bool = false) {
  var steps = List<ModelStep>(), words = ""
  for i in 0..=@rng.below(4) {
    var step = ModelStep { forbidden: [], names: [] }
    for _ in 0..=@rng.below(2) { step.names.push(@event_name()) }
    while i > 0 and step.forbidden.size < 3 and @rng.below(2) == 0 {
      words.add(if step.forbidden.is_empty() or @rng.below(2) == 0 { " !" } else { "|" })
      name = @event_name()
      words.add(name)
      step.forbidden.push(name)
    }

    words.add(" {step.names.join("|")}")
    steps.push(step)
  }

  limit = @rng.below(10)
  from = @maybe_second(-1)
  until = @maybe_second((from else -1) + 1)
  as_of = if is_latest { @snapshot.map(it => it.second).max() } else { @maybe_second(-1) }
  funnel = ModelFunnel { steps, limit, from, until, as_of }
  date: Text = if is_latest { " ASOF LATEST" } else { clause("ASOF", as_of) }
  dates = clause("FROM", from) + clause("UNTIL", until) + date

  chosen = @rng.below(2 * @groups.size + 1)
  among: Text = if chosen < @groups.size { "AMONG g{chosen}" } else { "" }
  accounts = @groups.get(chosen) else @everyone()
  results = accounts.map(account => ModelResult {
    account,
    times: step_times(@snapshot, account, funnel),
    is_pending: is_pending(@snapshot, account, funnel),
  })

  request = "FUNNEL f {among}{dates} WITHIN {limit}s STEPS{words}"
  if is_latest and @snapshot.is_empty() {
    expect @send(request) fails Rejection { code: :missing, .. }
    return
  }

  expect @send(request)
    == expected_report(funnel, is_latest, unseen_names(words, @snapshot), results)

  step = 1 + @rng.below(steps.size)
  dropouts = results.filter(it => it.times.size == step - 1)
  @save("SURVIVORS f {step}", accounts_of(results.filter(it => it.times.size >= step)))
  @save("DROPOUTS f {step}", accounts_of(dropouts))
  if step > 1 and as_of is not none {
    @save("PENDING f {step}", accounts_of(dropouts.filter(it => it.is_pending)))
    @save("LOST f {step}", accounts_of(dropouts.filter(it => not it.is_pending)))
  } else {
    expect @send("SAVE x PENDING f {step}") fails Rejection { code: :bad, .. }
    expect @send("SAVE x LOST f {step}") fails Rejection { code: :bad, .. }
  }

  expect @send("FORGET f") == "OK"
}

fn Trial.intersect(edit self) {
  first = @rng.below(@groups.size)
  second = @rng.below(@groups.size)
  both = @groups[first].filter(it => @groups[second].has(it))
  @save("INTERSECT g{first} g{second}", both)
}

test "a session's replies are the model's" {
  var trial = Trial { rng: random.new(each(0..100)) }
  trial.open_snapshot()
  trial.run_funnel()
  for _ in 0..40 {
    match trial.rng.below(6) {
      0 => trial.load()
      1 => trial.open_snapshot()
      2 => trial.intersect()
      else => trial.run_funnel()
    }
  }
}

// The batches are small, so that the newest event is often one account's alone, and often newer
// than the snapshot.
test "a session's replies to ASOF LATEST are the model's" {
  var trial = Trial { rng: random.new(each(0..100)) }
  trial.open_snapshot()
  trial.run_funnel(is_latest: true)
  for _ in 0..30 {
    match trial.rng.below(3) {
      0 => trial.load(max_size: 6)
      1 => trial.open_snapshot()
      else => trial.run_funnel(is_latest: true)
    }
  }
}
