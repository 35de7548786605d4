// Each letter is a kind of event. "a!x bc d" is a, then b or c with no x before it, and then d.
fn funnel_of(steps: Str, limit: Duration) -> Funnel {
  Funnel {
    steps: steps.words().map(word => {
      (kinds, forbidden) = word.cut('!')
      Step { kinds: kinds_of(kinds), forbidden_next: kinds_of(forbidden else "") }
    }),
    limit,
  }
}

fn kinds_of(letters: Str) -> List<Kind> { letters.bytes.map(letter => u32(letter)) }

// Each letter is an event, and each dot lets a second pass.
fn history_of(story: Str) -> History {
  var events = List<Occurrence>(), time = Moment.epoch()
  for letter in story.bytes {
    if letter == '.' { time += 1s } else { events.push(Occurrence { time, kind: letter }) }
  }

  History { events }
}

fn attempt(steps: Str, story: Str) -> Attempt {
  funnel_of(steps, 3s).standing(history_of(story)).furthest
}

test "steps have to come in order, and other events are ignored" {
  expect attempt("a b c", "") == []
  expect attempt("a b c", "b.c") == []
  expect attempt("a b c", "c.b.a") == [2]
  expect attempt("a b c", "axc.bx.c") == [0, 3, 5]
  expect attempt("a bc d", "a.c.d") == [0, 1, 2]
}

test "the limit runs from the first step, and its last instant counts" {
  expect attempt("a b c", "a..b.c") == [0, 1, 2]
  expect attempt("a b c", "a..b..c") == [0, 1]
}

test "one event never satisfies two steps" {
  expect attempt("a a a", "a") == [0]
  expect attempt("a a a", "aa") == [0, 1]
  expect attempt("ab bc", "b") == [0]
}

test "a forbidden event matters only in its own gap, and doesn't undo earlier steps" {
  expect attempt("a b!x c", "abxc") == [0, 1]
  expect attempt("a b!x c", "xaxbcx") == [1, 3, 4]
  expect attempt("a b!x c", "abxbc") == [0, 3, 4]
}

test "an event that satisfies a step isn't between the steps" {
  expect attempt("a!b b", "ab") == [0, 1]
  expect attempt("a!a b", "aab") == [1, 2]
}

test "a later attempt can succeed where the first failed, and a worse one doesn't hide a better" {
  expect attempt("a b c", "a.b.a.b..c") == [2, 3, 4]
  expect attempt("a b c", "a.b.a.c") == [0, 1, 3]
  expect attempt("a b c", "ab....a") == [0, 1]
}

test "of equally far attempts, the first to get there is taken, from its latest start" {
  expect attempt("a b c", "a.a.bb.c.abc") == [1, 2, 4]
}

// Only the events after one or two dots are in the period.
fn attempt_in_period(steps: Str, story: Str) -> Attempt {
  period = Period { from: Moment.from_seconds(1), until: Moment.from_seconds(3) }
  Funnel { ..funnel_of(steps, 3s), period }.standing(history_of(story)).furthest
}

test "an attempt begins at or after the period's start, and before its end" {
  expect attempt_in_period("a b", "a.b") == []
  expect attempt_in_period("a b", "ab.ab") == [2, 3]
  expect attempt_in_period("a b", "...ab") == []
}

test "an event after the period begins nothing, but can be a later step or be forbidden" {
  expect attempt_in_period("a b", "..a.a.b") == [0, 2]
  expect attempt_in_period("a b", "..a.a...b") == [0]
  expect attempt_in_period("a a", "..a.a") == [0, 1]
  expect attempt_in_period("a!a b", "..a.ab") == [0]
}

test "events at the funnel's date count, and later ones don't" {
  (second, expected) = each((-1, 0), (0, 1), (1, 3), (2, 4), (99, 4))
  funnel = Funnel { ..funnel_of("a b c d", 3s), date: Moment.from_seconds(second) }
  expect funnel.standing(history_of("a.bc.d")).furthest.size == expected
}

// The funnel's date is at the last dot.
fn is_pending(steps: Str, story: Str, period: Period = Period {}) -> Bool {
  date = Moment.from_seconds(story.count("."))
  Funnel { ..funnel_of(steps, 3s), period, date }.standing(history_of(story)).is_pending
}

test "an account is pending from when it begins until it finishes or its limit ends" {
  expect not is_pending("a b c", "b.")
  expect is_pending("a b c", ".a")
  expect is_pending("a b c", "ab..")
  expect not is_pending("a b c", "ab...")
  expect not is_pending("a b c", "abc.a")
  expect not funnel_of("a b c", 3s).standing(history_of("ab")).is_pending
}

test "an attempt that's behind the furthest keeps an account pending, if it's in the period" {
  expect is_pending("a b c", "ab..a..")
  expect not is_pending("a b c", "ab..a..", Period { until: Moment.from_seconds(2) })
}

test "after a forbidden event, an account is pending if it can repeat a step other than the first" {
  expect is_pending("a b!x c", "abx")
  expect is_pending("a!x b c", "abx")
  expect not is_pending("a!x b!x c", "abx")
  expect not is_pending("a!x b", "ax")
}

// Lists every attempt there is, by trying every way to choose events.
fn all_attempts(funnel: Funnel, events: [Occurrence]) -> List<Attempt> {
  var found = List<Attempt>()
  for choice in 0..(1 << events.size) {
    var chosen = Attempt()
    for at in 0..events.size {
      if (choice >> at) % 2 == 1 { chosen.push(at) }
    }

    if chosen.size <= funnel.steps.size and follows(funnel, events, chosen) { found.push(chosen) }
  }

  found
}

fn follows(funnel: Funnel, events: [Occurrence], chosen: Attempt) -> Bool {
  for step, at in chosen {
    if not funnel.steps[step].kinds.has(events[at].kind) { return false }
    if events[at].time > events[chosen[0]].time + funnel.limit { return false }
    if step == 0 { continue }
    between = events[chosen[step - 1] + 1..at]
    if between.any(event => funnel.steps[step - 1].forbidden_next.has(event.kind)) { return false }
  }

  true
}

test "for every short history, the attempt is the best of all that there are" {
  steps = each("a b c", "a a b", "a b a b", "a!c b!a c", "ab!b bc!c a", "a!a b!b ab!c c")
  funnel = funnel_of(steps, each(0s, 1s))
  for number in 0..4.pow(7) {
    story = List.filled_by(7, i => "abc.".bytes[(number >> (2 * i)) % 4]).utf8_lossy()
    history = history_of(story)
    best = all_attempts(funnel, history.events)
      .min_by(it => (-it.size, it.last() else 0, -(it.first() else 0), copy it))
    expect some(funnel.standing(history).furthest) == best
  }
}

// Whether the letters take an attempt that had begun further than any had come.
fn goes_further(funnel: Funnel, past: History, letters: Str, time: Moment) -> Bool {
  reached = all_attempts(funnel, past.events).map(it => it.size).max() else panic("one is empty")
  events = past.events + kinds_of(letters).map(kind => Occurrence { time, kind })
  all_attempts(funnel, events).any(it => it.size > reached and it[0] < past.events.size)
}

test "for every short history, an account is pending just if some later events take it further" {
  steps = each("a b c", "a a b", "a!c b!a c", "a!c b!c a", "ab!b bc!c a", "a!a b!b c")
  date = Moment.from_seconds(1)
  funnel = Funnel { ..funnel_of(steps, each(0s, 1s, 1s + 1us)), date }
  futures = "a b c aa ab ac ba bb bc ca cb cc".words().list()
  for number in 0..4.pow(5) {
    story = List.filled_by(5, i => "abc.".bytes[(number >> (2 * i)) % 4]).utf8_lossy()
    history = history_of(story)
    past = History { events: history.events.filter(it => it.time <= date) }
    expect funnel.standing(history).is_pending
      == futures.any(letters => goes_further(funnel, past, letters, date + 1us))
  }
}
