test "LOAD names a batch, and says how many events follow" {
  expect parse_request("LOAD b 1") == :load("b", 1)
  expect parse_request(" LOAD b\t2500 ") == :load("b", 2_500)
  expect parse_request("LOAD {"b".repeat(257)} 1") == :bad_load
  expect parse_request(concat(["LOAD ", [0xff], " 1"])) == :bad_load
  expect parse_request("LOAD b {each("", "0", "-1", "2501", "1 2", "9".repeat(30))}") == :bad_load
}

test "a command with the wrong arguments is shown how it's written" {
  expect parse_request("SNAPSHOT now") fails Rejection { code: :bad, message: "expected SNAPSHOT" }
}

test "SAVE takes only its own words, in capitals" {
  expect parse_request("SAVE g {each("lost", "Survivors", "GONE")} f 2") fails Rejection {
    code: :bad,
    message: "expected SAVE NAME SURVIVORS|DROPOUTS|PENDING|LOST FUNNEL STEP, or SAVE NAME INTERSECT GROUP GROUP",
  }
}

const early = "2027-01-02T00:00:00Z"
const late = "2027-01-02T00:00:00.000001Z"

fn within_an_hour(steps: [Str]) -> Definition {
  Definition { steps: definition.parse_steps(steps), limit: 1h }
}

test "a funnel's clauses come once each and in order, and its period isn't empty" {
  clauses = each(
    "FROM",
    "FROM 2027-01-02",
    "UNTIL soon",
    "ASOF 2027-02-30T00:00:00Z",
    "ASOF {late} ASOF {late}",
    "ASOF LATEST ASOF {late}",
    "ASOF LATEST UNTIL {late}",
    "ASOF {late} UNTIL {late}",
    "FROM {early} FROM {early}",
    "UNTIL {late} UNTIL {late}",
    "UNTIL {late} FROM {early}",
    "FROM {early} AMONG g",
    "WITHIN 1h FROM {early}",
    "FROM {late} UNTIL {early}",
    "FROM {early} UNTIL 2027-01-02T00:00:00.0000009Z",
  )
  expect parse_request("FUNNEL f {clauses} WITHIN 1h STEPS a") fails Rejection { code: :bad, .. }
}

test "any clause is refused anywhere after STEPS, whether or not it's also before" {
  clauses: List<Text> = ["AMONG g", "FROM {early}", "UNTIL {late}", "ASOF LATEST", "WITHIN 1h"]
  expect parse_request("FUNNEL f {clauses.join(" ")} STEPS a !b c") is :command(_)

  misplaced = clauses[each(0..clauses.size)]
  before = each(clauses, clauses.filter(it => it != misplaced), [])
  var after: List<Text> = ["a", "!b", "c"]
  after.insert(each(0..=3), misplaced)
  expect parse_request("FUNNEL f {before.join(" ")} STEPS {after.join(" ")}") fails Rejection {
    code: :bad,
    message: "clauses go before STEPS",
  }
}

test "a late clause is pointed out even if WITHIN has no limit" {
  expect parse_request("FUNNEL f WITHIN STEPS a UNTIL {late}") fails Rejection {
    message: "clauses go before STEPS",
    ..,
  }
}

test "after STEPS, a word that's only like a clause is an event's name" {
  word = each("until", "!FROM", "FROM|FROM", "a|ASOF", "AMONGST", "LATEST", "STEPS", early)
  expect parse_request("FUNNEL f WITHIN 1h STEPS a {word} b")
    == :command(:funnel("f", none, within_an_hour(["a", word, "b"])))
}

test "a funnel that's cut short anywhere is rejected" {
  line = "FUNNEL f AMONG g FROM {early} UNTIL {late} ASOF {late} WITHIN 1h STEPS a"
  words = line.words().list()
  expect parse_request(line) is :command(_)
  expect parse_request(words[..each(1..words.size)].join(" ")) fails Rejection { code: :bad, .. }
}

test "a funnel, a group or an event can have a keyword as its name" {
  expect parse_request("FUNNEL FROM AMONG UNTIL WITHIN 1h STEPS FROM|FROM {early}")
    == :command(:funnel("FROM", "UNTIL", within_an_hour(["FROM|FROM", early])))
}

test "LATEST is only a time after ASOF, and in capitals" {
  clause = each("FROM LATEST", "UNTIL LATEST", "ASOF latest", "ASOF Latest", "LATEST")
  expect parse_request("FUNNEL x {clause} WITHIN 14d STEPS signup invite pay") fails Rejection {
    code: :bad,
    ..,
  }

  expect parse_event("ann LATEST view") fails Rejection { code: :bad, .. }
}

test "LATEST can name a funnel, a group, an event or an account" {
  expected = Definition { ..within_an_hour(["ASOF|ASOF", "LATEST"]), as_of: :latest }
  expect parse_request("FUNNEL LATEST AMONG LATEST ASOF LATEST WITHIN 1h STEPS ASOF|ASOF LATEST")
    == :command(:funnel("LATEST", "LATEST", expected))
  expect parse_event("LATEST 1970-01-01T00:00:00Z LATEST")
    == Event { account: "LATEST", time: Moment.epoch(), name: "LATEST" }
}

test "anything else isn't a command" {
  expect parse_request(each("", "load 1", "HELLO")) fails Rejection { code: :unknown, .. }
  expect parse_request([0xff]) fails Rejection { code: :unknown, .. }
}

test "an event's time can be in any zone" {
  expected = Event { account: "ann", time: Moment.from_ms(1_500), name: "signup" }
  expect parse_event("ann 1970-01-01T00:00:01.5Z signup") == expected
  expect parse_event("ann 1970-01-01T02:00:01.5+02:00 signup") == expected
}

test "digits after the microsecond are dropped" {
  expect parse_event("ann 1970-01-01T00:00:00.000001999Z signup").time.micros() == 1
}

test "a leap second is read as the second after it" {
  expect parse_event("ann 2016-12-31T23:59:60.5Z a") == parse_event("ann 2017-01-01T00:00:00.5Z a")
}

test "a malformed event is rejected" {
  line = each(
    "",
    "ann 2027-01-01T00:00:00Z",
    "ann 2027-01-01T00:00:00Z signed up",
    "ann 2027-02-30T00:00:00Z signup",
    "ann 2027-01-01T00:00:00 signup",
    "ann 2027-01-01T00:00:00Z !signup",
    "a\u{7}n 2027-01-01T00:00:00Z signup",
  )
  expect parse_event(line) fails Rejection { code: :bad, .. }
}

test "one byte order mark at the very start of an event's line is ignored, and any other refused" {
  plain = each("ann 2027-01-01T00:00:00Z pay", " ann  2027-01-01T00:00:00Z pay ")
  at = each(0..=plain.size)
  leading = each("", "\u{feff}")
  line = "{leading}{plain[..at]}\u{feff}{plain[at..]}"
  if at == 0 and leading.is_empty() {
    expect parse_event(line) == parse_event(plain)
  } else {
    expect parse_event(line) fails Rejection { code: :bad, .. }
  }
}

test "a funnel can name an event with a byte order mark, since older data may have one" {
  expect parse_request("FUNNEL f WITHIN 1h STEPS pay\u{feff}") is :command(:funnel(_, _, parsed))
    and parsed.names() == ["pay\u{feff}"]
}

test "no line makes a parser panic" (line: List<u8>) {
  _ = parse_request(line) catch _ {}
  _ = parse_event(line) catch _ {}
}
