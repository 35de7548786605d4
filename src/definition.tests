import ./rejection { Rejection }

fn steps_of(text: Str) -> List<NamedStep> { parse_steps(text.words().list()) }

test "forbidden events belong to the gap that they're written in" {
  expect steps_of("signup !cancel !ban|spam invite|import pay") == [
    NamedStep { names: ["signup"], forbidden_next: ["cancel", "ban", "spam"] },
    NamedStep { names: ["invite", "import"] },
    NamedStep { names: ["pay"] },
  ]
}

type Word = signup | pay | cancel

// Each inner list is written as one word. Together these limits keep a funnel within 128 names.
type Choices = List<Word> where 1 <= it.size <= 3
type Gap = List<Choices> where it.size <= 3
type LaterSteps = List<(Gap, Choices)> where it.size <= 10

fn names_of(choices: [Word]) -> List<EventName> {
  choices.map(it => events.parse_event_name(it.name))
}

test "any funnel is parsed as it was written" (first: Choices, later: LaterSteps, seconds: u32) {
  var words: List<Text> = [names_of(first).join("|")]
  for (gap, step) in later {
    for forbidden in gap { words.push("!{names_of(forbidden).join("|")}") }
    words.push(names_of(step).join("|"))
  }

  expect parse_limit("{seconds}s") == 1s * seconds
  parsed = steps_of(words.join(" "))
  expect parsed.map(it => copy it.names) == [names_of(first)] + later.map(it => names_of(it.1))
  expect parsed.map(it => copy it.forbidden_next) == later.map(it => it.0.flat_map(names_of)) + [[]]
}

test "malformed steps are rejected" {
  steps = each("", "!x a", "a !x", "a ! b", "a !!x b", "a| b", "a|!x b")
  expect steps_of(steps) fails Rejection { code: :bad, .. }
}

test "a time limit has a unit, and can be zero but not negative" {
  expect parse_limit("14d") == 14 * 24h and parse_limit("0s") == 0s
  word = each("14", "-1s", "soon", "9999999999999999999d")
  expect parse_limit(word) fails Rejection { code: :bad, .. }
}

test "a funnel can have 32 steps and 128 names, and no more" {
  expect steps_of("a|b|c|d ".repeat(32)).size == 32
  expect steps_of("a ".repeat(33)) fails Rejection { code: :bad, .. }
  expect steps_of("a|b|c|d !x " + "a|b|c|d ".repeat(31)) fails Rejection {
    message: "a funnel can name at most 128 events",
    ..,
  }
}
