import ./rejection { Rejection }

fn parse_steps(steps: Str) -> Definition { parse("14d", steps.words().list()) }

test "forbidden events belong to the gap that they're written in" {
  expect parse_steps("signup !cancel !ban|spam invite|import pay") == Definition {
    steps: [
      NamedStep { names: ["signup"], forbidden_next: ["cancel", "ban", "spam"] },
      NamedStep { names: ["invite", "import"] },
      NamedStep { names: ["pay"] },
    ],
    limit: 14 * 24h,
  }
}

test "malformed steps are rejected" {
  steps = each("", "!x a", "a !x", "a ! b", "a !!x b", "a| b", "a|!x b")
  expect parse_steps(steps) fails Rejection { code: :bad, .. }
}

test "a time limit has a unit, and can be zero but not negative" {
  expect parse("0s", ["a"]).limit == 0s
  expect parse(each("14", "-1s", "soon", "9999999999999999999d"), ["a"]) fails Rejection {
    code: :bad,
    ..,
  }
}

test "a funnel can have 32 steps and 128 names, and no more" {
  expect parse_steps("a|b|c|d ".repeat(32)).steps.size == 32
  expect parse_steps("a ".repeat(33)) fails Rejection { code: :bad, .. }
  expect parse_steps("a|b|c|d !x " + "a|b|c|d ".repeat(31)) fails Rejection {
    message: "a funnel can name at most 128 events",
    ..,
  }
}
