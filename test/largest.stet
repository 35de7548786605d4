// The largest request of each kind, on half a million events, with several clients at once.
import tasks
import ./support/client { check_equal, connect, with_server }

const batch_size = 2_500
const batch_count = 10
const account_count = batch_size * batch_count

fn account_name(number: Int) -> Text { "{number}".pad_start(256, 'u') }

// Each name is as long as it can be if a funnel's line is to hold 128 of them.
fn event_name(number: Int) -> Text { "{number}".pad_start(62, 'e') }

// Account n takes its first n % 40 steps, a minute apart, after one event that's no step at all.
fn load_step(step: Int) {
  var loader = connect()
  for batch in 0..batch_count {
    var events = List<Text>()
    for account in batch * batch_size..(batch + 1) * batch_size {
      if account % 40 < step { continue }
      name = if step == 0 { "x".repeat(256) } else { event_name(4 * step + account % 4) }
      events.push("{account_name(account)} 2027-01-01T00:{step.zero_pad(2)}:00Z {name}")
    }

    loader.load("b{step}-{batch}", events)
  }
}

fn analyze() {
  var analyst = connect()
  check_equal(analyst.send("SNAPSHOT")[0], "OK events=512500 accounts={account_count}")

  steps = List.filled_by(32, i => List.filled_by(4, j => event_name(4 * (i + 1) + j)).join("|"))
  report = analyst.send("FUNNEL f WITHIN 31m STEPS {steps.join(" ")}")
  check_equal(report[0], "OK lines=32 accounts={account_count}")
  times = "from_previous=1m0s/1m0s/1m0s/1m0s from_start=31m0s/31m0s/31m0s/31m0s"
  check_equal(report[32], "step=32 event={steps[31]} reached=5000 dropped=625 {times}")

  check_equal(analyst.send("SAVE began SURVIVORS f 1")[0], "OK accounts=24375")
  check_equal(analyst.send("SAVE ended SURVIVORS f 32")[0], "OK accounts=5000")
  check_equal(analyst.send("SAVE both INTERSECT began ended")[0], "OK accounts=5000")
  again = analyst.send("FUNNEL g AMONG both WITHIN 30m STEPS {steps.join(" ")}")
  check_equal(again[32], "step=32 event={steps[31]} reached=0 dropped=5000")

  // This date is 30 minutes after the first step, and a minute before the last.
  dates = "FROM 2027-01-01T00:01:00Z UNTIL 2027-01-01T00:02:00Z ASOF 2027-01-01T00:31:00Z"
  for (limit, pending, lost) in [(31, 5_625, 0), (30, 0, 5_625)] {
    dated = analyst.send("FUNNEL d{limit} {dates} WITHIN {limit}m STEPS {steps.join(" ")}")
    split = "pending={pending} lost={lost}"
    check_equal(dated[32], "step=32 event={steps[31]} reached=0 dropped=5625 {split}")
    check_equal(analyst.send("SAVE p{limit} PENDING d{limit} 32")[0], "OK accounts={pending}")
    check_equal(analyst.send("SAVE l{limit} LOST d{limit} 32")[0], "OK accounts={lost}")
  }

  // The newest events come seven minutes after the last step.
  latest = analyst.send("FUNNEL latest ASOF LATEST WITHIN 39m STEPS {steps.join(" ")}")
  check_equal(latest[0], "OK lines=32 accounts={account_count} asof=2027-01-01T00:39:00.000Z")
  check_equal(
    latest[32],
    "step=32 event={steps[31]} reached=5000 dropped=625 pending=625 lost=0 {times}",
  )

  misspelled = steps.join(" ").replace("e", "x")
  check_equal(
    analyst.send("FUNNEL misspelled WITHIN 31m STEPS {misspelled}")[0],
    "OK lines=32 accounts={account_count} unseen={misspelled.replace(" ", "|")}",
  )

  first = analyst.send("PAGE both 0 2500")
  second = analyst.send("PAGE both 2500 2500")
  check_equal(first[0], "OK lines=2500 accounts=5000 next=2500")
  check_equal(second[0], "OK lines=2500 accounts=5000 next=end")
  expected = List.filled_by(account_count, n => n).filter(n => n % 40 >= 32).map(account_name)
  if first[1..] + second[1..] != expected { panic("the pages have the wrong accounts") }
}

fn main() {
  with_server("2000000000", () => {
    load_step(0)
    _ = tasks.map_index(39, i => load_step(i + 1))
    _ = tasks.map_index(20, _ => analyze())
  })

  // A restart finds it all again.
  with_server("2000000000", analyze)
}
