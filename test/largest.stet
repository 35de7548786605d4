// The largest request of each kind, on half a million events, with several clients at once.
import tasks
import ./support/client { check_equal, Client, connect, with_server }

const batch_size = 2_500
const batch_count = 10
const account_count = batch_size * batch_count

fn account_name(number: Int) -> Text { "{number}".pad_start(256, 'u') }

// Each name is as long as it can be if a funnel's line is to hold 128 of them.
fn event_name(number: Int) -> Text { "{number}".pad_start(62, 'e') }

// Account n takes its first n % 40 steps, a minute apart, after one event that's no step at all.
fn load_step(step: Int) {
  var loader = connect()
  for batch in 0..batch_count {
    var events = List<Text>()
    for account in batch * batch_size..(batch + 1) * batch_size {
      if account % 40 < step { continue }
      name = if step == 0 { "x".repeat(256) } else { event_name(4 * step + account % 4) }
      events.push("{account_name(account)} 2027-01-01T00:{step.zero_pad(2)}:00Z {name}")
    }

    loader.load("b{step}-{batch}", events)
  }
}

// The largest funnel has 32 steps, with four names in each.
const steps = List.filled_by(32, i => List.filled_by(4, j => event_name(4 * (i + 1) + j)).join("|"))

const all_steps = "STEPS {steps.join(" ")}"
const first_line = "OK lines=32 accounts={account_count}"
const last_step = "step=32 event={steps[31]}"
const last_times = "from_previous=1m0s/1m0s/1m0s/1m0s from_start=31m0s/31m0s/31m0s/31m0s"

// Saves the funnel f.
fn check_funnel(edit analyst: Client) {
  report = analyst.send("FUNNEL f WITHIN 31m {all_steps}")
  check_equal(report[0], first_line)
  check_equal(report[32], "{last_step} reached=5000 dropped=625 {last_times}")
}

// Makes the group `both` from f, and feeds it into another funnel.
fn check_groups(edit analyst: Client) {
  check_equal(analyst.send("SAVE began SURVIVORS f 1")[0], "OK accounts=24375")
  check_equal(analyst.send("SAVE ended SURVIVORS f 32")[0], "OK accounts=5000")
  check_equal(analyst.send("SAVE both INTERSECT began ended")[0], "OK accounts=5000")
  again = analyst.send("FUNNEL g AMONG both WITHIN 30m {all_steps}")
  check_equal(again[32], "{last_step} reached=0 dropped=5000")
}

// The date is 30 minutes after the first step, and a minute before the last.
fn check_pending_and_lost(edit analyst: Client) {
  dates = "FROM 2027-01-01T00:01:00Z UNTIL 2027-01-01T00:02:00Z ASOF 2027-01-01T00:31:00Z"
  for (limit, pending, lost) in [(31, 5_625, 0), (30, 0, 5_625)] {
    dated = analyst.send("FUNNEL d{limit} {dates} WITHIN {limit}m {all_steps}")
    check_equal(dated[32], "{last_step} reached=0 dropped=5625 pending={pending} lost={lost}")
    check_equal(analyst.send("SAVE p{limit} PENDING d{limit} 32")[0], "OK accounts={pending}")
    check_equal(analyst.send("SAVE l{limit} LOST d{limit} 32")[0], "OK accounts={lost}")
  }
}

// The newest events come seven minutes after the last step.
fn check_latest(edit analyst: Client) {
  latest = analyst.send("FUNNEL latest ASOF LATEST WITHIN 39m {all_steps}")
  check_equal(latest[0], "{first_line} asof=2027-01-01T00:39:00.000Z")
  check_equal(latest[32], "{last_step} reached=5000 dropped=625 pending=625 lost=0 {last_times}")
}

fn check_unseen_names(edit analyst: Client) {
  misspelled = steps.map(step => step.replace("e", "x"))
  report = analyst.send("FUNNEL misspelled WITHIN 31m STEPS {misspelled.join(" ")}")
  check_equal(report[0], "{first_line} unseen={misspelled.join("|")}")
}

fn check_pages(edit analyst: Client) {
  first = analyst.send("PAGE both 0 2500")
  second = analyst.send("PAGE both 2500 2500")
  check_equal(first[0], "OK lines=2500 accounts=5000 next=2500")
  check_equal(second[0], "OK lines=2500 accounts=5000 next=end")
  expected = List.filled_by(account_count, n => n).filter(n => n % 40 >= 32).map(account_name)
  if first[1..] + second[1..] != expected { panic("the pages have the wrong accounts") }
}

fn analyze() {
  var analyst = connect()
  check_equal(analyst.send("SNAPSHOT")[0], "OK events=512500 accounts={account_count}")
  check_funnel(edit analyst)
  check_groups(edit analyst)
  check_pending_and_lost(edit analyst)
  check_latest(edit analyst)
  check_unseen_names(edit analyst)
  check_pages(edit analyst)
}

fn main() {
  with_server("2000000000", () => {
    load_step(0)
    _ = tasks.map_index(39, i => load_step(i + 1))
    _ = tasks.map_index(20, _ => analyze())
  })

  // A restart finds it all again.
  with_server("2000000000", analyze)
}
