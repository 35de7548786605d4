// Writes the replies that have several lines.
import time
import ./definition { NamedStep }
import ./events { EventName }
import ./outcome { Outcome }
import ./timing { Spread, Timings }

// The first line says how many follow it.
pub fn listing(summary: Str, lines: [Text]) -> Text {
  var reply = "OK lines={lines.size} {summary}"
  for line in lines { reply.add("\n{line}") }
  reply
}

pub fn of_page(names: [Text], total: Size, next: Size?) -> Text {
  next_text: Text = if next is some(offset) { "{offset}" } else { "end" }
  listing("accounts={total} next={next_text}", names)
}

// `found_date` is the date that the server found for ASOF LATEST. One that was written isn't shown.
pub fn of_funnel(
  steps: [NamedStep],
  limit: Duration,
  unseen: [EventName],
  found_date: Moment?,
  outcome: Outcome,
  timings: Timings,
) -> Text {
  // So `times_fit_counts` holds of every report.
  proved require outcome.is_timed_by(timings, limit)

  var summary = funnel_summary(outcome.progress.size, unseen)
  if found_date is some(date) { summary.add(" asof={time.format(date)}") }
  listing(summary, step_lines(steps, outcome, timings))
}

pub fn funnel_summary(accounts: Size, unseen: [EventName]) -> Text {
  if unseen.is_empty() { return "accounts={accounts}" }
  "accounts={accounts} unseen={unseen.join("|")}"
}

pub fn step_lines(steps: [NamedStep], outcome: Outcome, timings: Timings) -> List<Text> {
  var lines = List<Text>()
  for index, step in steps {
    number = index + 1
    var line = "step={number} event={step.names.join("|")}"
    line.add(" reached={outcome.count(:survivors, number)}")
    line.add(" dropped={outcome.count(:dropouts, number)}")
    if outcome.is_split(number) {
      line.add(" pending={outcome.count(:pending, number)} lost={outcome.count(:lost, number)}")
    }

    if timings.spreads(number) is some(times) {
      line.add(" from_previous={spread_text(times.from_previous)}")
      line.add(" from_start={spread_text(times.from_start)}")
    }

    lines.push(line)
  }

  lines
}

fn spread_text(spread: Spread) -> Text {
  [spread.min, spread.median, spread.p90, spread.max].map(time.format_duration).join("/")
}
