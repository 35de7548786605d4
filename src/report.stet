// Writes the replies that have several lines.
import ./definition { Definition }
import ./outcome { Outcome }

// The first line says how many follow it.
fn listing(summary: Str, lines: [Text]) -> Text {
  var reply = "OK lines={lines.size} {summary}"
  for line in lines { reply.add("\n{line}") }
  reply
}

pub fn of_funnel(definition: Definition, outcome: Outcome) -> Text {
  var lines = List<Text>()
  for index, step in definition.steps {
    counts = outcome.counts(index + 1)
    label = "step={index + 1} event={step.names.join("|")}"
    lines.push("{label} reached={counts.reached} dropped={counts.dropped}")
  }

  listing("accounts={outcome.progress.size}", lines)
}
