// A funnel as a client writes it, with its events by name.
import time
import ./events { EventName }
import ./funnel { Funnel, Kind, Period, Step }
import ./rejection { bad }

// These bound the work that a funnel takes for each event.
const max_steps = 32
const max_names = 128

pub data NamedStep { names: List<EventName>, forbidden_next: List<EventName> = [] }

// What follows ASOF. `latest` stands for the time of the snapshot's newest event.
pub type AsOf = written(Moment) | latest

pub data Definition {
  steps: List<NamedStep>,
  limit: Duration,
  period: Period = Period {},
  as_of: AsOf? = none,
}

pub fn parse_limit(word: Str) -> Duration {
  limit = time.parse_duration(word) else fail bad("a time limit looks like 14d or 1h30m")
  if limit < 0s { fail bad("a time limit can't be negative") }
  limit
}

// Parses words such as "signup !cancel invite|import pay".
pub fn parse_steps(words: [Str]) -> List<NamedStep> {
  misplaced = bad("a forbidden event has to be between two steps")
  var steps = List<NamedStep>()
  for word in words {
    if word.strip_prefix("!") is some(forbidden) {
      if steps.is_empty() { fail misplaced }
      steps[steps.size - 1].forbidden_next.append(parse_names(forbidden))
    } else {
      steps.push(NamedStep { names: parse_names(word) })
    }
  }

  if not 1 <= steps.size <= max_steps { fail bad("a funnel has 1 to {max_steps} steps") }
  if not steps[steps.size - 1].forbidden_next.is_empty() { fail misplaced }
  if steps.sum(step => step.names.size + step.forbidden_next.size) > max_names {
    fail bad("a funnel can name at most {max_names} events")
  }

  steps
}

fn parse_names(word: Str) -> List<EventName> {
  word.split('|').map(name => events.parse_event_name(name))
}

pub spec fn Definition.mentions(self, name: EventName) -> Bool {
  @steps.any(step => step.names.has(name) or step.forbidden_next.has(name))
}

// The names of the events that it takes or forbids, each once, in the order first written.
pub fn Definition.names(self) -> List<EventName> {
  claim every name: EventName { result.has(name) == @mentions(name) }
  claim every name in result { result.count(it => it == name) == 1 }

  written = @steps.flat_map(step => step.names + step.forbidden_next)
  var names = List<EventName>()
  for at, name in written {
    invariant every other: EventName { names.has(other) == written[..at].has(other) }

    names.push_unique(name)
  }

  names
}

// `date` is the time that its ASOF stands for. `kind_of` returns none for a name that no event
// has, which therefore can't match or forbid any.
pub fn Definition.resolve(self, date: Moment?, kind_of: pure fn(Str) -> Kind?) -> Funnel {
  // The times and the steps are the same, and each step takes and forbids just what it names.
  claim result.limit == @limit and result.period == @period and result.date == date
  claim result.steps.size == @steps.size
  claim every i, step in @steps {
    every kind: Kind {
      result.steps[i].kinds.has(kind) == step.names.any(name => kind_of(name) == kind)
        and result.steps[i].forbidden_next.has(kind)
          == step.forbidden_next.any(name => kind_of(name) == kind)
    }
  }

  steps = @steps.map(step => Step {
    kinds: step.names.filter_map(name => kind_of(name)),
    forbidden_next: step.forbidden_next.filter_map(name => kind_of(name)),
  })

  Funnel { steps, limit: @limit, period: @period, date }
}
