// The events of one LOAD, in the order that they were sent.
import sha256
import ./events { Event, Fingerprint }

// A session holds a batch while it arrives, and has to stay small (see talk.stet). Even one list of
// 2,500 Frozen events would be too large, so they're kept in Frozen parts of this many.
const part_size = 50

type Part = List<Frozen<Event>>

pub type Batch {
  full_parts: List<Frozen<Part>> = [],
  last_part: Part = [],
  pub readonly events: ProofOnly<List<Event>> = proof_only([]),
}
  // The parts hold just the events that were added, in order.
  claim @events.size == @full_parts.size * part_size + @last_part.size
  claim @last_part.size < part_size and every full in @full_parts { full.size == part_size }
  claim every i, full in @full_parts {
    every j, event in full { event == @events[i * part_size + j] }
  }

  claim every j, event in @last_part { event == @events[@full_parts.size * part_size + j] }

pub fn Batch.new() -> Batch { Batch {} }

pub fn Batch.add(edit self, take event: Event) {
  claim @events == old @events + [event]

  @events = proof_only(@events + [event])
  @last_part.push(Frozen.of(event))
  if @last_part.size == part_size { @full_parts.push(Frozen.of(replace(edit @last_part, []))) }
}

pub fn Batch.size(self) -> Size {
  claim result == @events.size

  @full_parts.size * part_size + @last_part.size
}

pub fn Batch.event(self, at: Size) -> read Event {
  require at < @size()
  claim result == @events[at]

  if at / part_size < @full_parts.size {
    @full_parts[at / part_size][at % part_size].value
  } else {
    @last_part[at % part_size].value
  }
}

// Two batches have the same fingerprint if they have the same events in the same order.
pub fn Batch.fingerprint(self) -> Fingerprint {
  var hash = sha256.Sha256.new()
  for at in 0..@size() {
    event = @event(at)
    hash.add("{event.account} {event.time.micros()} {event.name}\n")
  }

  hash.digest()
}
