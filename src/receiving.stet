// Collects a batch from the lines that follow LOAD.
import serving
import server/listener
import ./events { Batch }
import ./lines { read_line }
import ./loading { no_room }
import ./protocol
import ./rejection { bad, Rejection }

// A batch is only read while less of the server's memory than this is in use. The store stops
// adding events at 75%, so a full server can still read a batch and confirm that it's a repeat.
const max_memory_percent = 80

// A batch is held in parts of this many events, since one list of them all would be too large for a
// session (see talk.stet).
const part_size = 50

pub type Parts = List<Frozen<Batch>>

pub fn joined(parts: Parts) -> Batch { parts.flat_map(it => copy it.value) }

// Reads all of the batch's lines even if it's refused, so that none is taken for a command.
pub fn read_batch(edit connection: listener.Connection, count: Size) -> Parts {
  var parts = Parts(), latest = Batch(), first_problem: Rejection? = none
  for number in 1..=count {
    line = read_line(edit connection)
    if first_problem is not none { continue }
    event = protocol.parse_event(line) catch why {
      first_problem = bad("event {number}: {why.message}")
      continue
    }

    if serving.lasts_past(max_memory_percent, 0) {
      first_problem = no_room
      parts.clear()
      latest.clear()
      continue
    }

    latest.push(Frozen.of(event))
    if latest.size == part_size or number == count {
      parts.push(Frozen.of(replace(edit latest, [])))
    }
  }

  if first_problem is some(why) { fail why }
  parts
}
