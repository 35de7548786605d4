// Collects a batch from the lines that follow LOAD.
import serving
import server/listener
import ./batch { Batch }
import ./events { Event }
import ./lines { read_line }
import ./loading { no_room }
import ./protocol
import ./rejection { bad, Rejection }

// A batch is only read while less of the server's memory than this is in use. The store stops
// adding events at 75%, so a full server can still read a batch and confirm that it's a repeat.
const max_memory_percent = 80

pub fn read_batch(edit connection: listener.Connection, count: Size) -> Batch {
  var batch = Batch()
  for number in 1..=count {
    event = accept_event(read_line(edit connection), number) catch Rejection(why) {
      batch = Batch()  // Its memory isn't held while the other lines arrive.

      // They still have to be read, so that none is taken for a command.
      for _ in number..count { _ = read_line(edit connection) }
      fail why
    }

    batch.add(event)
  }

  batch
}

fn accept_event(line: [u8], number: Size) -> Event {
  event = protocol.parse_event(line) catch why { fail bad("event {number}: {why.message}") }
  if serving.lasts_past(max_memory_percent, 0) { fail no_room }
  event
}
