import runtime
import tasks
import server/scenarios { write_bytes }

fn memory_left() -> Int {
  runtime.read(:memory_left) else panic("the session has a limit")
}

// Reads one batch from each client, and replies with how many bytes that added to its session.
fn measure_batches() -> u8 {
  _ = listener.serve(
    "127.0.0.1",
    scenarios.port,
    listener.Options { ..options, limits: tasks.Limits { memory: 100 << 20 } },
    _ => {},
    connection => {
      before = memory_left()
      batch = read_batch(edit connection, max_batch_size) catch Rejection(why) {
        panic("the batch was refused: {why.message}")
      }

      connection.send("{before - memory_left()}")
      expect batch.size() == max_batch_size
    },
    send_goodbye,
  )
  0
}

// The top of talk.stet says why.
test "reading the largest batch adds under 16 KB to its session" with scenarios {
  name = "x".repeat(each(1, 256))
  events = "{name} 2027-01-01T00:00:00Z {name}\n".repeat(max_batch_size)
  scenarios.run(measure_batches, () => {
    added = write_bytes("loader", events, 10s).bytes().to_int() else panic("there was no reply")
    expect added < 16 << 10
  })
}
