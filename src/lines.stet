// Splits what a client sends into lines, and sends it replies.
import server/listener
import ./protocol { max_line_size }

// Returns the next line, without its LF or CR LF.
//
// The listener's own read_line waits with part of a line in its buffer, and when memory or
// connections are short, the listener ends sessions that are waiting like that. So this takes each
// piece out of the buffer before it waits for the next. That a session with an empty buffer is
// spared was found by trial, and the listener doesn't promise it. If that changes,
// test/paused.stet and test/slow_crowd_fills_memory.stet will fail.
pub fn read_line(edit connection: listener.Connection) -> List<u8> {
  var line = read_piece(edit connection)
  while line.last() != '\n' {
    if line.size > max_line_size + "\r".size { fail listener.EndReason.too_long }
    line.append(read_piece(edit connection))
  }

  line.truncate(line.size - if line.ends_with("\r\n") { 2 } else { 1 })
  if line.size > max_line_size { fail listener.EndReason.too_long }
  line
}

// Returns what has arrived, up to and including the next LF.
fn read_piece(edit connection: listener.Connection) -> List<u8> {
  // This reads 4 KB at a time, where fill_buffer's buffer would be too large for a session.
  if connection.buffered().is_empty() { _ = connection.peek(1) }
  connection.read_some(connection.buffered().find_or_end('\n') + 1)
}

pub fn send_reply(edit connection: listener.Connection, text: Str) {
  // Only a reply's end is copied to add the newline, and a short one still goes in one piece.
  end = text.last_bytes(max_line_size)
  if end.size < text.size { connection.send(text.bytes[..text.size - end.size]) }
  connection.send("{end}\n")
  connection.flush()  // The next request may already be here, and may take a long time.
}
