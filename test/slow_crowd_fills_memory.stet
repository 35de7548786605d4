// A crowd that fills the server's memory, and pauses in some of its requests, loses no session.
import ./support/crowd { run_crowd }

fn main() { run_crowd(40, is_slow: true) }
