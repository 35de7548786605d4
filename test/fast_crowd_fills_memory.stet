// A crowd that fills the server's memory, with no pauses in its requests, loses no session.
import ./support/crowd { run_crowd }

fn main() { run_crowd(80, is_slow: false) }
