// An event as a client sends it, and the names that it's made of.
import ./rejection { bad }

const max_name_size = 256

// A name is one word, so it can be sent back in a reply as it is.
pub type Name = Text where is_name(it)

// A funnel's definition gives `!` and `|` a meaning, so it couldn't mention a name that used them.
pub type EventName = Text where is_name(it) and not it.starts_with("!") and not it.has('|')

// Many exports begin with this, which can't be seen. A Name may have it, since older data does.
pub const byte_order_mark = "\u{feff}"

pub data Event { account: Name, time: Moment, name: EventName }
  where not account.contains(byte_order_mark) and not name.contains(byte_order_mark)

// A checksum of a batch's events, which is saved under the batch's name.
pub type Fingerprint = [u8; 32]

pub fn parse_name(word: Str) -> Name {
  Name.of(word) else fail bad("a name is 1 to {max_name_size} bytes of printable text")
}

pub fn parse_event_name(word: Str) -> EventName {
  EventName.of(parse_name(word)) else fail bad("an event's name can't begin with ! or contain |")
}

fn is_name(text: Str) -> Bool {
  1 <= text.size <= max_name_size and text.chars.all(c => c != ' ' and not c.is_unsafe_to_print())
}

expect ["ann@example.com", "zoë", "!a|b", "x".repeat(256)].all(is_name)
expect not ["", "a b", "a\tb", "a\nb", "\u{1b}[2J", "x".repeat(257)].any(is_name)
expect EventName.of("paid!") is not none
expect EventName.of("!paid") is none and EventName.of("paid|left") is none
