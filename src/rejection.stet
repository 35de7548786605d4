// Why a request was turned down. The client gets "ERR", the code's name and the message.

pub type Code =
  | unknown  // There's no such command.
  | bad      // An argument or an event is malformed or out of range.
  | missing  // There's no snapshot, or nothing that has the name.
  | exists   // The name is taken.
  | full     // There's no room on the server, or in the session.
  | unsure   // The disk failed, and the batch may or may not have been saved.
  | down     // The server couldn't do it just now, and nothing has changed.

pub data Rejection { code: Code, message: Text }

pub fn bad(message: Str) -> Rejection { Rejection { code: :bad, message } }

pub fn Rejection.reply(self) -> Text { "ERR {@code.name} {@message}" }
