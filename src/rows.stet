// The rows that the server saves. A form shows the message that follows each `where`.

pub type UserName = Text
  where not it.is_blank() and it.char_count() <= 100, "Enter a name of up to 100 characters."

pub type Room = Text
  where not it.is_blank() and it.char_count() <= 20, "Enter a room of up to 20 characters."

// A resident's id is their account's, so an answer from that account is their own.
pub data Resident { room: Room, has_moved_out: Bool = false }
