// What senders report.

const name_chars = ascii_set_where(
  c => c is 'a'..='z' | 'A'..='Z' | '0'..='9' | '-' | '_' | '.' | ':' | '+' | '/' | '='
)

// Any UUID, and any hash in hex or base64, is a name. An e-mail address isn't.
fn is_name(text: Str) -> Bool {
  1 <= text.size <= 128 and text.bytes.all(c => name_chars.has(c))
}

// A token stands for one anonymous person.
pub type Token = distinct Text where is_name(Text(it))
pub type EntryId = distinct Text where is_name(Text(it))

// Somebody entered the game.
pub data Entry { token: Token, at: Moment }
