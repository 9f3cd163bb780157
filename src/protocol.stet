// Parses a line into a request.
import time
import ./access { Role }
import ./events { Entry, EntryId, Token }
import ./rejection { Rejection }

pub type Request = enter(EntryId, Entry)

// Returns the role that a client asks for, and its key.
pub fn parse_sign_in(line: [u8]) -> (Role, Text)? {
  ["AUTH", role, key] = (try line.utf8()).words().list() else return none
  (try Role.from_name(role), key)
}

pub fn parse(line: [u8]) -> Request {
  text = line.utf8() else fail Rejection.unknown_command
  match text.words().list() {
    ["ENTER", token, id, at] =>
      :enter(parse_id(id), Entry { token: parse_token(token), at: parse_time(at) })
    ["ENTER", ..] => fail Rejection.bad_arguments
    else => fail Rejection.unknown_command
  }
}

fn parse_token(word: Str) -> Token { Token.of(word) else fail Rejection.bad_name }
fn parse_id(word: Str) -> EntryId { EntryId.of(word) else fail Rejection.bad_name }
fn parse_time(word: Str) -> Moment { time.parse(word) else fail Rejection.bad_time }
