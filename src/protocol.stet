// Parses the lines that clients send.
import time
import ./access { Role }
import ./events { Campaign, Contact, ContactKind, Entry, EntryId, Event, Invitation, Token }
import ./rejection { Rejection }

// Returns the role that a client asks for, and its key.
pub fn parse_sign_in(line: [u8]) -> (Role, Text)? {
  ["AUTH", role, key] = (try line.utf8()).words().list() else return none
  (try Role.from_name(role), key)
}

pub fn parse_event(line: [u8]) -> Event {
  text = line.utf8() else fail Rejection.unknown_command
  match text.words().list() {
    ["VIEW", token, campaign, at] => :contact(parse_contact(:view, token, campaign, at))
    ["CLICK", token, campaign, at] => :contact(parse_contact(:click, token, campaign, at))
    ["INVITE", inviter, guest, at] => :invitation(Invitation {
      inviter: parse_token(inviter),
      guest: parse_token(guest),
      at: parse_time(at),
    })
    ["ENTER", token, id, at] =>
      :entry(parse_id(id), Entry { token: parse_token(token), at: parse_time(at) })
    ["VIEW" | "CLICK" | "INVITE" | "ENTER", ..] => fail Rejection.bad_arguments
    else => fail Rejection.unknown_command
  }
}

fn parse_contact(kind: ContactKind, token: Str, campaign: Str, at: Str) -> Contact {
  Contact {
    token: parse_token(token),
    kind,
    campaign: parse_campaign(campaign),
    at: parse_time(at),
  }
}

fn parse_token(word: Str) -> Token { Token.of(word) else fail Rejection.bad_name }
fn parse_campaign(word: Str) -> Campaign { Campaign.of(word) else fail Rejection.bad_name }
fn parse_id(word: Str) -> EntryId { EntryId.of(word) else fail Rejection.bad_name }
fn parse_time(word: Str) -> Moment { time.parse(word) else fail Rejection.bad_time }
