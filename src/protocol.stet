// Parses the lines that clients send.
import time
import ./access { Role }
import ./credit { HalfLife, Rule, ViewWeight }
import ./events { Campaign, Contact, ContactKind, Entry, EntryId, Event, Invitation, Token }
import ./lookback { Window }
import ./queries { Options, Query, Question }
import ./rejection { Rejection }
import ./rounding { Decimals }

// Returns the role that a client asks for, and its key.
pub fn parse_sign_in(line: [u8]) -> (Role, Text)? {
  ["AUTH", role, key] = (try line.utf8()).words().list() else return none
  (try Role.from_name(role), key)
}

table role_for(command: Str) -> Role? {
  "VIEW" or "CLICK" or "INVITE" or "ENTER" => :sender
  "EXPLAIN" or "RANK" or "VIEWS" or "COMPARE" or "UNCLAIMED" or "BUSIEST" => :planner
  else                                     => none
}

// Fails unless the line begins with one of the role's commands.
fn words_from(role: Role, line: [u8]) -> List<Str> {
  text = line.utf8() else fail Rejection.unknown_command
  words = text.words().list()
  command = words.first() else fail Rejection.unknown_command
  needed = role_for(command) else fail Rejection.unknown_command
  if needed != role { fail Rejection.forbidden }
  words
}

// ## Senders

pub fn parse_event(line: [u8]) -> Event {
  match words_from(:sender, line) {
    ["VIEW", token, campaign, at] => :contact(parse_contact(:view, token, campaign, at))
    ["CLICK", token, campaign, at] => :contact(parse_contact(:click, token, campaign, at))
    ["INVITE", inviter, guest, at] => :invitation(Invitation {
      inviter: parse_token(inviter),
      guest: parse_token(guest),
      at: parse_time(at),
    })
    ["ENTER", token, id, at] =>
      :entry(parse_id(id), Entry { token: parse_token(token), at: parse_time(at) })
    else => fail Rejection.bad_arguments
  }
}

fn parse_contact(kind: ContactKind, token: Str, campaign: Str, at: Str) -> Contact {
  Contact {
    token: parse_token(token),
    kind,
    campaign: parse_campaign(campaign),
    at: parse_time(at),
  }
}

// ## Planners

const entry_options: List<Str> = [
  "window", "view-window", "prefer", "half-life", "view-weight", "decimals", "without",
]

const total_options: List<Str> = entry_options + ["from", "before"]
const list_options: List<Str> = ["window", "view-window", "from", "before", "after", "without"]

pub fn parse_query(line: [u8]) -> Query {
  words = words_from(:planner, line)
  (question, options) = match words {
    ["EXPLAIN", id, ..] =>
      (Question.explain(parse_id(id)), parse_options(words[2..], entry_options))
    ["COMPARE", ..] => (Question.compare, parse_options(words[1..], total_options))
    ["UNCLAIMED", ..] => (Question.unclaimed, parse_options(words[1..], list_options))
    ["BUSIEST", ..] => (Question.busiest, parse_options(words[1..], []))
    ["RANK", rule, ..] =>
      (Question.rank(parse_rule(rule)), parse_options(words[2..], total_options))
    ["VIEWS", rule, ..] =>
      (Question.views(parse_rule(rule)), parse_options(words[2..], total_options))
    else => fail Rejection.bad_arguments
  }

  Query { question, options }
}

fn parse_options(words: [Str], allowed: [Str]) -> Options {
  var options = Options {}, given = Set<Text>()
  for word in words {
    (name, some(value)) = word.cut('=') else fail Rejection.bad_option
    if not allowed.has(name) or not given.add(name) { fail Rejection.bad_option }
    match name {
      "window" => options.lookback.window = Window(parse_duration(value))
      "view-window" => options.lookback.view_window = Window(parse_duration(value))
      "prefer" => {
        if value != "clicks" { fail Rejection.bad_option }
        options.lookback.prefers_clicks = true
      }
      "half-life" => options.sharing.half_life =
        HalfLife.of(parse_duration(value)) else fail Rejection.bad_option
      "view-weight" => options.sharing.view_weight = parse_view_weight(value)
      "decimals" => options.sharing.decimals = parse_decimals(value)
      "from" => options.from = parse_time(value)
      "before" => options.before = parse_time(value)
      "after" => options.after = parse_id(value)
      "without" => options.without = parse_token_list(value)
      else => panic("an allowed option isn't handled")
    }
  }

  if (options.from, options.before) is (some(start), some(end)) and end < start {
    fail Rejection.bad_option
  }

  if options.lookback.view_window is some(view_window) and view_window > options.lookback.window {
    fail Rejection.bad_option
  }

  options
}

// ## Words

// No two times that can be written are this far apart.
const max_duration = 24h * 366 * 10_000

table duration_unit(letter: Str) -> Duration? {
  "s"  => 1s
  "m"  => 1m
  "h"  => 1h
  "d"  => 24h
  else => none
}

fn parse_duration(word: Str) -> Duration {
  letter = word.last_bytes(1)
  unit = duration_unit(letter) else fail Rejection.bad_option
  count = word.trim_suffix(letter).to_int() else fail Rejection.bad_option
  if not 0 <= count <= max_duration / unit { fail Rejection.bad_option }
  unit * count
}

fn parse_view_weight(word: Str) -> ViewWeight {
  percent = word.to_u64() else fail Rejection.bad_option
  ViewWeight.of(percent) else fail Rejection.bad_option
}

fn parse_decimals(word: Str) -> Decimals {
  if word.size != 1 { fail Rejection.bad_option }
  digit = word.to_u64() else fail Rejection.bad_option
  Decimals.of(digit) else fail Rejection.bad_option
}

fn parse_token_list(word: Str) -> Set<Token> {
  Set.of(word.split(',').map(name => Token.of(name) else fail Rejection.bad_option))
}

fn parse_token(word: Str) -> Token { Token.of(word) else fail Rejection.bad_name }
fn parse_campaign(word: Str) -> Campaign { Campaign.of(word) else fail Rejection.bad_name }
fn parse_id(word: Str) -> EntryId { EntryId.of(word) else fail Rejection.bad_name }
fn parse_rule(word: Str) -> Rule { Rule.from_name(word) else fail Rejection.bad_rule }

// The library reads a leap second as the next second, which would put it after some later times.
fn parse_time(word: Str) -> Moment {
  seconds_at = "YYYY-MM-DDThh:mm:".size
  if word.slice(seconds_at, seconds_at + 2) is some("60") { fail Rejection.bad_time }
  time.parse(word) else fail Rejection.bad_time
}
