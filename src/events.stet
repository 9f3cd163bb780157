// What senders report.

const name_chars = ascii_set_where(
  c => c is 'a'..='z' | 'A'..='Z' | '0'..='9' | '-' | '_' | '.' | ':' | '+' | '/' | '='
)

// Any UUID, and any hash in hex or base64, is a name. An e-mail address isn't.
fn is_name(text: Str) -> Bool {
  1 <= text.size <= 128 and text.bytes.all(c => name_chars.has(c))
}

// A token stands for one anonymous person.
pub type Token = distinct Text where is_name(Text(it))
pub type Campaign = distinct Text where is_name(Text(it))
pub type EntryId = distinct Text where is_name(Text(it))

// These names are in saved keys, so renaming one takes a migration.
pub type ContactKind = view | click

// Somebody saw or clicked a campaign's ad.
pub data Contact { token: Token, kind: ContactKind, campaign: Campaign, at: Moment }

// A friend's invitation reached its guest.
pub data Invitation { inviter: Token, guest: Token, at: Moment }

// Somebody entered the game.
pub data Entry { token: Token, at: Moment }

pub type Event = contact(Contact) | invitation(Invitation) | entry(EntryId, Entry)

// A stretch of time, with both of its ends.
pub data Period { first: Moment, last: Moment }

pub fn Period.has(self, moment: Moment) -> Bool { @first <= moment <= @last }

// The period of that length which ends at the entry.
pub fn Entry.period_before(self, length: Duration) -> Period {
  Period { first: @at - length, last: @at }
}

pub spec fn is_in_order<T: Exact>(items: [T], time_of: fn(T) -> Moment) -> Bool {
  every j in 0..items.size {
    every i in 0..j { time_of(items[i]) <= time_of(items[j]) }
  }
}

// Cuts out the items that are in the period, without reading the rest.
pub fn Period.cut_from<T: Equal>(self, items: [T], time_of: pure fn(T) -> Moment) -> [T] {
  proved require is_in_order(items, time_of)
  claim every item: T {
    result.has(item) == (items.has(item) and @has(time_of(item)))
  }

  later = items[items.partition_point(item => time_of(item) < @first)..]
  later[..later.partition_point(item => time_of(item) <= @last)]
}
