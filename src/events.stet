// What senders report.

const name_chars = ascii_set_where(
  c => c is 'a'..='z' | 'A'..='Z' | '0'..='9' | '-' | '_' | '.' | ':' | '+' | '/' | '='
)

// Any UUID, and any hash in hex or base64, is a name. An e-mail address isn't.
fn is_name(text: Str) -> Bool {
  1 <= text.size <= 128 and text.bytes.all(c => name_chars.has(c))
}

// A token stands for one anonymous person.
pub type Token = distinct Text where is_name(Text(it))
pub type Campaign = distinct Text where is_name(Text(it))
pub type EntryId = distinct Text where is_name(Text(it))

// These names are in saved keys, so renaming one takes a migration.
pub type ContactKind = view | click

// Somebody saw or clicked a campaign's ad.
pub data Contact { token: Token, kind: ContactKind, campaign: Campaign, at: Moment }

// A friend's invitation reached its guest.
pub data Invitation { inviter: Token, guest: Token, at: Moment }

// Somebody entered the game.
pub data Entry { token: Token, at: Moment }

pub type Event = contact(Contact) | invitation(Invitation) | entry(EntryId, Entry)

// A stretch of time, with both of its ends.
pub data Period { first: Moment, last: Moment }

pub fn Period.has(self, moment: Moment) -> Bool { @first <= moment <= @last }

// The period of that length which ends at the entry.
pub fn Entry.period_before(self, length: Duration) -> Period {
  Period { first: @at - length, last: @at }
}
