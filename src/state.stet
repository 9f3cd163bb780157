// The saved events. Nothing that's worked out from them is saved, so a late event can't leave a
// report out of date.
part filtered, proofs/key_order

import server/saved_state
import server/store
import ./events {
  Campaign, Contact, ContactKind, Entry, EntryId, Event, Invitation, is_in_order, Period, Token,
}
import ./rejection { Rejection }

// The key of a contact or an invitation is the whole event, so a repeat lands on the same row. It
// begins with the person who was reached and the time, so a lookback window is one range of keys.
type ContactKey = (Token, Moment, Campaign, Text)  // It ends with the name of the contact's kind.
type InvitationKey = (Token, Moment, Token)        // It ends with the inviter.

pub type State {
  contacts: store.Table<ContactKey, ContactKind> = store.Table(),
  invitations: store.Table<InvitationKey, ()> = store.Table(),
  pub readonly entries: store.Table<EntryId, Entry> = store.Table(),
}

pub State is store.Tables

pub const database = saved_state.Database<State>.new()

pub fn new() -> State { State {} }

pub State is saved_state.Stored {
  fn rules(before: State, after: State, edit tx: saved_state.Tx) {
    events_are_kept = after.contacts.all_old_rows(before.contacts, _ => false)
      and after.invitations.all_old_rows(before.invitations, _ => false)
      and after.entries.all_old_rows(before.entries, _ => false)
    is_kept = tx.keeps_rule("an event is never changed or removed", events_are_kept)
    proved require is_kept
  }
}

pub spec fn State.has_contact(self, contact: Contact) -> Bool {
  @contacts.row((contact.token, contact.at, contact.campaign, contact.kind.name)) is not none
}

pub spec fn State.has_invitation(self, invitation: Invitation) -> Bool {
  @invitations.row((invitation.guest, invitation.at, invitation.inviter)) is not none
}

pub spec fn State.has(self, event: Event) -> Bool {
  match event {
    :contact(contact) => @has_contact(contact)
    :invitation(invitation) => @has_invitation(invitation)
    :entry(id, entry) => @entries.row(id) == entry
  }
}

spec fn is_from_friend(sent: Invitation, guest: Token) -> Bool {
  sent.guest == guest and sent.inviter != guest
}

pub spec fn State.keeps_rows_of(self, before: State) -> Bool {
  (every key: ContactKey {
    if before.contacts.row(key) is some(row) { @contacts.row(key) == row }
  })
    and (every key: InvitationKey {
      if before.invitations.row(key) is not none { @invitations.row(key) is not none }
    })
    and (every id: EntryId {
      if before.entries.row(id) is some(row) { @entries.row(id) == row }
    })
}

// Adding the same event again changes nothing, so a sender can always retry.
pub fn State.add(edit self, event: Event) {
  // It only refuses an entry whose id belongs to another.
  claim fails
    == (event is :entry(id, entry) and (old @entries).row(id) is some(saved) and saved != entry)

  // It saves that event, and no other event appears or is lost.
  claim every other: Event {
    @has(other) == ((old self).has(other) or (succeeds and other == event))
  }

  claim @keeps_rows_of(old self)

  match event {
    :contact(Contact { token, kind, campaign, at }) => {
      key = (token, at, campaign, Text(kind.name))
      if not @contacts.has(key) { @contacts.put(key, kind) }
    }
    :invitation(Invitation { inviter, guest, at }) => @invitations.put((guest, at, inviter), ())
    :entry(id, entry) => match @entries.get(id) {
      none => @entries.insert(id, entry)
      some(saved) => if saved != entry { fail Rejection.conflict }
    }
  }
}

// ## Lookups

fn contact_from(take key: ContactKey) -> Contact {
  (token, at, campaign, kind) = take key
  Contact { token, kind: kind_named(kind), campaign, at }
}

fn kind_named(name: Str) -> ContactKind {
  claim result.name == name

  ContactKind.from_name(name) else panic("a contact's key ends with its kind")
}

fn invitation_from(take key: InvitationKey) -> Invitation {
  (guest, at, inviter) = take key
  Invitation { inviter, guest, at }
}

pub fn State.event_count(self) -> Int { @contacts.size() + @invitations.size() + @entries.size() }

// Visits a token once for each saved event that names it.
pub fn State.for_each_mention(self, visit: fn(Token)) {
  for row in @contacts.all() { visit(row.key().0) }
  for row in @entries.all() { visit(row.value().token) }
  for row in @invitations.all() {
    (guest, _, inviter) = row.key()
    visit(guest)
    if inviter != guest { visit(inviter) }
  }
}

// The prover can't tell that a range has only one person's keys, so the next two test that.
// Narrowing the walks by `under` would prove it, but makes reports about 8% slower.
fn State.contacts_of(self, token: Token, period: Period) -> List<Contact> {
  // It finds each of that person's saved contacts in the period, once, and nothing else.
  claim every contact in result {
    @has_contact(contact) and contact.token == token and period.first <= contact.at <= period.last
  }

  claim every contact: Contact {
    if @has_contact(contact)
        and contact.token == token
        and period.first <= contact.at <= period.last {
      result.has(contact)
    }
  }

  claim result.all_distinct(contact => contact)

  proof contacts_go_by_time(token, period.first)
  proof contacts_go_by_time(token, period.last)
  keys = @contacts.all().from((token, period.first)).through((token, period.last)).keys()
  if keys.any(key => key.0 != token) { panic("a walk left its range") }
  var found = List<Contact>()
  found.reserve(keys.size)
  for key in take keys { found.push(contact_from(key)) }
  found
}

// One of that person's contacts in the period. It reads no others.
fn State.any_contact_of(self, token: Token, period: Period) -> Contact? {
  claim if result is some(ad) { @has_contact(ad) and ad.token == token and period.has(ad.at) }

  for row in @contacts.all().from((token, period.first)) {
    ad = contact_from(row.key())
    return if ad.token == token and period.has(ad.at) { ad } else { none }
  }

  none
}

// They come in order of time, and then of inviter.
fn State.invitations_to(self, guest: Token, period: Period) -> List<Invitation> {
  claim every sent in result {
    @has_invitation(sent) and sent.guest == guest and period.first <= sent.at <= period.last
  }

  claim every sent: Invitation {
    if @has_invitation(sent) and sent.guest == guest and period.first <= sent.at <= period.last {
      result.has(sent)
    }
  }

  proof invitations_go_by_time(guest, period.first)
  proof invitations_go_by_time(guest, period.last)
  keys = @invitations.all().from((guest, period.first)).through((guest, period.last)).keys()
  if keys.any(key => key.0 != guest) { panic("a walk left its range") }
  var found = List<Invitation>()
  found.reserve(keys.size)
  for key in take keys { found.push(invitation_from(key)) }
  found
}

fn State.first_contact_of(self, token: Token) -> Contact? {
  claim if result is some(first) { @has_contact(first) and first.token == token }
  claim every ad: Contact {
    if @has_contact(ad) and ad.token == token { result is some(first) and first.at <= ad.at }
  }

  for row in @contacts.all().under(token) { return contact_from(row.key()) }
  none
}

fn State.first_invitation_to(self, guest: Token, left_out: Set<Token>) -> Invitation? {
  claim if result is some(first) {
    @has_invitation(first) and is_from_friend(first, guest) and not left_out.has(first.inviter)
  }

  claim every sent: Invitation {
    if @has_invitation(sent) and is_from_friend(sent, guest) and not left_out.has(sent.inviter) {
      result is some(first) and first.at <= sent.at
    }
  }

  for row in @invitations.all().under(guest) {
    found = invitation_from(row.key())
    if found.inviter != guest and not left_out.has(found.inviter) { return found }
  }

  none
}
