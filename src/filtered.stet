// The saved events, as if those that name a left-out token were absent. Reports can only look up
// contacts and invitations through this.
part of state

pub type FilteredState { pub readonly saved: read State, pub readonly left_out: Set<Token> }

pub fn State.without(self, left_out: Set<Token>) -> FilteredState {
  claim identical(result.saved, self) and identical(result.left_out, left_out)

  FilteredState { saved: self, left_out }
}

pub fn FilteredState.keeps(self, token: Token) -> Bool { not @left_out.has(token) }

pub spec fn FilteredState.has_contact(self, contact: Contact) -> Bool {
  @saved.has_contact(contact) and not @left_out.has(contact.token)
}

pub spec fn FilteredState.has_invitation(self, sent: Invitation) -> Bool {
  @saved.has_invitation(sent) and not @left_out.has(sent.inviter) and not @left_out.has(sent.guest)
}

// Whether this person had a contact at that moment, or an invitation from someone else.
pub spec fn FilteredState.reached_at(self, token: Token, at: Moment) -> Bool {
  (any ad: Contact { @has_contact(ad) and ad.token == token and ad.at == at })
    or any sent: Invitation {
      @has_invitation(sent) and is_from_friend(sent, token) and sent.at == at
    }
}

pub fn FilteredState.entry(self, id: EntryId) -> Entry? {
  claim every entry: Entry {
    (result == entry) == (@saved.entries.row(id) == entry and not @left_out.has(entry.token))
  }

  found = try @saved.entries.get(id)
  if @keeps(found.token) { found } else { none }
}

pub fn FilteredState.contacts_of(self, token: Token, period: Period) -> List<Contact> {
  claim every contact: Contact {
    result.has(contact)
      == (@has_contact(contact)
        and contact.token == token
        and period.first <= contact.at <= period.last)
  }

  claim result.all_distinct(contact => contact)

  if @keeps(token) { @saved.contacts_of(token, period) } else { [] }
}

// They come in order of time, and then of inviter.
pub fn FilteredState.invitations_to(self, guest: Token, period: Period) -> List<Invitation> {
  claim every sent: Invitation {
    result.has(sent)
      == (@has_invitation(sent) and sent.guest == guest and period.first <= sent.at <= period.last)
  }

  if not @keeps(guest) { return [] }
  var found = @saved.invitations_to(guest, period)
  found.retain(sent => @keeps(sent.inviter))
  found
}

// When a contact, or someone else's invitation, first reached this person.
pub fn FilteredState.first_reached(self, token: Token) -> Moment? {
  claim @is_first_reached(token, result)

  if not @keeps(token) { return none }
  match (@saved.first_contact_of(token)?.at, @saved.first_invitation_to(token, @left_out)?.at) {
    (some(seen), some(invited)) => min(seen, invited)
    (seen, invited) => seen else invited
  }
}

pub spec fn FilteredState.is_first_reached(self, token: Token, first: Moment?) -> Bool {
  (if first is some(moment) { @reached_at(token, moment) }) and every at: Moment {
    if @reached_at(token, at) { first is some(moment) and moment <= at }
  }
}
