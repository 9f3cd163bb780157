// The saved events, as if those that name a left-out token were absent. Reports can only look up
// contacts and invitations through this.
part of state

pub type FilteredState {
  pub readonly saved: read State,
  pub readonly left_out: Set<Token>,

  // These guests have too many invitations from left-out tokens to read again for each entry. So
  // each has a list of when their other invitations came, and a lookup reads only those moments.
  flooded: Map<Token, List<Moment>>,
}
  claim every guest, times in @flooded { @saved.is_invited_only_at(times, guest, @left_out) }

spec fn State.is_invited_only_at(
  self,
  times: [Moment],
  guest: Token,
  left_out: Set<Token>,
) -> Bool {
  is_in_order(times, at => at) and every sent: Invitation {
    if @has_invitation(sent) and sent.guest == guest and not left_out.has(sent.inviter) {
      times.has(sent.at)
    }
  }
}

pub fn State.without(self, left_out: Set<Token>) -> FilteredState {
  claim identical(result.saved, self) and identical(result.left_out, left_out)

  var flooded = Map<Token, List<Moment>>()
  for guest in @guests_flooded_by(left_out) { flooded[guest] = @times_invited(guest, left_out) }
  FilteredState { saved: self, left_out, flooded }
}

// Fewer invitations than this are cheap to skip. It only affects speed.
const flood_size = 16

fn State.guests_flooded_by(self, left_out: Set<Token>) -> Set<Token> {
  if left_out.is_empty() { return Set() }
  var flooded = Set<Token>(), previous: Token? = none, count = 0
  for row in @invitations.all() {
    (guest, _, inviter) = row.key()
    if not left_out.has(inviter) or left_out.has(guest) { continue }
    count = if guest == previous { count + 1 } else { 1 }
    if count == flood_size { flooded.add(guest) }
    previous = guest
  }

  flooded
}

fn State.times_invited(self, guest: Token, left_out: Set<Token>) -> List<Moment> {
  claim @is_invited_only_at(result, guest, left_out)

  var times = List<Moment>()
  for row in @invitations.all().under(guest) {
    invariant every sent: Invitation {
      if @has_invitation(sent) and sent.guest == guest and not left_out.has(sent.inviter) {
        times.has(sent.at) or _rest.rows_left().has((guest, sent.at, sent.inviter))
      }
    }

    invariant every time in times {
      every key: InvitationKey {
        if _rest.rows_left().has(key) and key.0 == guest { time <= key.1 }
      }
    }

    (_, at, inviter) = row.key()
    if not left_out.has(inviter) and times.last() != at { times.push(at) }
  }

  times
}

pub fn FilteredState.keeps(self, token: Token) -> Bool { not @left_out.has(token) }

pub spec fn FilteredState.has_contact(self, contact: Contact) -> Bool {
  @saved.has_contact(contact) and not @left_out.has(contact.token)
}

pub spec fn FilteredState.has_invitation(self, sent: Invitation) -> Bool {
  @saved.has_invitation(sent) and not @left_out.has(sent.inviter) and not @left_out.has(sent.guest)
}

// Whether this person had a contact at that moment, or an invitation from someone else.
pub spec fn FilteredState.reached_at(self, token: Token, at: Moment) -> Bool {
  (any ad: Contact { @has_contact(ad) and ad.token == token and ad.at == at })
    or any sent: Invitation {
      @has_invitation(sent) and is_from_friend(sent, token) and sent.at == at
    }
}

pub fn FilteredState.entry(self, id: EntryId) -> Entry? {
  claim every entry: Entry {
    (result == entry) == (@saved.entries.row(id) == entry and not @left_out.has(entry.token))
  }

  found = try @saved.entries.get(id)
  if @keeps(found.token) { found } else { none }
}

pub fn FilteredState.contacts(self) -> List<Contact> {
  claim every ad: Contact { result.has(ad) == @has_contact(ad) }

  var found = List<Contact>()
  for row in @saved.contacts.all() {
    invariant every ad in found { @has_contact(ad) }
    invariant every ad: Contact {
      if @has_contact(ad) {
        found.has(ad) or _rest.rows_left().has((ad.token, ad.at, ad.campaign, ad.kind.name))
      }
    }

    contact = contact_from(row.key())
    if @keeps(contact.token) { found.push(contact) }
  }

  found
}

pub fn FilteredState.invitations(self) -> List<Invitation> {
  claim every sent: Invitation { result.has(sent) == @has_invitation(sent) }

  var found = List<Invitation>()
  for row in @saved.invitations.all() {
    invariant every sent: Invitation {
      if @has_invitation(sent) {
        found.has(sent) or _rest.rows_left().has((sent.guest, sent.at, sent.inviter))
      }
    }

    invitation = invitation_from(row.key())
    if @keeps(invitation.guest) and @keeps(invitation.inviter) { found.push(invitation) }
  }

  found
}

pub fn FilteredState.has_contact_in(self, token: Token, period: Period) -> Bool {
  @keeps(token) and @saved.any_contact_of(token, period) is not none
}

pub fn FilteredState.contacts_of(self, token: Token, period: Period) -> List<Contact> {
  claim every contact: Contact {
    result.has(contact)
      == (@has_contact(contact)
        and contact.token == token
        and period.first <= contact.at <= period.last)
  }

  claim result.all_distinct(contact => contact)

  if @keeps(token) { @saved.contacts_of(token, period) } else { [] }
}

// They come in order of time, and then of inviter.
pub fn FilteredState.invitations_to(self, guest: Token, period: Period) -> List<Invitation> {
  claim every sent: Invitation {
    result.has(sent)
      == (@has_invitation(sent) and sent.guest == guest and period.first <= sent.at <= period.last)
  }

  if not @keeps(guest) { return [] }
  var found = match @flooded.get(guest) {
    none => @saved.invitations_to(guest, period)
    some(times) => @saved.invitations_at(guest, period.cut_from(times, at => at))
  }

  found.retain(sent => @keeps(sent.inviter))
  found
}

fn State.invitations_at(self, guest: Token, times: [Moment]) -> List<Invitation> {
  claim every sent: Invitation {
    result.has(sent) == (@has_invitation(sent) and sent.guest == guest and times.has(sent.at))
  }

  var found = List<Invitation>()
  for at in times {
    found.append(@invitations_to(guest, Period { first: at, last: at }))
  }

  found
}

// When a contact, or someone else's invitation, first reached this person.
pub fn FilteredState.first_reached(self, token: Token) -> Moment? {
  claim @is_first_reached(token, result)

  if not @keeps(token) { return none }
  match (@saved.first_contact_of(token)?.at, @saved.first_invitation_to(token, @left_out)?.at) {
    (some(seen), some(invited)) => min(seen, invited)
    (seen, invited) => seen else invited
  }
}

pub spec fn FilteredState.is_first_reached(self, token: Token, first: Moment?) -> Bool {
  (if first is some(moment) { @reached_at(token, moment) }) and every at: Moment {
    if @reached_at(token, at) { first is some(moment) and moment <= at }
  }
}
