// The saved events. Nothing that's worked out from them is saved, so a late event can't leave a
// report out of date.
import server/saved_state
import server/store
import ./events { Campaign, Contact, ContactKind, Entry, EntryId, Event, Invitation, Period, Token }
import ./rejection { Rejection }

// The key of a contact or an invitation is the whole event, so a repeat lands on the same row. It
// begins with the person who was reached and the time, so a lookback window is one range of keys.
pub type State {
  contacts: store.Table<(Token, Moment, Campaign, Text), ContactKind> = store.Table(),
  invitations: store.Table<(Token, Moment, Token), ()> = store.Table(),
  pub readonly entries: store.Table<EntryId, Entry> = store.Table(),
}

pub State is store.Tables

pub const database = saved_state.Database<State>.new()

pub fn new() -> State { State {} }

pub State is saved_state.Stored {
  fn rules(before: State, after: State, edit tx: saved_state.Tx) {
    events_are_kept = after.contacts.all_old_rows(before.contacts, _ => false)
      and after.invitations.all_old_rows(before.invitations, _ => false)
      and after.entries.all_old_rows(before.entries, _ => false)
    tx.guard_rule("an event is never changed or removed", events_are_kept)
  }
}

// Adding the same event again changes nothing, so a sender can always retry.
pub fn State.add(edit self, event: Event) {
  match event {
    :contact(Contact { token, kind, campaign, at }) =>
      @contacts.put((token, at, campaign, kind.name), kind)
    :invitation(Invitation { inviter, guest, at }) => @invitations.put((guest, at, inviter), ())
    :entry(id, entry) => match @entries.get(id) {
      none => @entries.insert(id, entry)
      some(saved) => if saved != entry { fail Rejection.conflict }
    }
  }
}

// The prover can't tell which of these keys a range holds, so both lookups test what they found.
pub fn State.contacts_of(self, token: Token, period: Period) -> List<Contact> {
  claim every contact in result { contact.token == token and period.has(contact.at) }

  rows = @contacts.all().from((token, period.first)).through((token, period.last)).to_list()
  found = rows.map((((_, at, campaign, _), kind)) => Contact { token, kind, campaign, at })
  if not found.all(contact => period.has(contact.at)) { panic("a walk left its range") }
  found
}

// They come in order of time, and then of inviter.
pub fn State.invitations_to(self, guest: Token, period: Period) -> List<Invitation> {
  claim every invitation in result { period.has(invitation.at) }

  keys = @invitations.all().from((guest, period.first)).through((guest, period.last)).keys()
  found = keys.map(((_, at, inviter)) => Invitation { inviter, guest, at })
  if not found.all(invitation => period.has(invitation.at)) { panic("a walk left its range") }
  found
}
