// Short ways to write events in tests. Times are in days.
import ./events { Campaign, Contact, Entry, EntryId, Event, Invitation, Token }
import ./state { State }

pub fn day(number: Int) -> Moment { Moment.epoch() + 24h * number }

pub fn view(token: Token, campaign: Campaign, on: Int) -> Event {
  :contact(Contact { token, kind: :view, campaign, at: day(on) })
}

pub fn click(token: Token, campaign: Campaign, on: Int) -> Event {
  :contact(Contact { token, kind: :click, campaign, at: day(on) })
}

pub fn invite(inviter: Token, guest: Token, on: Int) -> Event {
  :invitation(Invitation { inviter, guest, at: day(on) })
}

pub fn enter(token: Token, id: EntryId, on: Int) -> Event {
  :entry(id, Entry { token, at: day(on) })
}

pub fn state_of(history: [Event]) -> State {
  var saved = state.new()
  for event in history { saved.add(event) }
  saved
}
