// Short ways to write events in tests. Times are in days.
import random
import ./events { Campaign, Contact, Entry, EntryId, Event, Invitation, Token }
import ./state { State }

pub fn day(number: Int) -> Moment { Moment.epoch() + 24h * number }

pub fn view(token: Token, campaign: Campaign, on: Int) -> Event {
  :contact(Contact { token, kind: :view, campaign, at: day(on) })
}

pub fn click(token: Token, campaign: Campaign, on: Int) -> Event {
  :contact(Contact { token, kind: :click, campaign, at: day(on) })
}

pub fn invite(inviter: Token, guest: Token, on: Int) -> Event {
  :invitation(Invitation { inviter, guest, at: day(on) })
}

pub fn enter(token: Token, id: EntryId, on: Int) -> Event {
  :entry(id, Entry { token, at: day(on) })
}

pub fn state_of(history: [Event]) -> State {
  var saved = state.new()
  for event in history { saved.add(event) }
  saved
}

pub const people: List<Token> = ["ann", "bob", "cy", "di", "ed"]
const campaigns: List<Campaign> = ["banner", "poster", "radio"]

// Returns up to 60 contacts and invitations on days 0 to 9.
pub fn random_history(seed: u64) -> List<Event> {
  var rng = random.new(seed), history = List<Event>()
  for _ in 0..rng.below(61) {
    person = people[rng.below(people.size)]
    on = rng.below(10)
    history.push(match rng.below(5) {
      0 => view(person, campaigns[rng.below(campaigns.size)], on)
      1 => click(person, campaigns[rng.below(campaigns.size)], on)
      else => invite(people[rng.below(people.size)], person, on)
    })
  }

  history
}
