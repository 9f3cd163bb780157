// Short ways to write events in tests. Times are in days.
import random
import ./credit { Sharing }
import ./events { Campaign, Contact, Entry, EntryId, Event, Invitation, Token }
import ./journeys { Journey }
import ./lookback { Lookback }
import ./queries { Options }
import ./state { State }

pub fn day(number: Int) -> Moment { Moment.epoch() + 24h * number }

pub fn view(token: Token, campaign: Campaign, on: Int) -> Event {
  :contact(Contact { token, kind: :view, campaign, at: day(on) })
}

pub fn click(token: Token, campaign: Campaign, on: Int) -> Event {
  :contact(Contact { token, kind: :click, campaign, at: day(on) })
}

pub fn invite(inviter: Token, guest: Token, on: Int) -> Event {
  :invitation(Invitation { inviter, guest, at: day(on) })
}

pub fn enter(token: Token, id: EntryId, on: Int) -> Event {
  :entry(id, Entry { token, at: day(on) })
}

pub fn state_of(history: [Event]) -> State {
  var saved = state.new()
  for event in history { saved.add(event) }
  saved
}

pub fn journey_of(history: [Event], entry: Entry, lookback: Lookback) -> Journey {
  saved = state_of(history)
  journeys.assemble(saved.without(Set()), entry, lookback)
}

pub const people: List<Token> = ["ann", "bob", "cy", "di", "ed"]
const campaigns: List<Campaign> = ["banner", "poster", "radio"]

// Returns up to 60 contacts and invitations on days 0 to 9.
pub fn random_history(seed: u64) -> List<Event> {
  var rng = random.new(seed), history = List<Event>()
  for _ in 0..rng.below(61) {
    person = people[rng.below(people.size)]
    on = rng.below(10)
    history.push(match rng.below(5) {
      0 => view(person, campaigns[rng.below(campaigns.size)], on)
      1 => click(person, campaigns[rng.below(campaigns.size)], on)
      else => invite(people[rng.below(people.size)], person, on)
    })
  }

  history
}

// A history with entries, and what a planner asks of it.
pub data Game { history: List<Event>, options: Options }

pub fn Game.entries(self) -> List<(EntryId, Entry)> {
  @history.filter_map(event => if event is :entry(id, entry) { (id, entry) } else { none })
}

// Times are on a grid of ten ticks, so that they tie with each other and with the ends of windows
// and periods. Some miss a tick by a microsecond, and some fall anywhere.
data Grid { start: Moment, tick: Duration }

fn Grid.draw(self, edit rng: random.Rng) -> Moment {
  offsets = [0us, 0us, 0us, 1us, -1us, 1us * rng.below(@tick.micros())]
  @start + @tick * rng.below(10) + pick(offsets, edit rng)
}

fn pick<T: Copy + Owned>(choices: [T], edit rng: random.Rng) -> T {
  choices[rng.below(choices.size)]
}

pub fn random_game(seed: u64) -> Game {
  var rng = random.new(seed), history = List<Event>()
  tick = pick([1s, 7m, 24h], edit rng)
  starts = [day(20_820), day(0) - tick * 5, day(-719_000), day(2_932_000)]
  grid = Grid { start: pick(starts, edit rng), tick }

  // A quiet game leaves entries unclaimed, and a busy one has long chains.
  max_events = pick([6, 20, 60], edit rng)
  for _ in 0..rng.below(max_events + 1) {
    token = pick(people, edit rng)
    at = grid.draw(edit rng)
    campaign = pick(campaigns + [Campaign("Poster"), "tv"], edit rng)
    history.push(match rng.below(4) {
      0 => :contact(Contact { token, kind: :view, campaign, at })
      1 => :contact(Contact { token, kind: :click, campaign, at })
      else => :invitation(Invitation { inviter: pick(people, edit rng), guest: token, at })
    })
  }

  for number in 0..rng.below(13) {
    entry = Entry { token: pick(people, edit rng), at: grid.draw(edit rng) }
    history.push(:entry(EntryId("e{number}"), entry))
  }

  rng.shuffle(edit history)
  (a, b) = (grid.draw(edit rng), grid.draw(edit rng))
  window_ticks = rng.below(11)
  lookback = Lookback {
    window: tick * window_ticks,
    view_window: if rng.below(2) == 0 { tick * rng.below(window_ticks + 1) } else { none },
    prefers_clicks: rng.below(3) == 0,
  }

  half_life = pick([1s, tick / 3, tick, tick * 3, tick * 1_000], edit rng)
  from = if rng.below(3) == 0 { some(min(a, b)) } else { none }
  before = if rng.below(3) == 0 { some(max(a, b)) } else { none }
  view_weight = pick([100, 100, 1, 25, 1 + rng.below(100)], edit rng)
  decimals = pick([6, rng.below(6)], edit rng)
  sharing = Sharing { half_life, view_weight, decimals }
  Game { history, options: Options { lookback, sharing, from, before } }
}
