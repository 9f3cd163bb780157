// Compares each line of the reports with a slow model that's written from README.md and
// NOTES.md. The model borrows one thing from the real code: how the recency rule rounds its shares
// to millionths, which model.tests checks in the same games.
import random
import time { Timestamp }
import ./credit { Rule, Sharing }
import ./events { Campaign, Contact, ContactKind, Entry, EntryId, Event, Invitation, Token }
import ./lookback { Lookback }
import ./model
import ./protocol
import ./queries { Options, Query, Question }
import ./replies
import ./samples { Game, journey_of, people, random_game, state_of }

// What one contact earns from one entry, under each rule.
data Payment { id: EntryId, ad: Contact, is_invited: Bool, amounts: [Int; 3] }

fn payments_for(game: Game, id: EntryId, entry: Entry) -> List<Payment> {
  journey = journey_of(game.history, entry, game.options.lookback)
  unrounded = credit.divide(journey, :recency, Sharing { ..game.options.sharing, decimals: 6 })
  shares = model.rounded(unrounded, game.options.sharing.decimals, entry.token)
  ads = model.ads_in(model.steps_of(game.history, entry, game.options.lookback))
  by_time = ads.sorted_by(ad => model.order_of(:contact(ad)))
  ads.map(ad => {
    first = if ad == by_time[0] { 1_000_000 } else { 0 }
    last = if ad == ads[0] { 1_000_000 } else { 0 }
    recency = shares.filter(share => share.contact == ad).sum(share => share.amount)
    Payment { id, ad, is_invited: ad.token != entry.token, amounts: [first, last, recency] }
  })
}

// The entries of a game's period, and all that they pay.
data Ledger { entries: List<(EntryId, Entry)>, payments: List<Payment> }

fn Ledger.new(game: Game) -> Ledger {
  var entries = game.entries()
  if game.options.from is some(start) { entries.retain(((_, entry)) => entry.at >= start) }
  if game.options.before is some(end) { entries.retain(((_, entry)) => entry.at < end) }
  Ledger { payments: entries.flat_map(((id, entry)) => payments_for(game, id, entry)), entries }
}

fn Ledger.campaigns(self) -> List<Campaign> {
  Set.of(@payments.map(paid => paid.ad.campaign)).keys()
}

fn Ledger.paid_to(self, name: Campaign) -> List<Payment> {
  @payments.filter(paid => paid.ad.campaign == name)
}

fn Ledger.credit(self, name: Campaign, rule: Rule) -> Int {
  @paid_to(name).sum(paid => paid.amounts[Int(rule)])
}

fn Ledger.credit_from(self, kind: ContactKind, name: Campaign, rule: Rule) -> Int {
  @paid_to(name).filter(paid => paid.ad.kind == kind).sum(paid => paid.amounts[Int(rule)])
}

fn Ledger.place(self, name: Campaign, rule: Rule) -> Int {
  1 + @campaigns().count(other => @credit(other, rule) > @credit(name, rule))
}

fn Ledger.swing(self, name: Campaign) -> Int {
  credits = Rule.all.map(rule => @credit(name, rule)).sorted()
  credits[2] - credits[0]
}

fn Ledger.unclaimed(self) -> List<(EntryId, Entry)> {
  @entries.filter(((id, _)) => @payments.all(paid => paid.id != id))
}

fn Ledger.total(self) -> Int { @campaigns().sum(name => @credit(name, :recency)) }

fn Ledger.total_line(self) -> Text {
  "total entries={@entries.size} unclaimed={@unclaimed().size} credit={@total()}"
}

fn Ledger.portion(self, amount: Int) -> Text {
  hundredths = 10_000 * amount / max(@total(), 1)
  tenths = hundredths / 10 + (if hundredths % 10 >= 5 { 1 } else { 0 })
  "credit={amount} percent={tenths / 10}.{tenths % 10}"
}

fn ask(game: Game, question: Question) -> Text {
  replies.answer(state_of(game.history), Query { question, options: game.options })
}

fn reply_of(lines: [Text]) -> Text { "OK {lines.size}\n" + lines.map(line => "{line}\n").join("") }

test "RANK agrees with the model" (seed: u64, rule: Rule) {
  game = random_game(seed)
  ledger = Ledger(game)
  var lines: List<Text> = [ledger.total_line()]
  for (place, name) in ledger.campaigns().map(name => (ledger.place(name, rule), name)).sorted() {
    invited =
      ledger.paid_to(name).filter(paid => paid.is_invited).sum(paid => paid.amounts[Int(rule)])
    lines.push("{place} {name} {ledger.portion(ledger.credit(name, rule))} invited={invited}")
  }

  expect ask(game, :rank(rule)) == reply_of(lines)
}

test "COMPARE agrees with the model" (seed: u64) {
  game = random_game(seed)
  ledger = Ledger(game)
  var lines: List<Text> = [ledger.total_line()]
  for (a, b) in [(Rule.first, Rule.last), (:first, :recency), (:last, :recency)] {
    // Each unit that moves is one campaign's loss and another's gain.
    changes =
      ledger.campaigns().sum(name => (ledger.credit(name, a) - ledger.credit(name, b)).abs())
    lines.push("moved {a.name} {b.name} {ledger.portion(changes / 2)}")
  }

  for name in ledger.campaigns().sorted().sorted_by(name => -ledger.swing(name)) {
    claims = ledger.entries.count(((id, _)) => ledger.paid_to(name).any(paid => paid.id == id))
    credits = Rule.all.map(rule => "{rule.name}={ledger.credit(name, rule)}").join(" ")
    places = Rule.all.map(rule => "{ledger.place(name, rule)}").join("/")
    swing = ledger.swing(name)
    lines.push("campaign {name} claims={claims} {credits} places={places} swing={swing}")
  }

  expect ask(game, :compare) == reply_of(lines)
}

test "VIEWS agrees with the model" (seed: u64, rule: Rule) {
  game = random_game(seed)
  Options { from, before, .. } = game.options
  lookback = Lookback { window: game.options.lookback.window }
  sharing = Sharing { ..game.options.sharing, view_weight: 100 }
  plain = Ledger(Game { ..game, options: Options { lookback, sharing, from, before } })
  ledger = Ledger(game)
  dropped = ledger.unclaimed().count(entry => not plain.unclaimed().has(entry))
  var lines: List<Text> = [ledger.total_line(), "dropped entries={dropped}"]

  changes =
    plain.campaigns().map(name => (ledger.credit(name, rule) - plain.credit(name, rule), name))
  for (change, name) in changes.sorted() {
    clicked = ledger.credit_from(:click, name, rule)
    viewed = ledger.credit_from(:view, name, rule)
    earned = "clicked={clicked} viewed={viewed} plain={plain.credit(name, rule)}"
    lines.push("campaign {name} {earned} change={change}")
  }

  expect ask(game, :views(rule)) == reply_of(lines)
  expect changes.sum(((change, _)) => change) == -1_000_000 * dropped
}

fn reason_for(game: Game, entry: Entry) -> Text {
  unlimited = Lookback { ..game.options.lookback, view_window: none }
  if not model.steps_of(game.history, entry, unlimited).is_empty() { return "old-view" }

  ages = game.history.filter_map(event => match event {
    :contact(ad) if ad.token == entry.token => some(entry.at - ad.at)
    :invitation(sent) if sent.guest == entry.token and sent.inviter != sent.guest =>
      some(entry.at - sent.at)
    else => none
  })

  if ages.any(age => 0s <= age <= game.options.lookback.window) { return "word-of-mouth" }
  if ages.any(age => age > game.options.lookback.window) { return "too-old" }
  if ages.any(age => age < 0s) { "too-late" } else { "no-contact" }
}

test "UNCLAIMED agrees with the model, from its start or after any id" (seed: u64, after: u8?) {
  var game = random_game(seed)
  game.options.after = after.map(number => EntryId("e{number}"))
  var entries = Ledger(game).unclaimed().sorted_by(((id, _)) => id)
  if game.options.after is some(previous) { entries.retain(((id, _)) => id > previous) }
  lines = entries.map(((id, entry)) => {
    "enter {entry.token} {id} {Timestamp.of(entry.at)} reason={reason_for(game, entry)}"
  })

  expect ask(game, :unclaimed) == reply_of(lines)
}

test "EXPLAIN agrees with the model" (seed: u64) {
  game = random_game(seed)
  for (id, entry) in game.entries() {
    amounts = Map.of(payments_for(game, id, entry), paid => (paid.ad, paid.amounts))
    steps = model.events_in(model.steps_of(game.history, entry, game.options.lookback))
    var lines = steps.sorted_by(model.order_of).map(step => match step {
      :invitation(sent) => "invite {sent.inviter} {sent.guest} {Timestamp.of(sent.at)}"
      :contact(ad) => {
        [first, last, recency] = amounts[ad]
        earned = "first={first} last={last} recency={recency}"
        "{ad.kind.name} {ad.token} {ad.campaign} {Timestamp.of(ad.at)} {earned}"
      }
      :entry(_, _) => panic("an entry isn't a step")
    })

    unclaimed = if steps.is_empty() { 1_000_000 } else { 0 }
    lines.push("enter {entry.token} {id} {Timestamp.of(entry.at)} unclaimed={unclaimed}")
    expect ask(game, :explain(id)) == reply_of(lines)
  }
}

test "the order of arrival and repeats change no report" (seed: u64, rule: Rule) {
  game = random_game(seed)
  var resent = Game { ..game, history: game.history + game.history }, rng = random.new(seed)
  rng.shuffle(edit resent.history)
  explanations = game.entries().map(((id, _)) => Question.explain(id))
  for question in explanations + [:rank(rule), :views(rule), :compare, :unclaimed] {
    expect ask(resent, question) == ask(game, question)
  }
}

test "the games give every reason for an unclaimed entry" {
  reason = each("old-view", "word-of-mouth", "too-old", "too-late", "no-contact")
  expect any seed in 0..100 { ask(random_game(u64(seed)), :unclaimed).contains(reason) }
}

// ## Finding a token, and leaving it out

fn names(event: Event, token: Token) -> Bool {
  match event {
    :contact(ad) => ad.token == token
    :invitation(sent) => sent.inviter == token or sent.guest == token
    :entry(_, entry) => entry.token == token
  }
}

fn reply_to(history: [Event], line: Str) -> Text {
  replies.answer(state_of(history), protocol.parse_query(line)) catch reason { reason.reply() }
}

test "BUSIEST agrees with the model" (seed: u64, invitations: List<(u8, u8)>) {
  tokens = people + List.filled_by(20, number => Token("{["a", "Z"][number % 2]}{number}"))
  history = random_game(seed).history
    + invitations.map(((a, b)) => samples.invite(tokens[a % 25], tokens[b % 25], 1))
  var saved = List<Event>()
  for event in history { saved.push_unique(event) }

  counts = tokens.sorted().map(token => (token, saved.count(event => names(event, token))))
  busiest = counts.filter(((_, count)) => count > 0).sorted_by(((_, count)) => -count)
  lines = busiest.first_items(10).map(((token, count)) => "token {token} events={count}")
  expect reply_to(history, "BUSIEST") == reply_of(lines)
}

// A line for each report that a planner could ask for with the game's windows and period.
fn requests_for(game: Game) -> List<Text> {
  var window = "window={game.options.lookback.window.seconds()}s"
  if game.options.lookback.view_window is some(age) { window.add(" view-window={age.seconds()}s") }
  var period = ""
  if game.options.from is some(start) { period.add(" from={Timestamp.of(start)}") }
  if game.options.before is some(end) { period.add(" before={Timestamp.of(end)}") }
  commands = [
    "RANK first",
    "RANK last",
    "RANK recency half-life=9m",
    "RANK recency view-weight=30",
    "VIEWS recency prefer=clicks view-weight=30",
    "COMPARE",
    "COMPARE prefer=clicks",
    "COMPARE decimals=0",
    "UNCLAIMED",
    "UNCLAIMED after=e3",
  ]
  commands.map(command => "{command} {window}{period}")
    + game.entries().map(((id, _)) => "EXPLAIN {id} {window}")
}

// Some of the game's entrants get up to 40 invitations from this token, just around their entries.
fn flood_from(inviter: Token, game: Game, edit rng: random.Rng) -> List<Event> {
  game.entries().first_items(rng.below(4)).flat_map(((_, entry)) => {
    List.filled_by(rng.below(41), i => {
      Event.invitation(Invitation { inviter, guest: entry.token, at: entry.at + 1us * (5 - i) })
    })
  })
}

test "a report without some tokens is the report of a game that they had no part in" (seed: u64) {
  game = random_game(seed)
  var rng = random.new(~seed)
  tokens = people + [Token("an"), "Ann"]
  without = List.filled_by(1 + rng.below(3), _ => tokens[rng.below(tokens.size)])
  history = game.history + flood_from(without[0], game, edit rng)
  rest = history.filter(event => not without.any(token => names(event, token)))
  left_out = Ledger(game).entries.count(((_, entry)) => without.has(entry.token))

  option = "without=" + without.map(token => Text(token)).join(",")
  for request in requests_for(game) {
    expected = reply_to(rest, request).lines().map(line => {
      if line.starts_with("total ") { "{line} left-out={left_out}\n" } else { "{line}\n" }
    })

    expect reply_to(history, "{request} {option}") == expected.join("")
  }
}
