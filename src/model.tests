// Compares the rules with a slow, recursive model that's written from README.md's words, in small
// worlds that are full of ties and circles.
import random
import ./credit { Rule }
import ./events { Contact, Entry, Event, Token }
import ./journeys
import ./samples { day, invite, random_history, state_of }

// Events fall on days 0 to 9, so some are too old for this entry and some too late.
const entry = Entry { token: "ann", at: day(8) }
const window = 24h * 7

type Node = ad(Contact) | friend(inviter: Token, at: Moment, steps: List<Node>)

fn order_of(event: Event) -> (Moment, Int, Text, Text) {
  match event {
    :invitation(sent) => (sent.at, 0, "{sent.inviter}", "")
    :contact(ad) => (ad.at, if ad.kind is :view { 1 } else { 2 }, "{ad.campaign}", "{ad.token}")
    :entry(_, _) => panic("a history has no entries")
  }
}

// Returns the steps of the last person on a chain of invitations, latest first. Each event is used
// once, and nobody is on a chain twice.
fn steps_before(
  history: [Event],
  chain: [Token],
  until: Moment,
  edit used: List<Event>,
) -> List<Node> {
  token = chain[chain.size - 1]
  var steps = List<Node>()
  for event in history.sorted_by(order_of).reversed() {
    if used.has(event) or not day(1) <= order_of(event).0 <= until { continue }
    match event {
      :contact(ad) if ad.token == token => {
        used.push(event)
        steps.push(:ad(ad))
      }
      :invitation(sent) if sent.guest == token and not chain.has(sent.inviter) => {
        used.push(event)
        theirs = steps_before(history, chain + [sent.inviter], sent.at, edit used)
        if not theirs.is_empty() { steps.push(:friend(sent.inviter, sent.at, theirs)) }
      }
      else => {}
    }
  }

  steps
}

// Returns each contact's exact part of `amount` with a half-life of a day, the last contact first.
fn spread(steps: [Node], amount: F64) -> List<(Contact, F64)> {
  whole = steps.sum(weight_of)
  steps.flat_map(step => {
    part = amount * weight_of(step) / whole
    match step {
      :ad(ad) => List.filled(1, (ad, part))
      :friend(_, _, theirs) => spread(theirs, part)
    }
  })
}

fn weight_of(step: Node) -> F64 {
  at = match step {
    :ad(ad) => ad.at
    :friend(_, invited_at, _) => invited_at
  }

  F64(1 << (at.seconds() / 86_400))
}

fn real_shares(history: [Event], rule: Rule) -> List<(Contact, Int)> {
  journey = journeys.assemble(state_of(history), entry, window)
  credit.divide(journey, rule, 24h).map(share => (share.contact, share.amount))
}

test "each rule agrees with the model" (seed: u64) {
  history = random_history(seed)
  var used = List<Event>()
  exact = spread(steps_before(history, [entry.token], entry.at, edit used), 1e6)

  ads = exact.map(((ad, _)) => ad)
  earliest = ads.sorted_by(ad => order_of(:contact(ad))).first_items(1).map(ad => (ad, 1_000_000))
  expect real_shares(history, :first) == earliest
  expect real_shares(history, :last) == ads.first_items(1).map(ad => (ad, 1_000_000))

  shares = real_shares(history, :recency)
  expect shares.size == exact.size
  for (ad, part) in exact {
    // Each of the five people on a chain can round by less than a unit.
    expect shares.any(((contact, amount)) => contact == ad and (F64(amount) - part).abs() < 5.0)
  }
}

test "the order of arrival and repeats change no share" (seed: u64, rule: Rule) {
  history = random_history(seed)
  var resent = history + history, rng = random.new(seed)
  rng.shuffle(edit resent)
  expect real_shares(resent, rule) == real_shares(history, rule)
}

test "no share changes when people invite themselves, or the entrant invites them back" (
  seed: u64,
  rule: Rule,
) {
  history = random_history(seed)
  var circles = List<Event>()
  for person in samples.people {
    for on in 0..10 {
      circles.extend([invite(person, person, on), invite(entry.token, person, on)])
    }
  }

  expect real_shares(history + circles, rule) == real_shares(history, rule)
}
