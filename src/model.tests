// Compares the rules with a slow, recursive model that's written from README.md's words, in small
// worlds that are full of ties and circles.
import random
import ./credit { Rule, Sharing }
import ./events { Campaign, Contact, Entry, Event, Invitation, Token }
import ./lookback { Lookback }
import ./samples { click, day, invite, journey_of, random_game, random_history, state_of, view }
import ./shares { Share }
import ./sweep

// Events fall on days 0 to 9, so some are too old for this entry and some too late.
const entry = Entry { token: "ann", at: day(8) }
const week = Lookback { window: 24h * 7 }

pub type Node = ad(Contact) | friend(sent: Invitation, steps: List<Node>)

pub fn order_of(event: Event) -> (Moment, Int, Text, Text) {
  match event {
    :invitation(sent) => (sent.at, 0, "{sent.inviter}", "{sent.guest}")
    :contact(ad) => (ad.at, if ad.kind is :view { 1 } else { 2 }, "{ad.campaign}", "{ad.token}")
    :entry(_, _) => panic("an entry isn't a step")
  }
}

// The entry is traced as if the views that don't count were absent.
pub fn steps_of(history: [Event], entered: Entry, lookback: Lookback) -> List<Node> {
  view_window = lookback.view_window else lookback.window
  recent =
    history.filter(event => not is_view(event) or order_of(event).0 >= entered.at - view_window)
  steps = trace_back(recent, entered, lookback.window)
  if lookback.prefers_clicks and ads_in(steps).any(ad => ad.kind is :click) {
    return trace_back(history.filter(event => not is_view(event)), entered, lookback.window)
  }

  steps
}

fn is_view(event: Event) -> Bool { event is :contact(ad) and ad.kind is :view }

fn trace_back(history: [Event], entered: Entry, window: Duration) -> List<Node> {
  var used = List<Event>()
  events = history.filter(event => event is not :entry(_, _)).sorted_by(order_of).reversed()
  steps_before(events, [entered.token], entered.at - window, entered.at, edit used)
}

// Returns the steps of the last person on a chain of invitations, latest first. Each event is used
// once, and nobody is on a chain twice.
fn steps_before(
  history: [Event],
  chain: [Token],
  start: Moment,
  until: Moment,
  edit used: List<Event>,
) -> List<Node> {
  token = chain[chain.size - 1]
  var steps = List<Node>()
  for event in history {
    if used.has(event) or not start <= order_of(event).0 <= until { continue }
    match event {
      :contact(ad) if ad.token == token => {
        used.push(event)
        steps.push(:ad(ad))
      }
      :invitation(sent) if sent.guest == token and not chain.has(sent.inviter) => {
        used.push(event)
        theirs = steps_before(history, chain + [sent.inviter], start, sent.at, edit used)
        if not theirs.is_empty() { steps.push(:friend(sent, theirs)) }
      }
      else => {}
    }
  }

  steps
}

// All of the steps' events, with each invitation followed by its inviter's.
pub fn events_in(steps: [Node]) -> List<Event> {
  steps.flat_map(step => match step {
    :ad(ad) => List.filled(1, Event.contact(ad))
    :friend(sent, theirs) => List.filled(1, Event.invitation(sent)) + events_in(theirs)
  })
}

// The contact that the last rule pays comes first.
pub fn ads_in(steps: [Node]) -> List<Contact> {
  events_in(steps).filter_map(event => if event is :contact(ad) { ad } else { none })
}

// Returns each contact's exact portion of `amount`, the last contact first.
fn spread(steps: [Node], amount: F64, sharing: Sharing) -> List<(Contact, F64)> {
  steps.flat_map(step => {
    portion = amount * fraction_for(step, steps, sharing)
    match step {
      :ad(ad) => List.filled(1, (ad, portion))
      :friend(_, theirs) => spread(theirs, portion, sharing)
    }
  })
}

fn fraction_for(step: Node, steps: [Node], sharing: Sharing) -> F64 {
  factor_for(step, sharing) / steps.sum(other => {
    doublings = F64((time_of(other) - time_of(step)).micros()) / F64(sharing.half_life.micros())
    factor_for(other, sharing) * F64(2.0).pow(doublings)
  })
}

fn factor_for(step: Node, sharing: Sharing) -> F64 { F64(percent_for(step, sharing)) / 100.0 }

fn percent_for(step: Node, sharing: Sharing) -> Int {
  if step is :ad(ad) and ad.kind is :view { sharing.view_weight } else { 100 }
}

fn time_of(step: Node) -> Moment {
  match step {
    :ad(ad) => ad.at
    :friend(sent, _) => sent.at
  }
}

fn real_shares(history: [Event], rule: Rule) -> List<(Contact, Int)> {
  journey = journey_of(history, entry, week)
  credit.divide(journey, rule, Sharing { half_life: 24h })
    .map(share => (share.contact, share.amount))
}

// The test of any entry and options, below, checks one person's split at a time. This one bounds
// how far a share drifts down a whole chain, in histories that have more invitations and more ties.
test "in a crowded history, each share is near its exact value, however long its chain" (
  seed: u64,
) {
  history = random_history(seed)
  sharing = Sharing { half_life: 24h }
  exact = spread(steps_of(history, entry, week), 1e6, sharing)

  ads = exact.map(((ad, _)) => ad)
  earliest = ads.sorted_by(ad => order_of(:contact(ad))).first_items(1).map(ad => (ad, 1_000_000))
  expect real_shares(history, :first) == earliest
  expect real_shares(history, :last) == ads.first_items(1).map(ad => (ad, 1_000_000))

  shares = real_shares(history, :recency)
  expect shares.size == exact.size
  for (ad, portion) in exact {
    // Each of the five people on a chain can round by less than a unit.
    expect shares.any(((contact, amount)) => contact == ad and (F64(amount) - portion).abs() < 5.0)
  }
}

fn amount_for(step: Node, shares: [Share]) -> Int {
  ads = ads_in([step])
  shares.filter(share => ads.has(share.contact)).sum(share => share.amount)
}

// Each step gets its exact portion of the pot, rounded down, or up if its remainder is among the
// largest.
fn expect_fair_split(steps: [Node], pot: Int, sharing: Sharing, shares: [Share]) {
  var amounts = List<Int>(), gains = List<F64>()
  for step in steps {
    amount = amount_for(step, shares)
    amounts.push(amount)
    gains.push(F64(amount) - F64(pot) * fraction_for(step, steps, sharing))
    if step is :friend(_, theirs) { expect_fair_split(theirs, amount, sharing, shares) }
  }

  expect amounts.sum() == pot

  // Two gains are over a unit apart only if moving a unit would be fairer. The real weights have 40
  // bits, which can cost a little more.
  expect gains.all(a => gains.all(b => a - b < 1.001))
}

test "for any entry and options, each rule pays as the model does, and each split is fair" (
  seed: u64,
) {
  game = random_game(seed)
  sharing = Sharing { ..game.options.sharing, decimals: 6 }
  for (_, entered) in game.entries() {
    journey = journey_of(game.history, entered, game.options.lookback)
    steps = steps_of(game.history, entered, game.options.lookback)
    whole = ads_in(steps).map(contact => Share { contact, amount: 1_000_000 })
    by_time = whole.sorted_by(share => order_of(:contact(share.contact)))
    expect credit.divide(journey, :first, sharing) == by_time.first_items(1)
    expect credit.divide(journey, :last, sharing) == whole.first_items(1)

    shares = credit.divide(journey, :recency, sharing)
    expect shares.size == whole.size
    if not steps.is_empty() { expect_fair_split(steps, 1_000_000, sharing, shares) }
  }
}

// Whether `a` weighs exactly as much as `b`, and is no older. It uses no floats. No view weighs
// less than a 100th, so nothing makes up for seven half-lives.
fn weighs_the_same(a: Node, b: Node, sharing: Sharing) -> Bool {
  [0, 1, 2, 3, 4, 5, 6].any(halvings => {
    time_of(a) - time_of(b) == sharing.half_life * halvings
      and percent_for(a, sharing) * Int(2).pow(halvings) == percent_for(b, sharing)
  })
}

// The order of ties in NOTES.md.
fn tie_order(step: Node) -> (Int, Moment, Text, Bool) {
  match step {
    :ad(ad) => (0, ad.at, "{ad.campaign}", ad.kind is :view)
    :friend(sent, _) => (1, sent.at, "{sent.inviter}", false)
  }
}

fn expect_ties_in_order(steps: [Node], sharing: Sharing, shares: [Share]) {
  in_order = steps.sorted_by(tie_order)
  for i, step in in_order {
    for next in in_order[i + 1..] {
      if weighs_the_same(step, next, sharing) or weighs_the_same(next, step, sharing) {
        expect 0 <= amount_for(step, shares) - amount_for(next, shares) <= 1
      }
    }

    if step is :friend(_, theirs) { expect_ties_in_order(theirs, sharing, shares) }
  }
}

// A few steps are whole half-lives apart, so they often weigh the same. A newer one, at any moment,
// makes their ages fractions of a half-life.
fn steps_that_may_tie(edit rng: random.Rng) -> List<Event> {
  at = entry.at - 1us * rng.below(48h.micros())
  var history: List<Event> = [:contact(Contact { token: "ann", kind: :view, campaign: "tv", at })]
  for friend in samples.people[1..3 + rng.below(3)] {
    campaign = Campaign("c{rng.below(2)}")
    on = 4 + rng.below(3)
    match rng.below(4) {
      0 => history.push(click("ann", campaign, on))
      1 => history.extend([view(friend, campaign, on), invite(friend, "ann", on)])
      else => history.push(view("ann", campaign, on))
    }
  }

  history
}

test "of two steps that weigh the same, the first in the order of ties gets a leftover unit" (
  seed: u64,
  any_weight: credit.ViewWeight,
) {
  var rng = random.new(seed)
  for history in List.filled_by(20, _ => steps_that_may_tie(edit rng)) + [random_history(seed)] {
    journey = journey_of(history, entry, week)
    for view_weight in [any_weight, 25, 50, 100] {
      sharing = Sharing { view_weight, half_life: 24h }
      shares = credit.divide(journey, :recency, sharing)
      expect_ties_in_order(steps_of(history, entry, week), sharing, shares)
    }
  }
}

// UNCLAIMED seldom needs a sweep in games as small as these, so this asks for one.
test "a sweep finds the entries that have no steps in the model" (seed: u64) {
  game = random_game(seed)
  saved = state_of(game.history)
  entries = game.entries().map(((_, entered)) => entered)
  expect sweep.find_unclaimed(saved.without(Set()), game.options.lookback) == Set.of(
    entries.filter(entered => steps_of(game.history, entered, game.options.lookback).is_empty())
  )
}

// Rounds each amount to its nearest unit. Then, until they add up, it moves the one that's closest
// to halfway.
fn round_to_sum(exact: [Int], sum: Int, unit: Int) -> List<Int> {
  var amounts = exact.map(amount => (amount + unit / 2) / unit * unit)
  while amounts.sum() != sum {
    gains = List.filled_by(exact.size, i => (amounts[i] - exact[i], i)).sorted()
    if amounts.sum() < sum {
      amounts[gains[0].1] += unit
    } else {
      amounts[gains[gains.size - 1].1] -= unit
    }
  }

  amounts
}

fn shares_for(name: Campaign, shares: [Share]) -> List<Share> {
  shares.filter(share => share.contact.campaign == name)
}

fn part_for(name: Campaign, shares: [Share]) -> Int {
  shares_for(name, shares).sum(share => share.amount)
}

// The campaigns' parts are rounded first, and then each one's shares.
pub fn rounded(unrounded: [Share], decimals: Int, entrant: Token) -> List<Share> {
  if unrounded.is_empty() { return [] }
  unit = Int(10).pow(6 - decimals)
  by_time = unrounded.sorted_by(share => order_of(:contact(share.contact)))
  exact = by_time.filter(share => share.contact.token == entrant)
    + by_time.filter(share => share.contact.token != entrant)

  var names = List<Campaign>(), shares = List<Share>()
  for share in exact { names.push_unique(share.contact.campaign) }
  for i, part in round_to_sum(names.map(name => part_for(name, exact)), 1_000_000, unit) {
    own = shares_for(names[i], exact)
    for j, amount in round_to_sum(own.map(share => share.amount), part, unit) {
      shares.push(Share { contact: own[j].contact, amount })
    }
  }

  shares
}

test "rounding agrees with the model, and no parts, or shares of one, could be nearer" (seed: u64) {
  game = random_game(seed)
  for (_, entered) in game.entries() {
    journey = journey_of(game.history, entered, game.options.lookback)
    unrounded = credit.divide(journey, :recency, Sharing { ..game.options.sharing, decimals: 6 })
    exact = by_contact(unrounded)
    for decimals in 0..=6 {
      shares = credit.divide(journey, :recency, Sharing { ..game.options.sharing, decimals })
      expect by_contact(shares) == by_contact(rounded(unrounded, decimals, entered.token))

      names = shares.map(share => share.contact.campaign)
      expect_nearest(
        names.map(name => part_for(name, shares) - part_for(name, unrounded)),
        decimals,
      )
      for name in names {
        gains = shares_for(name, shares).map(share => share.amount - exact[share.contact])
        expect_nearest(gains, decimals)
      }
    }
  }
}

fn expect_nearest(gains: [Int], decimals: Int) {
  expect gains.all(a => gains.all(b => a - b <= Int(10).pow(6 - decimals)))
}

fn by_contact(shares: [Share]) -> Map<Contact, Int> {
  Map.of(shares, share => (share.contact, share.amount))
}

test "the order of arrival and repeats change no share" (seed: u64, rule: Rule) {
  history = random_history(seed)
  var resent = history + history, rng = random.new(seed)
  rng.shuffle(edit resent)
  expect real_shares(resent, rule) == real_shares(history, rule)
}

test "no share changes when people invite themselves, or the entrant invites them back" (
  seed: u64,
  rule: Rule,
) {
  history = random_history(seed)
  var circles = List<Event>()
  for person in samples.people {
    for on in 0..10 {
      circles.extend([invite(person, person, on), invite(entry.token, person, on)])
    }
  }

  expect real_shares(history + circles, rule) == real_shares(history, rule)
}

// The invitations from which a chain reaches the entrant without passing anyone twice.
fn on_open_chains(history: [Event], chain: [Token], until: Moment) -> List<Event> {
  var found = List<Event>()
  for event in history {
    :invitation(sent) = event else continue
    if sent.guest == chain.last() and sent.at <= until and not chain.has(sent.inviter) {
      found.push(event)
      found.append(on_open_chains(history, chain + [sent.inviter], sent.at))
    }
  }

  found
}

test "an invitation that only closes a circle changes no share" (seed: u64, rule: Rule) {
  history = random_history(seed)
  useful = on_open_chains(history, [entry.token], entry.at)
  trimmed = history.filter(event => event is :contact(_) or useful.has(event))
  expect real_shares(history, rule) == real_shares(trimmed, rule)
}
