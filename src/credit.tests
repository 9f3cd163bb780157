import ./events { Entry, Event, Token }
import ./lookback { Lookback }
import ./samples { click, day, invite, journey_of, view }

// Describes the shares of an entry of Ann's on day 40, whose window begins on day 10.
fn shares_of(
  history: [Event],
  rule: Rule,
  half_life: HalfLife = 24h,
  view_weight: ViewWeight = 100,
  decimals: Decimals = 6,
) -> List<Text> {
  journey = journey_of(history, Entry { token: "ann", at: day(40) }, Lookback {})
  divide(journey, rule, Sharing { half_life, view_weight, decimals })
    .map(share => "{share.contact.campaign} {share.amount}")
    .sorted()
}

test "each rule has its own winner" {
  history = [view("ann", "poster", 37), view("ann", "radio", 38), click("ann", "banner", 39)]
  expect shares_of(history, :first) == ["poster 1000000"]
  expect shares_of(history, :last) == ["banner 1000000"]

  // These are 4, 1 and 2 sevenths. The unit that's left goes to the largest remainder.
  expect shares_of(history, :recency) == ["banner 571429", "poster 142857", "radio 285714"]
}

test "contacts outside the window earn nothing" {
  expect shares_of([view("ann", "old", 9), click("ann", "late", 41)], each(Rule.all)) == []
}

test "an invitation's share is divided again among the inviter's steps" {
  history = [
    view("bob", "poster", 20),
    view("bob", "radio", 21),
    view("ann", "banner", 30),
    invite("bob", "ann", 32),
  ]
  expect shares_of(history, :first) == ["poster 1000000"]
  expect shares_of(history, :last) == ["radio 1000000"]
  expect shares_of(history, :recency) == ["banner 200000", "poster 266667", "radio 533333"]
}

test "an invitation that leads to no ad takes nothing from the others" {
  history = [invite("bob", "ann", 11), view("ann", "banner", 30), invite("cy", "ann", 39)]
  expect shares_of(history, each(Rule.all)) == ["banner 1000000"]
}

test "inviting each other doesn't make an old ad count again" {
  ads = [view("ann", "poster", 20), view("ann", "banner", 22)]
  circle = [invite("ann", "bob", 21), invite("bob", "ann", 39)]
  rule = each(Rule.all)
  expect shares_of(ads[..] + circle, rule) == shares_of(ads, rule)
}

test "a circle between two friends can move credit, by opening a new chain" {
  history = [
    view("bob", "poster", 11),
    view("cy", "banner", 11),
    invite("cy", "ann", 14),
    invite("bob", "ann", 15),
  ]
  circle = [invite("bob", "cy", 12), invite("cy", "bob", 13)]
  expect shares_of(history, :last) == ["poster 1000000"]
  expect shares_of(history[..] + circle, :last) == ["banner 1000000"]

  // It's Cy's invitation that moves it. Bob's only closes the circle.
  rule = each(Rule.all)
  expect shares_of(history[..] + circle, rule) == shares_of(history[..] + circle[1..], rule)
}

test "at one moment, a view comes before a click, and one's own contact after an invitation" {
  history = [
    click("ann", "a", 20),
    view("ann", "b", 20),
    view("bob", "c", 20),
    invite("bob", "ann", 20),
  ]
  expect shares_of(history, :first) == ["b 1000000"]
  expect shares_of(history, :last) == ["a 1000000"]
  expect shares_of(history, :recency) == ["a 333334", "b 333333", "c 333333"]
}

test "if remainders tie, the leftover unit goes to a contact before an invitation, then by name" {
  history = [
    view("bob", "b", 20),
    invite("bob", "ann", 20),
    view("cy", "a", 20),
    invite("cy", "ann", 20),
  ]
  expect shares_of(history[..] + [view("ann", "z", 20)], :recency)
    == ["a 333333", "b 333333", "z 333334"]
  expect shares_of(history[..] + [view("di", "z", 20), invite("di", "ann", 20)], :recency)
    == ["a 333333", "b 333334", "z 333333"]
}

test "a tiny half-life still gives out a whole entry" {
  history = [view("ann", "poster", 10), view("ann", "banner", 11)]
  expect shares_of(history, :recency, 1s) == ["banner 1000000", "poster 0"]
}

test "a view weighs less among an inviter's steps too, but the invitation doesn't" {
  history = [
    view("bob", "poster", 20),
    click("bob", "radio", 20),
    invite("bob", "ann", 30),
    view("ann", "banner", 30),
  ]
  expect shares_of(history, :recency, view_weight: 25)
    == ["banner 200000", "poster 160000", "radio 640000"]

  rule = each(Rule.first, Rule.last)
  expect shares_of(history, rule, view_weight: 1) == shares_of(history, rule)
}

// Each share is a third of a unit over a whole number.
test "if a view's remainder ties with a click's, the earlier step gets the leftover unit" {
  views = [view("ann", "b", 20), view("ann", "c", 20)]
  expect shares_of(views[..] + [click("ann", "a", 20)], :recency, view_weight: 10)
    == ["a 833334", "b 83333", "c 83333"]
  expect shares_of(views[..] + [click("ann", "z", 20)], :recency, view_weight: 10)
    == ["b 83334", "c 83333", "z 833333"]
}

// ## Rounding

test "each share goes to its nearest unit, if those add up to an entry" {
  history = [view("ann", "a", 37), view("ann", "b", 38), click("ann", "c", 39)]
  expect shares_of(history, :recency, decimals: 0) == ["a 0", "b 0", "c 1000000"]
  expect shares_of(history, :recency, decimals: 1) == ["a 100000", "b 300000", "c 600000"]
  expect shares_of(history, :recency, decimals: 4) == ["a 142900", "b 285700", "c 571400"]

  rule = each(Rule.first, Rule.last)
  expect shares_of(history, rule, decimals: each(0..6)) == shares_of(history, rule)
}

test "an entry is shared in full even if the nearest units add up to less or more" {
  thirds = [view("ann", "a", 20), view("ann", "b", 20), view("ann", "c", 20)]
  expect shares_of(thirds, :recency, decimals: 2) == ["a 340000", "b 330000", "c 330000"]
  expect shares_of(thirds, :recency, decimals: 0) == ["a 1000000", "b 0", "c 0"]
  expect shares_of(thirds[..2], :recency, decimals: 0) == ["a 1000000", "b 0"]
}

// The invitation has two thirds of the entry, but each of Bob's contacts has less than Ann's.
test "friends' contacts are rounded along with the entrant's, and not by invitation" {
  history = [
    view("bob", "a", 20),
    view("bob", "b", 20),
    view("bob", "c", 20),
    view("ann", "z", 30),
    invite("bob", "ann", 31),
  ]
  expect shares_of(history, :recency, decimals: 0) == ["a 0", "b 0", "c 0", "z 1000000"]
}

test "in a tie, the entrant's contact is rounded up before a friend's, and then the earlier one" {
  history = each<List<Event>>(
    [view("bob", "a", 15), invite("bob", "ann", 20), click("ann", "z", 20)],
    [view("bob", "a", 16), invite("bob", "ann", 20), view("cy", "z", 15), invite("cy", "ann", 20)],
    [view("cy", "a", 16), invite("cy", "ann", 20), view("bob", "z", 15), invite("bob", "ann", 20)],
    [click("ann", "a", 20), view("ann", "z", 20)],
  )
  expect shares_of(history, :recency) == ["a 500000", "z 500000"]
  expect shares_of(history, :recency, decimals: 0) == ["a 0", "z 1000000"]
}
