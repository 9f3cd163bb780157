import ./events { Event }
import ./samples { click, day, invite, journey_of, view }

// Describes the steps before an entry of Ann's on day 40, whose window begins on day 10.
fn steps_of(history: [Event], lookback: Lookback = Lookback {}) -> List<Text> {
  found = journey_of(history, Entry { token: "ann", at: day(40) }, lookback)
  expect found.is_claimed() == not found.steps().is_empty()
  found.steps().sorted_by(step => step.at()).map(step => match step {
    :contact(contact) => "{contact.token}:{contact.campaign}"
    :invitation(invitation, _) => "{invitation.inviter}>{invitation.guest}"
  })
}

test "both ends of the window are inside it" {
  history = [
    view("ann", "old", 9),
    view("ann", "oldest", 10),
    click("ann", "newest", 40),
    click("ann", "late", 41),
  ]
  expect steps_of(history) == ["ann:oldest", "ann:newest"]
}

test "invitations are followed back to their source" {
  history = [view("cy", "poster", 11), invite("cy", "bob", 12), invite("bob", "ann", 13)]
  expect steps_of(history) == ["cy:poster", "cy>bob", "bob>ann"]
}

test "a friend passes on only what came before the invitation, and inside the entry's window" {
  history = [
    view("bob", "old", 9),
    view("bob", "poster", 11),
    invite("bob", "ann", 12),
    view("bob", "later", 13),
  ]
  expect steps_of(history) == ["bob:poster", "bob>ann"]
}

test "an invitation is passed over if it leads to no ad, comes too late or was sent by the entrant" {
  expect steps_of([invite("cy", "bob", 11), invite("bob", "ann", 12)]) == []
  expect steps_of([view("bob", "poster", 11), invite("bob", "ann", 41)]) == []
  expect steps_of([view("bob", "poster", 11), invite("ann", "bob", 12)]) == []
}

test "a circle adds no step, even if it all happens at one moment" {
  expect steps_of([view("ann", "poster", 11), invite("ann", "ann", 12)]) == ["ann:poster"]
  expect steps_of([view("ann", "poster", 40), invite("ann", "bob", 40), invite("bob", "ann", 40)])
    == ["ann:poster"]

  among_friends = [
    view("bob", "poster", 11),
    invite("bob", "cy", 12),
    invite("cy", "bob", 13),
    invite("bob", "ann", 14),
  ]
  expect steps_of(among_friends) == ["bob:poster", "bob>ann"]
}

test "a contact that two chains lead to is a step once, and none is missed" {
  history = [
    view("cy", "poster", 11),
    invite("cy", "bob", 12),
    view("cy", "banner", 13),
    invite("cy", "ann", 14),
    invite("bob", "ann", 15),
  ]
  expect steps_of(history) == ["cy:poster", "cy>bob", "cy:banner", "cy>ann", "bob>ann"]
}

test "a view's age is measured at the entry, and clicks and invitations may be older" {
  history = [
    click("cy", "radio", 10),
    invite("cy", "ann", 11),
    view("bob", "old", 34),
    view("bob", "oldest", 35),
    invite("bob", "ann", 36),
  ]
  expect steps_of(history, Lookback { view_window: 24h * 5 })
    == ["cy:radio", "cy>ann", "bob:oldest", "bob>ann"]
  expect steps_of(history, Lookback { view_window: 24h * 4 }) == ["cy:radio", "cy>ann"]
}

test "a click sets views aside just if it could earn from the entry" {
  history = [view("ann", "banner", 20), invite("cy", "bob", 15), invite("bob", "ann", 30)]
  lookback = Lookback { prefers_clicks: true }
  expect steps_of(history[..] + [click("cy", "radio", 10)], lookback)
    == ["cy:radio", "cy>bob", "bob>ann"]

  useless = each(
    click("ann", "old", 9),
    click("ann", "late", 41),
    click("cy", "after-inviting", 16),
    click("di", "strangers", 20),
  )
  expect steps_of(history[..] + [useless], lookback) == ["ann:banner"]
}
