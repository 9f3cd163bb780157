import ./samples { click, day, enter, invite, state_of, view }

test "an event that's sent twice is kept once" {
  history = [
    view("ann", "poster", 1),
    click("ann", "poster", 1),
    invite("ann", "bob", 2),
    enter("bob", "e1", 3),
  ]
  saved = state_of(history[..] + history)
  expect (saved.contacts.size(), saved.invitations.size(), saved.entries.size()) == (2, 1, 1)
}

test "a lookup finds one person's events, at both ends of the period and not beyond" {
  var saved = new()
  for on in -2..=2 {
    for token in [Token("an"), "ann", "anna"] {
      saved.add(view(token, "poster", on))
      saved.add(invite("bob", token, on))
    }
  }

  period = Period { first: day(-1), last: day(1) }
  expect saved.contacts_of("ann", period).map(contact => contact.at) == [day(-1), day(0), day(1)]
  expect saved.invitations_to("ann", period).map(invitation => invitation.at)
    == [day(-1), day(0), day(1)]
  expect saved.invitations_to("bob", period).is_empty()
}
