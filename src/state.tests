import ./samples { click, day, enter, invite, state_of, view }

test "an event that's sent twice is kept once" {
  history = [
    view("ann", "poster", 1),
    click("ann", "poster", 1),
    invite("ann", "bob", 2),
    enter("bob", "e1", 3),
  ]
  saved = state_of(history[..] + history)
  expect (saved.contacts.size(), saved.invitations.size(), saved.entries.size()) == (2, 1, 1)
}

test "a lookup finds one person's events, at both ends of the period and not beyond" {
  var saved = new()
  for on in -2..=2 {
    for token in [Token("an"), "ann", "anna"] {
      saved.add(view(token, "poster", on))
      saved.add(invite("bob", token, on))
    }
  }

  period = Period { first: day(-1), last: day(1) }
  expect saved.contacts_of("ann", period).map(contact => contact.at) == [day(-1), day(0), day(1)]
  expect saved.invitations_to("ann", period).map(invitation => invitation.at)
    == [day(-1), day(0), day(1)]
  expect saved.invitations_to("bob", period).is_empty()
}

fn is_allowed(make_edit: fn(edit State) fails Rejection) -> Bool {
  before = state_of([view("ann", "poster", 1), invite("ann", "bob", 2), enter("bob", "e1", 3)])
  var after = copy before, tx = saved_state.fake_tx("", Moment.epoch())
  make_edit(edit after)
  saved_state.run_rules(before, after, edit tx)
  tx.broken_rule is none
}

test "the store refuses a change that loses or rewrites an event" {
  expect is_allowed(saved => saved.add(view("ann", "poster", each(1, 2))))
  expect not is_allowed(saved => saved.contacts.remove(("ann", day(1), "poster", "view")))
  expect not is_allowed(saved => saved.invitations.remove(("bob", day(2), "ann")))
  expect not is_allowed(saved => saved.entries.put("e1", Entry { token: "cy", at: day(3) }))
}
