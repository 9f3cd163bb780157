// Assembles the steps before an entry: the entrant's own, then those of each friend who invited
// them, and so on back to the source.
part proofs/search

import ./events { Contact, Entry, Invitation, Period, Token }
import ./lookback { Lookback, Window }
import ./reach
import ./state { FilteredState }

// An invitation's `source` is the position of the leg that holds its inviter's steps.
pub type Step = contact(Contact) | invitation(invitation: Invitation, source: Size)

pub fn Step.at(self) -> Moment {
  match self {
    :contact(contact) => contact.at
    :invitation(invitation, _) => invitation.at
  }
}

pub fn Step.is_view(self) -> Bool { self is :contact(Contact { kind: :view, .. }) }
fn Step.is_click(self) -> Bool { self is :contact(Contact { kind: :click, .. }) }

// Steps go in order of time. At one moment, invitations come before views, and views before clicks.
// Names settle the rest, so that the order of arrival never does.
pub fn Step.order(self) -> (Moment, Int, Text, Token) {
  match self {
    :invitation(Invitation { inviter, guest, at }, _) => (at, 0, Text(inviter), guest)
    :contact(Contact { token, kind: :view, campaign, at }) => (at, 1, Text(campaign), token)
    :contact(Contact { token, kind: :click, campaign, at }) => (at, 2, Text(campaign), token)
  }
}

// One person's steps in one period, in no particular order.
pub data Leg { token: Token, period: Period, steps: List<Step> }

// The legs form a tree, whose root is the entrant's leg at position 0. It's kept in a flat list
// because a chain of invitations can be too long for recursion. A leg that leads to no ad has no
// steps, and no invitation refers to it.
pub type Journey {
  pub readonly entry: Entry,
  pub readonly window: Window,
  pub readonly legs: List<Leg>,
  pub readonly reads: Int,  // how many events were read to assemble it
}
  claim @legs.size > 0
  // No contact is after the entry, or before its lookback window.
  claim every leg in @legs {
    is_in_window(leg, @entry, @window) and owns_its_contacts(leg)
  }
  // Nobody's contacts from one moment are in two legs.
  claim are_disjoint(@legs)
  // Nor is a contact in one leg twice.
  claim every leg in @legs { repeats_no_contact(leg) }
  // Invitations only lead onward, so never in a circle.
  claim lead_onward(@legs)

pub spec fn Leg.has(self, contact: Contact) -> Bool { @steps.has(:contact(contact)) }

pub spec fn Journey.has(self, contact: Contact) -> Bool {
  any leg in @legs { leg.has(contact) }
}

spec fn is_in_window(leg: Leg, entry: Entry, window: Duration) -> Bool {
  entry.at - window <= leg.period.first and leg.period.last <= entry.at
}

spec fn owns_its_contacts(leg: Leg) -> Bool {
  every step in leg.steps {
    if step is :contact(contact) {
      contact.token == leg.token and leg.period.first <= contact.at <= leg.period.last
    }
  }
}

spec fn repeats_no_contact(leg: Leg) -> Bool {
  every j in 0..leg.steps.size {
    every i in 0..j {
      if leg.steps[j] is :contact(_) { leg.steps[i] != leg.steps[j] }
    }
  }
}

spec fn names_none_of(tokens: Set<Token>, leg: Leg) -> Bool {
  every step in leg.steps {
    match step {
      :contact(contact) => not tokens.has(contact.token)
      :invitation(sent, _) => not tokens.has(sent.inviter) and not tokens.has(sent.guest)
    }
  }
}

spec fn are_disjoint(legs: [Leg]) -> Bool {
  every j in 0..legs.size {
    every i in 0..j {
      if legs[i].token == legs[j].token { legs[i].period.last < legs[j].period.first }
    }
  }
}

spec fn lead_onward(legs: [Leg]) -> Bool {
  every i in 0..legs.size {
    every step in legs[i].steps {
      if step is :invitation(_, source) { i < source < legs.size and legs[source].steps.size > 0 }
    }
  }
}

// An invitation, and the position of the leg in which its guest got it.
data Link { invitation: Invitation, guest_leg: Size }

pub fn assemble(state: FilteredState, entry: Entry, lookback: Lookback) -> Journey {
  claim result.entry == entry and result.window == lookback.window

  // It has each contact that may earn from the entry, and no other. One is enough for a claim.
  claim every contact: Contact {
    result.has(contact) == reach.may_earn(state, entry, lookback, contact)
  }

  claim result.is_claimed() == reach.can_be_claimed(state, entry, lookback)

  // No view is older than the view window, or competes with a click that's preferred.
  claim every ad: Contact {
    if result.has(ad) and ad.kind is :view {
      entry.at - ad.at <= (lookback.view_window else lookback.window)
        and not (lookback.prefers_clicks and reach.has_click_behind(state, entry, lookback.window))
    }
  }

  // A discount costs no click its place, and only a shorter view window can cost the entry its
  // claim.
  claim every ad: Contact {
    if ad.kind is :click {
      result.has(ad) == reach.is_behind(state, entry, lookback.window, ad)
    }
  }

  claim if (lookback.view_window else lookback.window) >= lookback.window {
    result.is_claimed() == any ad: Contact { reach.is_behind(state, entry, lookback.window, ad) }
  }

  // No credit can go to a left-out token's contacts, or through its invitations.
  claim every leg in result.legs { names_none_of(state.left_out, leg) }

  // The search doesn't depend on the contacts that it finds, so dropping views afterward is the
  // same as if they were absent.
  var Found { legs, followed, reads } = search(state, entry, lookback.window)
  prove has_click(legs) == reach.has_click_behind(state, entry, lookback.window)
  drop_views(edit legs, entry, lookback)
  prove every leg in legs { is_behind_entry(leg, state, entry, lookback.window) }
  prove (any leg in legs { leg.steps.size > 0 }) == reach.can_be_claimed(state, entry, lookback)
  add_invitations(edit legs, followed)
  Journey { entry, window: lookback.window, legs, reads }
}

// What a search finds behind an entry.
data Found {
  legs: List<Leg>,       // with only contacts for steps
  followed: List<Link>,  // `followed[i]` led to `legs[i + 1]`
  reads: Int,            // how many events were read
}

// If several chains of invitations lead to one step, it goes with the chain that reached the
// entrant last.
fn search(state: FilteredState, entry: Entry, window: Window) -> Found {
  claim result.legs.size == result.followed.size + 1 and are_disjoint(result.legs)
  claim every leg in result.legs { is_in_window(leg, entry, window) and owns_its_contacts(leg) }
  claim every leg in result.legs { repeats_no_contact(leg) }
  claim every leg in result.legs { is_behind_entry(leg, state, entry, window) }
  claim every i in 0..result.followed.size { result.followed[i].guest_leg <= i }
  claim every link in result.followed { state.has_invitation(link.invitation) }
  claim every contact: Contact {
    (any leg in result.legs { leg.has(contact) }) == reach.is_behind(state, entry, window, contact)
  }

  period = entry.period_before(window)
  var legs: List<Leg> = [read_leg(state, entry.token, period)]
  var covered_until = Map.of_pairs([(entry.token, entry.at)])
  var waiting = links_into(state, legs[0], 0)  // a stack, with the latest invitation on top
  var followed = List<Link>()
  var links_read = 0

  while waiting.pop() is some(link) {
    invariant legs.size == followed.size + 1 and lead_onward(legs) and are_disjoint(legs)
    invariant every leg in legs { is_in_window(leg, entry, window) and owns_its_contacts(leg) }
    invariant every leg in legs { repeats_no_contact(leg) }
    invariant every leg in legs {
      covered_until.get(leg.token) is some(until) and leg.period.last <= until
    }

    invariant every other in waiting {
      other.guest_leg < legs.size and other.invitation.at <= entry.at
    }

    invariant every _, until in covered_until { period.first <= until }
    invariant every other in waiting { period.first <= other.invitation.at }
    invariant every i in 0..followed.size { followed[i].guest_leg <= i }
    invariant every other in followed { state.has_invitation(other.invitation) }

    // All that's been found leads to the entry, and nothing from a covered time has been missed.
    invariant every leg in legs { is_behind_entry(leg, state, entry, window) }
    invariant every other in waiting { leads_to_entry(other, state, entry) }
    invariant is_covered(covered_until, entry.token, entry.at)
    invariant misses_no_contact(state, period.first, covered_until, legs)
    invariant misses_no_invitation(state, period.first, covered_until, waiting)

    Invitation { inviter, at, .. } = link.invitation
    links_read += 1

    // Times never rise along a chain, so a circle comes back to a time that's covered, and ends.
    covered = covered_until.get(inviter)
    if covered is some(until) and at <= until { continue }

    proof chain_grows(link, state, entry, legs.size)
    first = if covered is some(until) { until + 1us } else { period.first }
    leg = read_leg(state, inviter, Period { first, last: at })
    covered_until[inviter] = at
    waiting.append(links_into(state, leg, legs.size))
    legs.push(leg)
    followed.push(link)
  }

  proof search_is_complete(state, entry, window, covered_until)
  reads = links_read + legs.sum(leg => leg.steps.size)
  Found { legs, followed, reads }
}

fn read_leg(state: FilteredState, token: Token, period: Period) -> Leg {
  claim result.token == token and result.period == period
  claim owns_its_contacts(result) and repeats_no_contact(result)
  claim every step in result.steps { step is :contact(ad) and state.has_contact(ad) }
  claim every ad: Contact {
    if state.has_contact(ad) and ad.token == token and period.has(ad.at) { result.has(ad) }
  }

  Leg {
    token,
    period,
    steps: state.contacts_of(token, period).map(contact => Step.contact(contact)),
  }
}

fn links_into(state: FilteredState, leg: Leg, position: Size) -> List<Link> {
  claim every link in result {
    link.guest_leg == position
      and state.has_invitation(link.invitation)
      and link.invitation.guest == leg.token
      and leg.period.has(link.invitation.at)
  }

  claim every sent: Invitation {
    if state.has_invitation(sent) and sent.guest == leg.token and leg.period.has(sent.at) {
      any link in result { link.invitation == sent }
    }
  }

  state.invitations_to(leg.token, leg.period)
    .map(invitation => Link { invitation, guest_leg: position })
}

fn drop_views(edit legs: List<Leg>, entry: Entry, lookback: Lookback) {
  claim cover_the_same(legs, old legs) and gain_only([], legs, old legs)
  claim every i in 0..legs.size {
    if repeats_no_contact((old legs)[i]) { repeats_no_contact(legs[i]) }
  }

  claim every i in 0..legs.size {
    every ad: Contact {
      legs[i].has(ad)
        == ((old legs)[i].has(ad) and reach.passes(lookback, ad, entry, has_click(old legs)))
    }
  }

  if lookback.prefers_clicks and legs.any(leg => leg.steps.any(step => step.is_click())) {
    for edit leg in legs { leg.steps.retain(step => not step.is_view()) }
  } else if lookback.view_window is some(view_window) {
    oldest = entry.at - view_window
    for edit leg in legs {
      leg.steps.retain(step => not step.is_view() or step.at() >= oldest)
    }
  }
}

spec fn has_click(legs: [Leg]) -> Bool {
  any ad: Contact {
    ad.kind is :click and any leg in legs { leg.has(ad) }
  }
}

// Makes a step of each invitation that leads to an ad. It starts from the end, so that a leg is
// complete before it's tested.
fn add_invitations(edit legs: List<Leg>, followed: [Link]) {
  proved require legs.size == followed.size + 1 and lead_onward(legs)
  proved require every i in 0..followed.size { followed[i].guest_leg <= i }
  proved require every leg in legs { owns_its_contacts(leg) and repeats_no_contact(leg) }
  claim cover_the_same(legs, old legs) and lead_onward(legs)
  claim every leg in legs { owns_its_contacts(leg) and repeats_no_contact(leg) }
  claim have_the_same_contacts(legs, old legs) and gain_only(followed, legs, old legs)
  claim (legs[0].steps.size > 0) == any leg in old legs { leg.steps.size > 0 }

  for i, link in reverse followed {
    invariant (any j in 0..=i { legs[j].steps.size > 0 })
      == any leg in old legs { leg.steps.size > 0 }

    if not legs[i + 1].steps.is_empty() {
      legs[link.guest_leg].steps.push(:invitation(link.invitation, i + 1))
    }
  }
}

spec fn cover_the_same(a: [Leg], b: [Leg]) -> Bool {
  a.size == b.size
    and every i in 0..a.size { a[i].token == b[i].token and a[i].period == b[i].period }
}

spec fn have_the_same_contacts(a: [Leg], b: [Leg]) -> Bool {
  a.size == b.size and every i in 0..a.size {
    every ad: Contact { a[i].has(ad) == b[i].has(ad) }
  }
}

spec fn gain_only(links: [Link], after: [Leg], before: [Leg]) -> Bool {
  after.size == before.size and every i in 0..after.size {
    every step in after[i].steps {
      before[i].steps.has(step)
        or (step is :invitation(sent, _) and any link in links { link.invitation == sent })
    }
  }
}

// Whether any campaign can claim the entry.
pub fn Journey.is_claimed(self) -> Bool { not @legs[0].steps.is_empty() }

pub fn Journey.steps(self) -> List<Step> { @legs.flat_map(leg => leg.steps) }

pub fn Journey.contacts(self) -> List<Contact> {
  claim every contact in result { @entry.at - @window <= contact.at <= @entry.at }
  claim every contact: Contact { result.has(contact) == @has(contact) }

  var found = List<Contact>()
  for leg in @legs {
    spec before = found
    for done, step in leg.steps {
      invariant every contact: Contact {
        found.has(contact) == (before.has(contact) or leg.steps[..done].has(:contact(contact)))
      }

      if step is :contact(contact) { found.push(contact) }
    }
  }

  found
}
