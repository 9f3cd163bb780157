// Why `search` finds just the contacts that reach.stet describes.
part of journeys

// ## It finds no others

spec fn is_behind_entry(leg: Leg, state: FilteredState, entry: Entry, window: Duration) -> Bool {
  every step in leg.steps {
    step is :contact(contact) and reach.is_behind(state, entry, window, contact)
  }
}

// A leg's position is at least the number of invitations between it and the entrant.
spec fn leads_to_entry(link: Link, state: FilteredState, entry: Entry) -> Bool {
  sent = link.invitation
  state.has_invitation(sent) and reach.leads_to(state, entry, sent.guest, sent.at, link.guest_leg)
}

proof fn chain_grows(link: Link, state: FilteredState, entry: Entry, hops: Size) {
  require leads_to_entry(link, state, entry), link.guest_leg < hops
  claim every at: Moment {
    if at <= link.invitation.at {
      reach.leads_to(state, entry, link.invitation.inviter, at, hops)
    }
  }

  allow_more_hops(state, entry, link.invitation.guest, link.invitation.at, link.guest_leg, hops - 1)
}

proof fn allow_more_hops(
  state: FilteredState,
  entry: Entry,
  token: Token,
  at: Moment,
  hops: Int,
  more: Int,
) {
  require hops <= more
  claim if reach.leads_to(state, entry, token, at, hops) {
    reach.leads_to(state, entry, token, at, more)
  }

  decreases max(hops, 0)

  if hops > 0 {
    prove every sent: Invitation {
      if reach.leads_to(state, entry, sent.guest, sent.at, hops - 1) {
        reach.leads_to(state, entry, sent.guest, sent.at, more - 1)
      }
    } by {
      allow_more_hops(state, entry, sent.guest, sent.at, hops - 1, more - 1)
    }
  }
}

// ## It misses none

spec fn is_covered(covered_until: Map<Token, Moment>, token: Token, at: Moment) -> Bool {
  covered_until.get(token) is some(until) and at <= until
}

// Each contact from a time that's covered is in a leg.
spec fn misses_no_contact(
  state: FilteredState,
  start: Moment,
  covered_until: Map<Token, Moment>,
  legs: [Leg],
) -> Bool {
  every ad: Contact {
    if state.has_contact(ad) and start <= ad.at and is_covered(covered_until, ad.token, ad.at) {
      any leg in legs { leg.has(ad) }
    }
  }
}

// If a guest is covered at the time of an invitation, so is its inviter, unless it's still waiting.
spec fn misses_no_invitation(
  state: FilteredState,
  start: Moment,
  covered_until: Map<Token, Moment>,
  waiting: [Link],
) -> Bool {
  every sent: Invitation {
    if state.has_invitation(sent)
        and start <= sent.at
        and is_covered(covered_until, sent.guest, sent.at) {
      is_covered(covered_until, sent.inviter, sent.at)
        or any link in waiting { link.invitation == sent }
    }
  }
}

// So once nothing is waiting, every chain is covered back to its start.
proof fn chain_is_covered(
  state: FilteredState,
  entry: Entry,
  start: Moment,
  covered_until: Map<Token, Moment>,
  token: Token,
  at: Moment,
  hops: Int,
) {
  require is_covered(covered_until, entry.token, entry.at)
  require misses_no_invitation(state, start, covered_until, [])
  claim if start <= at and reach.leads_to(state, entry, token, at, hops) {
    is_covered(covered_until, token, at)
  }

  decreases max(hops, 0)

  if hops > 0 {
    prove every sent: Invitation {
      if start <= sent.at and reach.leads_to(state, entry, sent.guest, sent.at, hops - 1) {
        is_covered(covered_until, sent.guest, sent.at)
      }
    } by {
      chain_is_covered(state, entry, start, covered_until, sent.guest, sent.at, hops - 1)
    }
  }
}

proof fn search_is_complete(
  state: FilteredState,
  entry: Entry,
  window: Duration,
  covered_until: Map<Token, Moment>,
) {
  require is_covered(covered_until, entry.token, entry.at)
  require misses_no_invitation(state, entry.at - window, covered_until, [])
  claim every ad: Contact {
    if reach.is_behind(state, entry, window, ad) { is_covered(covered_until, ad.token, ad.at) }
  } by {
    prove every chain: reach.Chain {
      if reach.leads_to(state, entry, ad.token, ad.at, chain.hops) {
        is_covered(covered_until, ad.token, ad.at)
      }
    } by {
      chain_is_covered(state, entry, entry.at - window, covered_until, ad.token, ad.at, chain.hops)
    }
  }
}
