// Why the sweep finds just the entries that reach.stet says nobody can claim.
part of sweep

spec fn files_each_invitation(sent: Sent, state: FilteredState) -> Bool {
  (every inviter, invitations in sent {
    is_in_order(invitations, one => one.at)
      and every one in invitations { one.inviter == inviter and state.has_invitation(one) }
  })
    and every one: Invitation {
      if state.has_invitation(one) {
        sent.get(one.inviter) is some(invitations) and invitations.has(one)
      }
    }
}

// ## An entry that's reached is claimed

// Whatever this person leads to from this moment, the ad does too.
spec fn passes_on(state: FilteredState, ad: Contact, token: Token, at: Moment) -> Bool {
  every entry: Entry {
    if reach.has_chain(state, entry, token, at) { reach.has_chain(state, entry, ad.token, ad.at) }
  }
}

proof fn passes_on_to_guests(state: FilteredState, ad: Contact, token: Token, at: Moment) {
  require passes_on(state, ad, token, at)
  claim every sent: Invitation {
    if state.has_invitation(sent) and sent.inviter == token and at <= sent.at {
      passes_on(state, ad, sent.guest, sent.at)
    }
  } by {
    prove every entry: Entry {
      if reach.has_chain(state, entry, sent.guest, sent.at) {
        reach.has_chain(state, entry, token, at)
      }
    } by {
      prove every chain: reach.Chain {
        if reach.leads_to(state, entry, sent.guest, sent.at, chain.hops) {
          reach.has_chain(state, entry, token, at)
        }
      } by {
        reach.is_a_chain(state, entry, token, at, reach.Chain { hops: max(chain.hops, 0) + 1 })
      }
    }
  }
}

// ## An entry that's claimed is reached

// If an inviter is reached at the time of an invitation, so is its guest, unless that's still
// waiting.
spec fn misses_no_guest(
  state: FilteredState,
  reached: Reached,
  waiting: [(Token, Moment)],
) -> Bool {
  every sent: Invitation {
    if state.has_invitation(sent) and is_reached(reached, sent.inviter, sent.at) {
      is_reached(reached, sent.guest, sent.at) or waiting.has((sent.guest, sent.at))
    }
  }
}

proof fn chain_is_reached(
  state: FilteredState,
  reached: Reached,
  entry: Entry,
  token: Token,
  at: Moment,
  hops: Int,
) {
  require misses_no_guest(state, reached, [])
  claim if is_reached(reached, token, at) and reach.leads_to(state, entry, token, at, hops) {
    is_reached(reached, entry.token, entry.at)
  }

  decreases max(hops, 0)

  if hops > 0 {
    prove every sent: Invitation {
      if is_reached(reached, sent.guest, sent.at)
          and reach.leads_to(state, entry, sent.guest, sent.at, hops - 1) {
        is_reached(reached, entry.token, entry.at)
      }
    } by {
      chain_is_reached(state, reached, entry, sent.guest, sent.at, hops - 1)
    }
  }
}

proof fn every_chain_is_reached(state: FilteredState, reached: Reached, entry: Entry) {
  require misses_no_guest(state, reached, [])
  claim every ad: Contact {
    if is_reached(reached, ad.token, ad.at) and reach.has_chain(state, entry, ad.token, ad.at) {
      is_reached(reached, entry.token, entry.at)
    }
  } by {
    prove every chain: reach.Chain {
      if reach.leads_to(state, entry, ad.token, ad.at, chain.hops) {
        is_reached(reached, entry.token, entry.at)
      }
    } by {
      chain_is_reached(state, reached, entry, ad.token, ad.at, chain.hops)
    }
  }
}

// The ads from `first` on have been spread, and no others.
spec fn has_spread(state: FilteredState, reached: Reached, ads: [Contact], first: Int) -> Bool {
  0 <= first <= ads.size
    and misses_no_guest(state, reached, [])
    and (every i in first..ads.size { is_reached(reached, ads[i].token, ads[i].at) })
    and every token, since in reached {
      any i in first..ads.size { passes_on(state, ads[i], token, since) }
    }
}

proof fn reached_means_claimed(
  state: FilteredState,
  reached: Reached,
  ads: [Contact],
  first: Int,
  entry: Entry,
  lookback: Lookback,
) {
  require has_spread(state, reached, ads, first)
  require every ad: Contact { ads.has(ad) == state.has_contact(ad) }
  require every i in 0..ads.size { (i >= first) == (entry.at <= expiry(ads[i], lookback)) }
  claim is_reached(reached, entry.token, entry.at) == reach.can_be_claimed(state, entry, lookback)

  every_chain_is_reached(state, reached, entry)
  if reached.get(entry.token) is some(since) {
    reach.is_a_chain(state, entry, entry.token, since, reach.Chain { hops: 0 })
  }

  prove is_reached(reached, entry.token, entry.at)
    == any i in first..ads.size { reach.has_chain(state, entry, ads[i].token, ads[i].at) }
}
