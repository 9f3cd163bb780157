// Says which contacts may earn from an entry, in terms of the saved events that aren't left
// out. Only claims use this. It must share no code with journeys.stet, which is proved to find just
// these contacts, so it reads a Lookback's fields and calls none of its methods.
import ./events { Campaign, Contact, Entry, Invitation, Token }
import ./lookback { Lookback, Window }
import ./state { FilteredState }

// Whether this person's steps at this moment came in time for the entry. Either they're the
// entrant, or they went on to start a chain of at most `hops` invitations that reached the entrant.
pub spec fn leads_to(
  state: FilteredState,
  entry: Entry,
  token: Token,
  at: Moment,
  hops: Int,
) -> Bool {
  decreases max(hops, 0)

  if token == entry.token and at <= entry.at { return true }
  hops > 0 and any sent: Invitation {
    state.has_invitation(sent)
      and sent.inviter == token
      and at <= sent.at
      and leads_to(state, entry, sent.guest, sent.at, hops - 1)
  }
}

// A chain may be of any length. An Int in a `spec data` has no limit.
pub spec data Chain { hops: Int }

pub spec fn has_chain(state: FilteredState, entry: Entry, token: Token, at: Moment) -> Bool {
  any chain: Chain { leads_to(state, entry, token, at, chain.hops) }
}

// Times never fall on the way to the entry, so if a contact is in the window, its chain is too.
pub spec fn is_behind(
  state: FilteredState,
  entry: Entry,
  window: Duration,
  contact: Contact,
) -> Bool {
  state.has_contact(contact)
    and entry.at - window <= contact.at
    and has_chain(state, entry, contact.token, contact.at)
}

pub spec fn has_click_behind(state: FilteredState, entry: Entry, window: Duration) -> Bool {
  any contact: Contact {
    contact.kind is :click and is_behind(state, entry, window, contact)
  }
}

pub spec fn may_earn(
  state: FilteredState,
  entry: Entry,
  lookback: Lookback,
  contact: Contact,
) -> Bool {
  is_behind(state, entry, lookback.window, contact)
    and passes(lookback, contact, entry, has_click_behind(state, entry, lookback.window))
}

pub spec fn passes(lookback: Lookback, contact: Contact, entry: Entry, has_click: Bool) -> Bool {
  is_too_old = lookback.view_window is some(limit) and contact.at < entry.at - limit
  is_set_aside = lookback.prefers_clicks and has_click
  contact.kind is :click or not (is_too_old or is_set_aside)
}

pub spec fn can_be_claimed(state: FilteredState, entry: Entry, lookback: Lookback) -> Bool {
  any contact: Contact { may_earn(state, entry, lookback, contact) }
}

pub spec fn can_claim(
  campaign: Campaign,
  state: FilteredState,
  entry: Entry,
  lookback: Lookback,
) -> Bool {
  any contact: Contact {
    contact.campaign == campaign and may_earn(state, entry, lookback, contact)
  }
}

// An entrant who had a contact in the window has a claimed entry, unless views are discounted. This
// guards the definitions above against a slip that lets nothing earn, which code that pays nobody
// would satisfy.
pub proof fn an_own_contact_is_enough(state: FilteredState, entry: Entry, window: Window) {
  claim every ad: Contact {
    if state.has_contact(ad)
        and ad.token == entry.token
        and entry.at - window <= ad.at <= entry.at {
      can_be_claimed(state, entry, Lookback { window })
    }
  }
}

pub proof fn is_a_chain(
  state: FilteredState,
  entry: Entry,
  token: Token,
  at: Moment,
  chain: Chain,
) {
  claim if leads_to(state, entry, token, at, chain.hops) { has_chain(state, entry, token, at) }
}
