// Finds all the unclaimed entries at once. journeys.stet works back from one entry, and so reads a
// step again for each entry that it's behind. This works forward from the ads, and follows each
// invitation once.
part proofs/sweep

import ./events { Contact, Entry, EntryId, Invitation, is_in_order, Period, Token }
import ./lookback { Lookback }
import ./reach
import ./state { FilteredState }

// The invitations that each person sent, in order of time.
type Sent = Map<Token, List<Invitation>>

// When an ad first reached each person, either directly or through invitations.
type Reached = Map<Token, Moment>

// It goes from the latest entry to the earliest, so an ad that hasn't expired for one entry hasn't
// for the rest, and what's been reached stays reached.
pub fn find_unclaimed(state: FilteredState, lookback: Lookback) -> Set<Entry> {
  claim lists_the_unclaimed(result, state, lookback)

  sent = by_inviter(state)
  var ads = state.contacts(), entries = state.saved.entries.all().values()
  ads.sort_by(ad => expiry(ad, lookback))
  entries.sort_by(entry => entry.at)

  var reached = Reached(), unclaimed = Set<Entry>(), unused = ads.size
  for position, entry in reverse entries {
    invariant has_spread(state, reached, ads, unused)
    invariant every i in unused..ads.size {
      every j in 0..position { entries[j].at <= expiry(ads[i], lookback) }
    }

    invariant every j in position..entries.size {
      reach.can_be_claimed(state, entries[j], lookback) or unclaimed.has(entries[j])
    }

    invariant every other in unclaimed { not reach.can_be_claimed(state, other, lookback) }

    while unused > 0 and entry.at <= expiry(ads[unused - 1], lookback) {
      invariant has_spread(state, reached, ads, unused)
      invariant every i in unused..ads.size { entry.at <= expiry(ads[i], lookback) }

      unused -= 1
      spread(edit reached, state, sent, ads[unused])
    }

    proof reached_means_claimed(state, reached, ads, unused, entry, lookback)
    if not is_reached(reached, entry.token, entry.at) { unclaimed.add(entry) }
  }

  unclaimed
}

pub spec fn lists_the_unclaimed(
  unclaimed: Set<Entry>,
  state: FilteredState,
  lookback: Lookback,
) -> Bool {
  every id: EntryId {
    if state.saved.entries.row(id) is some(entry) {
      unclaimed.has(entry) == not reach.can_be_claimed(state, entry, lookback)
    }
  }
}

// The time of the last entry that the ad can count for.
fn expiry(ad: Contact, lookback: Lookback) -> Moment {
  ad.at + if ad.kind is :view { lookback.max_view_age() } else { lookback.window }
}

fn is_reached(reached: Reached, token: Token, at: Moment) -> Bool {
  reached.get(token) is some(since) and since <= at
}

fn by_inviter(state: FilteredState) -> Sent {
  claim files_each_invitation(result, state)

  var invitations = state.invitations()
  invitations.sort_by(invitation => invitation.at)
  var sent = Sent()
  for done, invitation in invitations {
    invariant every inviter, theirs in sent {
      is_in_order(theirs, one => one.at)
        and every one in theirs { one.inviter == inviter and invitations[..done].has(one) }
    }

    invariant every i in 0..done {
      sent.get(invitations[i].inviter) is some(theirs) and theirs.has(invitations[i])
    }

    sent.get_or_insert(invitation.inviter, []).push(invitation)
  }

  sent
}

// Marks everyone that the ad reaches.
fn spread(edit reached: Reached, state: FilteredState, sent: Sent, ad: Contact) {
  proved require files_each_invitation(sent, state) and misses_no_guest(state, reached, [])
  claim misses_no_guest(state, reached, []) and is_reached(reached, ad.token, ad.at)
  claim every token, since in old reached { is_reached(reached, token, since) }
  claim every token, since in reached {
    (old reached).get(token) == since or passes_on(state, ad, token, since)
  }

  var waiting: List<(Token, Moment)> = [(ad.token, ad.at)]
  while waiting.pop() is some((token, at)) {
    invariant misses_no_guest(state, reached, waiting)
    invariant is_reached(reached, ad.token, ad.at) or waiting.has((ad.token, ad.at))
    invariant every next in waiting { passes_on(state, ad, next.0, next.1) }
    invariant every other, since in old reached { is_reached(reached, other, since) }
    invariant every other, since in reached {
      (old reached).get(other) == since or passes_on(state, ad, other, since)
    }

    if is_reached(reached, token, at) { continue }

    // What they sent after they were reached before has been followed already.
    proof passes_on_to_guests(state, ad, token, at)
    if sent.get(token) is some(invitations) {
      latest = invitations.last()?.at else panic("an inviter is only listed with an invitation")
      last = if reached.get(token) is some(since) { since - 1us } else { latest }
      unfollowed = Period { first: at, last }.cut_from(invitations, next => next.at)
      prove every one in invitations {
        if at <= one.at and not is_reached(reached, token, one.at) { unfollowed.has(one) }
      }

      waiting.append(unfollowed.map(next => (next.guest, next.at)))
    }

    reached[token] = at
  }
}
