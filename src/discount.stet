// Works out what discounting views does to each campaign's credit.
part proofs/changes

import ./credit { Rule }
import ./events { Campaign, Contact, Entry, EntryId }
import ./queries { Options }
import ./reach
import ./shares { entry_worth }
import ./state { FilteredState }
import ./totals {
  add_up, claims_of, credit_in, credit_of, Earnings, is_claimed_by, is_unclaimed, Totals,
}

// What a campaign's clicks and views earn now, and what it earns in the plain ranking.
pub data Change { campaign: Campaign, clicked: Int, viewed: Int, plain: Int }

pub fn Change.amount(self) -> Int { @clicked + @viewed - @plain }

pub data Effect {
  discounted: Totals,
  dropped: Int,           // the entries that only the plain ranking claims
  changes: List<Change>,  // The lowest comes first, and ties go by name.
}

// Whether the entry is in the report, and would be claimed if views weren't discounted, but isn't.
spec fn is_dropped(state: FilteredState, entry: Entry, options: Options) -> Bool {
  is_unclaimed(state, entry, options)
    and any ad: Contact { reach.is_behind(state, entry, options.lookback.window, ad) }
}

pub fn measure(state: FilteredState, rule: Rule, options: Options) -> Effect {
  claim result.dropped
    == state.saved.entries.entries().count(((_, entry)) => is_dropped(state, entry, options))

  // No credit is lost unnoticed, and only a view window can lose any.
  claim result.changes.sum(change => change.clicked + change.viewed - change.plain)
    == -result.dropped * entry_worth
  claim if options.lookback.view_window is none { result.dropped == 0 }

  plain = add_up(state, options.plain())
  discounted = add_up(state, options)
  spec rows = state.saved.entries.entries()
  proof count_dropped(rows, state, options)
  prove every name: Campaign {
    claims_of(discounted.campaigns, name) <= claims_of(plain.campaigns, name)
  } by {
    claims_never_rise(rows, state, options, name)
  }

  changes = list_changes(plain, discounted, rule)
  Effect { dropped: discounted.unclaimed - plain.unclaimed, discounted, changes }
}

fn list_changes(plain: Totals, discounted: Totals, rule: Rule) -> List<Change> {
  proved require every name: Campaign {
    claims_of(discounted.campaigns, name) <= claims_of(plain.campaigns, name)
  }

  claim result.sum(change => change.clicked + change.viewed - change.plain)
    == credit_in(discounted.campaigns, rule) - credit_in(plain.campaigns, rule)

  proof none_is_missed(plain.campaigns, discounted.campaigns, rule)
  var changes = List<Change>()
  spec rows = plain.campaigns.entry_list()
  for campaign, before in plain.campaigns {
    invariant changes.size + _rest.size() == rows.size
    invariant changes.sum(change => change.clicked + change.viewed - change.plain)
      == rows[..changes.size].sum(row => credit_of(discounted.campaigns, row.key, rule))
        - rows[..changes.size].sum(row => row.value.credit(rule))

    now = discounted.earnings_of(campaign)
    clicked = now.clicked_credit(rule)
    changes.push(Change {
      campaign,
      clicked,
      viewed: now.credit(rule) - clicked,
      plain: before.credit(rule),
    })
  }

  changes.sort_by(change => (change.amount(), change.campaign))
  changes
}
