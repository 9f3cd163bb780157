// Works out what discounting views does to each campaign's credit.
import ./credit { Rule }
import ./events { Campaign }
import ./queries { Options }
import ./state { FilteredState }
import ./totals { add_up, Totals }

// What a campaign's clicks and views earn now, and what it earns in the plain ranking.
pub data Change { campaign: Campaign, clicked: Int, viewed: Int, plain: Int }

pub fn Change.amount(self) -> Int { @clicked + @viewed - @plain }

pub data Effect {
  discounted: Totals,
  dropped: Int,           // the entries that only the plain ranking claims
  changes: List<Change>,  // The lowest comes first, and ties go by name.
}

pub fn measure(state: FilteredState, rule: Rule, options: Options) -> Effect {
  plain = add_up(state, options.plain())
  discounted = add_up(state, options)
  var changes = plain.campaigns.map((campaign, before) => {
    now = discounted.earnings_of(campaign)
    clicked = now.clicked_credit(rule)
    Change { campaign, clicked, viewed: now.credit(rule) - clicked, plain: before.credit(rule) }
  })

  changes.sort_by(change => (change.amount(), change.campaign))
  Effect { dropped: discounted.unclaimed - plain.unclaimed, discounted, changes }
}
