// Adds up the credit of many entries, by campaign and by rule.
import ./credit { entry_worth, HalfLife, Rule, Share }
import ./events { Campaign, Entry, Token }
import ./journeys { Journey }
import ./queries { is_in_period, Options }
import ./reach
import ./state { State }

// What one campaign earned. The arrays have an amount for each rule.
pub type Earnings {
  pub readonly claims: Int = 0,  // the entries that it touched, and would claim if it counted alone
  credits: [Int; 3] = [0; 3],
  invited_credits: [Int; 3] = [0; 3],
}

pub fn Earnings.credit(self, rule: Rule) -> Int { @credits[Int(rule)] }

// The part of the credit that came through invitations.
pub fn Earnings.invited_credit(self, rule: Rule) -> Int { @invited_credits[Int(rule)] }

// How much more it earns under its best rule than under its worst.
pub fn Earnings.swing(self) -> Int {
  [a, b, c] = @credits
  max(a, max(b, c)) - min(a, min(b, c))
}

pub type Totals {
  pub readonly entries: Int = 0,
  pub readonly unclaimed: Int = 0,
  pub readonly campaigns: Map<Campaign, Earnings> = Map(),
}
  // Under every rule, the campaigns hold exactly one entry's worth for each entry that's claimed.
  claim every rule: Rule {
    credit_in(@campaigns, rule) == (@entries - @unclaimed) * entry_worth
  }

spec fn credit_in(campaigns: Map<Campaign, Earnings>, rule: Rule) -> Int {
  campaigns.values().sum(earnings => earnings.credit(rule))
}

spec fn is_unclaimed(state: State, entry: Entry, options: Options) -> Bool {
  is_in_period(entry, options) and not reach.can_be_claimed(state, entry, options.window)
}

pub fn add_up(state: State, options: Options) -> Totals {
  // Each entry of the period is counted once, and is unclaimed only if no contact is behind it.
  claim result.entries
    == state.entries.entries().count(((_, entry)) => is_in_period(entry, options))
  claim result.unclaimed
    == state.entries.entries().count(((_, entry)) => is_unclaimed(state, entry, options))

  spec saved = state.entries.entries()
  var totals = Totals {}
  for row in state.entries.all() {
    invariant totals.entries
      == saved.count(((id, each)) => is_in_period(each, options) and not _rest.rows_left().has(id))
    invariant totals.unclaimed == saved.count(
      ((id, each)) => is_unclaimed(state, each, options) and not _rest.rows_left().has(id)
    )

    entry = row.value()
    if options.covers(entry) {
      totals.add(journeys.assemble(state, entry, options.window), options.half_life)
    }
  }

  totals
}

fn Totals.add(edit self, journey: Journey, half_life: HalfLife) {
  claim @entries == old @entries + 1
  claim @unclaimed == old @unclaimed + (if journey.is_claimed() { 0 } else { 1 })

  @entries += 1
  if not journey.is_claimed() {
    @unclaimed += 1
    return
  }

  for campaign in Set.of(journey.contacts().map(contact => contact.campaign)) {
    invariant every rule: Rule {
      credit_in(@campaigns, rule) == credit_in(old @campaigns, rule)
    }

    @campaigns.get_or_insert(campaign, Earnings {}).claims += 1
  }

  for done, rule in Rule.all {
    invariant every other: Rule {
      credit_in(@campaigns, other)
        == credit_in(old @campaigns, other) + (if Int(other) < done { entry_worth } else { 0 })
    }

    pay(edit @campaigns, rule, credit.divide(journey, rule, half_life), journey.entry.token)
  }
}

fn pay(edit campaigns: Map<Campaign, Earnings>, rule: Rule, shares: [Share], entrant: Token) {
  claim every other: Rule {
    credit_in(campaigns, other)
      == credit_in(old campaigns, other) + (if other == rule { credit.total(shares) } else { 0 })
  }

  for done, share in shares {
    invariant every other: Rule {
      credit_in(campaigns, other)
        == credit_in(old campaigns, other)
          + (if other == rule { credit.total(shares[..done]) } else { 0 })
    }

    edit earnings = campaigns.get_or_insert(share.contact.campaign, Earnings {})
    earnings.credits[Int(rule)] += share.amount
    if share.contact.token != entrant { earnings.invited_credits[Int(rule)] += share.amount }
  }
}

// The credit that the campaigns have between them, which is the same under every rule.
pub fn Totals.credit(self) -> Int { (@entries - @unclaimed) * entry_worth }

// Returns each campaign's place, best first. Campaigns that tie share a place, and go by name.
pub fn Totals.ranking(self, rule: Rule) -> Map<Campaign, Int> {
  rows = @campaigns.map((campaign, earnings) => (-earnings.credit(rule), campaign)).sorted()
  var places = Map<Campaign, Int>()
  for tied in rows.chunks_by(row => row.0) {
    place = places.size + 1
    for (_, campaign) in tied { places[campaign] = place }
  }

  places
}

// The credit that some campaigns lose, and the others gain, if one rule replaces the other.
pub fn Totals.moved(self, from: Rule, to: Rule) -> Int {
  @campaigns.values().sum(earnings => max(earnings.credit(from) - earnings.credit(to), 0))
}
