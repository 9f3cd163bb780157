// Adds up the credit of many entries, by campaign and by rule.
import ./credit { Rule }
import ./events { Campaign, Contact, Entry, EntryId, Token }
import ./journeys { Journey }
import ./queries { is_in_period, Options }
import ./reach
import ./shares { entry_worth, owed_to, Share, total }
import ./state { FilteredState }

// What one campaign earned. The arrays have an amount for each rule.
pub type Earnings {
  pub readonly claims: Int = 0,  // the entries that it touched, and would claim if it counted alone
  credits: [Int; 3] = [0; 3],
  invited_credits: [Int; 3] = [0; 3],
  clicked_credits: [Int; 3] = [0; 3],
}

pub fn Earnings.credit(self, rule: Rule) -> Int { @credits[Int(rule)] }

// The part of the credit that came through invitations.
pub fn Earnings.invited_credit(self, rule: Rule) -> Int { @invited_credits[Int(rule)] }

// The part of the credit that clicks earned. Views earned the rest.
pub fn Earnings.clicked_credit(self, rule: Rule) -> Int { @clicked_credits[Int(rule)] }

// How much more it earns under its best rule than under its worst.
pub fn Earnings.swing(self) -> Int {
  [a, b, c] = @credits
  max(a, max(b, c)) - min(a, min(b, c))
}

pub type Totals {
  pub readonly entries: Int = 0,
  pub readonly unclaimed: Int = 0,
  pub readonly left_out: Int = 0,  // These aren't among `entries`.
  pub readonly campaigns: Map<Campaign, Earnings> = Map(),
}
  // Under every rule, the campaigns hold exactly one entry's worth for each entry that's claimed.
  claim every rule: Rule {
    credit_in(@campaigns, rule) == (@entries - @unclaimed) * entry_worth
  }
  // No campaign has more than the entries that it claims are worth.
  claim every name: Campaign {
    every rule: Rule {
      0 <= credit_of(@campaigns, name, rule) <= claims_of(@campaigns, name) * entry_worth
    }
  }

pub spec fn claims_of(campaigns: Map<Campaign, Earnings>, name: Campaign) -> Int {
  if campaigns.get(name) is some(earnings) { earnings.claims } else { 0 }
}

pub spec fn credit_of(campaigns: Map<Campaign, Earnings>, name: Campaign, rule: Rule) -> Int {
  if campaigns.get(name) is some(earnings) { earnings.credit(rule) } else { 0 }
}

pub spec fn credit_in(campaigns: Map<Campaign, Earnings>, rule: Rule) -> Int {
  campaigns.values().sum(earnings => earnings.credit(rule))
}

spec fn is_left_out(state: FilteredState, entry: Entry, options: Options) -> Bool {
  is_in_period(entry, options) and state.left_out.has(entry.token)
}

spec fn is_included(state: FilteredState, entry: Entry, options: Options) -> Bool {
  is_in_period(entry, options) and not state.left_out.has(entry.token)
}

pub spec fn is_unclaimed(state: FilteredState, entry: Entry, options: Options) -> Bool {
  is_included(state, entry, options) and not reach.can_be_claimed(state, entry, options.lookback)
}

pub spec fn is_claimed_by(
  name: Campaign,
  state: FilteredState,
  entry: Entry,
  options: Options,
) -> Bool {
  is_included(state, entry, options) and reach.can_claim(name, state, entry, options.lookback)
}

// Each entry of the period is counted once. Unless its token is left out, it's unclaimed if no
// contact may earn from it, and otherwise it's claimed by just those contacts' campaigns.
spec fn Totals.counts(
  self,
  rows: [(EntryId, Entry)],
  state: FilteredState,
  options: Options,
) -> Bool {
  @entries == rows.count(((_, entry)) => is_included(state, entry, options))
    and @left_out == rows.count(((_, entry)) => is_left_out(state, entry, options))
    and @unclaimed == rows.count(((_, entry)) => is_unclaimed(state, entry, options))
    and every name: Campaign {
      claims_of(@campaigns, name)
        == rows.count(((_, entry)) => is_claimed_by(name, state, entry, options))
    }
}

// The shares that EXPLAIN shows for the entry. Only claims use this. It's optional so that they can
// add it up without knowing that every call returns.
fn explained(state: FilteredState, entry: Entry, rule: Rule, options: Options) -> List<Share>? {
  options.shares(journeys.assemble(state, entry, options.lookback), rule)
}

spec fn earned_by(
  name: Campaign,
  rule: Rule,
  state: FilteredState,
  entry: Entry,
  options: Options,
) -> Int {
  if is_included(state, entry, options) and explained(state, entry, rule, options) is some(shares) {
    owed_to(name, shares)
  } else {
    0
  }
}

// Each campaign's credit is the sum of its shares of the report's entries.
spec fn Totals.sums_shares(
  self,
  rows: [(EntryId, Entry)],
  state: FilteredState,
  options: Options,
) -> Bool {
  every name: Campaign {
    every rule: Rule {
      credit_of(@campaigns, name, rule)
        == rows.sum(((_, entry)) => earned_by(name, rule, state, entry, options))
    }
  }
}

pub fn add_up(state: FilteredState, options: Options) -> Totals {
  claim result.counts(state.saved.entries.entries(), state, options)
  claim result.sums_shares(state.saved.entries.entries(), state, options)

  // Whoever is left out, no entry of the period is lost or counted twice.
  claim result.entries + result.left_out
    == state.saved.entries.entries().count(((_, entry)) => is_in_period(entry, options))

  spec rows = state.saved.entries.entries()
  spec var done = 0
  var totals = Totals {}
  for row in state.saved.entries.all() {
    invariant every i in 0..rows.size { _rest.rows_left().has(rows[i].0) == (i >= done) }
    invariant totals.counts(rows[..done], state, options)
    invariant totals.sums_shares(rows[..done], state, options)

    // The walk goes through `rows` in order.
    entry = row.value()
    prove any i in done..rows.size { rows[i].0 == row.key() }
    prove row.key() == rows[done].0
    prove entry == rows[done].1
    spec done += 1
    if not options.covers(entry) { continue }
    if state.keeps(entry.token) {
      journey = journeys.assemble(state, entry, options.lookback)
      prove every name: Campaign {
        (journey.is_claimed() and is_in_journey(name, journey))
          == reach.can_claim(name, state, entry, options.lookback)
      }

      totals.add(journey, options)
    } else {
      totals.left_out += 1
    }
  }

  prove done == rows.size
  totals
}

spec fn is_in_journey(name: Campaign, journey: Journey) -> Bool {
  any contact: Contact { contact.campaign == name and journey.has(contact) }
}

fn Totals.add(edit self, journey: Journey, options: Options) {
  claim @entries == old @entries + 1 and @left_out == old @left_out
  claim @unclaimed == old @unclaimed + (if journey.is_claimed() { 0 } else { 1 })
  claim every name: Campaign {
    claims_of(@campaigns, name)
      == claims_of(old @campaigns, name)
        + Int(journey.is_claimed() and is_in_journey(name, journey))
  }

  claim every name: Campaign {
    every rule: Rule {
      credit_of(@campaigns, name, rule)
        == credit_of(old @campaigns, name, rule) + owed_to(name, options.shares(journey, rule))
    }
  }

  @entries += 1
  if not journey.is_claimed() {
    @unclaimed += 1
    return
  }

  claimants = Set.of(journey.contacts().map(contact => contact.campaign))
  prove every name: Campaign { claimants.has(name) == is_in_journey(name, journey) }
  add_claims(edit @campaigns, claimants)
  for done, rule in Rule.all {
    invariant every other: Rule {
      credit_in(@campaigns, other)
        == credit_in(old @campaigns, other) + (if Int(other) < done { entry_worth } else { 0 })
    }

    invariant every name: Campaign {
      claims_of(@campaigns, name) == claims_of(old @campaigns, name) + Int(claimants.has(name))
    }

    invariant every name: Campaign {
      every other: Rule {
        0
          <= credit_of(@campaigns, name, other) - credit_of(old @campaigns, name, other)
          <= (if claimants.has(name) and Int(other) < done { entry_worth } else { 0 })
      }
    }

    invariant every name: Campaign {
      every other: Rule {
        credit_of(@campaigns, name, other)
          == credit_of(old @campaigns, name, other)
            + (if Int(other) < done { owed_to(name, options.shares(journey, other)) } else { 0 })
      }
    }

    shares = options.shares(journey, rule)
    prove every name: Campaign {
      0 <= owed_to(name, shares) <= (if claimants.has(name) { entry_worth } else { 0 })
    }

    pay(edit @campaigns, rule, shares, journey.entry.token)
  }
}

fn add_claims(edit campaigns: Map<Campaign, Earnings>, claimants: Set<Campaign>) {
  claim every name: Campaign {
    claims_of(campaigns, name) == claims_of(old campaigns, name) + Int(claimants.has(name))
  }

  claim every rule: Rule { credit_in(campaigns, rule) == credit_in(old campaigns, rule) }
  claim every name: Campaign {
    every rule: Rule {
      credit_of(campaigns, name, rule) == credit_of(old campaigns, name, rule)
    }
  }

  for campaign in claimants {
    invariant every name: Campaign {
      claims_of(campaigns, name)
        == claims_of(old campaigns, name) + Int(claimants.has(name) and not _rest.has(name))
    }

    invariant every rule: Rule { credit_in(campaigns, rule) == credit_in(old campaigns, rule) }

    campaigns.get_or_insert(campaign, Earnings {}).claims += 1
  }
}

fn pay(edit campaigns: Map<Campaign, Earnings>, rule: Rule, shares: [Share], entrant: Token) {
  claim every other: Rule {
    credit_in(campaigns, other)
      == credit_in(old campaigns, other) + (if other == rule { total(shares) } else { 0 })
  }

  // Each share goes to its contact's campaign.
  claim every name: Campaign {
    every other: Rule {
      credit_of(campaigns, name, other)
        == credit_of(old campaigns, name, other)
          + (if other == rule { owed_to(name, shares) } else { 0 })
    }
  }

  claim every name: Campaign { claims_of(campaigns, name) == claims_of(old campaigns, name) }

  for done, share in shares {
    invariant every other: Rule {
      credit_in(campaigns, other)
        == credit_in(old campaigns, other) + (if other == rule { total(shares[..done]) } else { 0 })
    }

    invariant every name: Campaign {
      every other: Rule {
        credit_of(campaigns, name, other)
          == credit_of(old campaigns, name, other)
            + (if other == rule { owed_to(name, shares[..done]) } else { 0 })
      }
    }

    edit earnings = campaigns.get_or_insert(share.contact.campaign, Earnings {})
    earnings.credits[Int(rule)] += share.amount
    if share.contact.token != entrant { earnings.invited_credits[Int(rule)] += share.amount }
    if share.contact.kind is :click { earnings.clicked_credits[Int(rule)] += share.amount }
  }
}

// The credit that the campaigns have between them, which is the same under every rule.
pub fn Totals.credit(self) -> Int { (@entries - @unclaimed) * entry_worth }

// A campaign that isn't listed has earned nothing.
pub fn Totals.earnings_of(self, name: Campaign) -> Earnings {
  @campaigns.get(name) else Earnings {}
}

// Returns each campaign's place, best first. Campaigns that tie share a place, and go by name.
pub fn Totals.ranking(self, rule: Rule) -> Map<Campaign, Int> {
  rows = @campaigns.map((campaign, earnings) => (-earnings.credit(rule), campaign)).sorted()
  var places = Map<Campaign, Int>()
  for tied in rows.chunks_by(row => row.0) {
    place = places.size + 1
    for (_, campaign) in tied { places[campaign] = place }
  }

  places
}

// The credit that some campaigns lose, and the others gain, if one rule replaces the other.
pub fn Totals.moved(self, from: Rule, to: Rule) -> Int {
  @campaigns.values().sum(earnings => max(earnings.credit(from) - earnings.credit(to), 0))
}
