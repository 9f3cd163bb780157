// Divides one entry's worth among the contacts in its journey, under each rule.
part proofs/rounding

import decimal
import ./events { Campaign, Contact, Token }
import ./journeys { Journey, Step }

// Credit is counted in millionths of an entry.
pub const entry_worth = 1_000_000

pub type Rule = first | last | recency

// Under the recency rule, a step weighs half as much as one that's this much newer.
pub type HalfLife = Duration where it > 0s

// Under the recency rule, a view has this percentage of the weight that another step would.
pub type ViewWeight = Int where 1 <= it <= 100

// How many decimal places of an entry a share has. With all of them, it isn't rounded.
pub const all_decimals = 6
pub type Decimals = Int where 0 <= it <= all_decimals

table unit_for(decimals: Decimals) -> Int {
  0 => 1_000_000
  1 => 100_000
  2 => 10_000
  3 => 1_000
  4 => 100
  5 => 10
  6 => 1
}

claim every decimals: Decimals { unit_for(decimals) * Int(10).pow(decimals) == entry_worth }

// What a planner chooses about how an entry is shared, apart from the rule.
pub data Sharing {
  half_life: HalfLife = 24h * 7,
  view_weight: ViewWeight = 100,
  decimals: Decimals = all_decimals,
}

pub data Share { contact: Contact, amount: Int }

pub fn divide(journey: Journey, rule: Rule, sharing: Sharing) -> List<Share> {
  // The shares add up to exactly one entry's worth, unless no campaign can claim any.
  claim if journey.is_claimed() { total(result) == entry_worth } else { result.is_empty() }

  // A contact after the entry or outside its window earns nothing, and nobody is left owing.
  claim every share in result { is_earned(share, journey) }

  // Each share goes to one of the journey's contacts, and no contact gets two.
  claim every share in result { journey.has(share.contact) }
  claim result.all_distinct(share => share.contact)

  // Each share is a whole number of units.
  claim every share in result { share.amount % unit_for(sharing.decimals) == 0 }

  // Under the first rule, no contact came before the one that's paid.
  claim if rule is :first {
    every share in result { is_earliest(share.contact, journey) }
  }

  if not journey.is_claimed() { return [] }
  match rule {
    :first => [Share { contact: first_contact(journey), amount: entry_worth }]
    :last => [Share { contact: last_contact(journey), amount: entry_worth }]
    :recency => round(divide_by_recency(journey, sharing), sharing.decimals, journey.entry.token)
  }
}

pub spec fn total(shares: [Share]) -> Int { shares.sum(share => share.amount) }

// A campaign's part of an entry.
pub spec fn owed_to(name: Campaign, shares: [Share]) -> Int {
  shares.sum(share => if share.contact.campaign == name { share.amount } else { 0 })
}

spec fn is_in_time(contact: Contact, journey: Journey) -> Bool {
  journey.entry.at - journey.window <= contact.at <= journey.entry.at
}

spec fn is_earned(share: Share, journey: Journey) -> Bool {
  share.amount >= 0 and is_in_time(share.contact, journey)
}

spec fn is_earliest(contact: Contact, journey: Journey) -> Bool {
  every other: Contact {
    if journey.has(other) { contact.at <= other.at }
  }
}

// The earliest contact of all, whether it was the entrant's or a friend's.
fn first_contact(journey: Journey) -> Contact {
  claim is_in_time(result, journey) and journey.has(result) and is_earliest(result, journey)

  journey.contacts().min_by(contact => Step.contact(contact).order())
    else panic("a claimed journey has a contact")
}

// The entrant's last step. If that's an invitation, it's the inviter's last step, and so on.
fn last_contact(journey: Journey) -> Contact {
  proved require journey.is_claimed()
  claim is_in_time(result, journey) and journey.has(result)

  var position = 0
  loop {
    last = journey.legs[position].steps.max_by(step => step.order())
      else panic("every invitation leads to a step")
    match last {
      :contact(contact) => return contact
      :invitation(_, source) => position = source
    }
  }
}

// Each leg divides its pot among its steps, and an invitation's part becomes its source's pot.
fn divide_by_recency(journey: Journey, sharing: Sharing) -> List<Share> {
  proved require journey.is_claimed()
  claim total(result) == entry_worth
  claim every share in result { is_earned(share, journey) }
  claim every share in result { journey.has(share.contact) }
  claim result.all_distinct(share => share.contact)

  var shares = List<Share>(), pots = List.filled(journey.legs.size, 0)
  pots[0] = entry_worth
  for position, leg in journey.legs {
    invariant total(shares) + pots.sum() == entry_worth and can_be_paid(pots, journey, position)

    if leg.steps.is_empty() { continue }
    parts = split_by_recency(pots[position], leg.steps, sharing)
    pots[position] = 0
    for i, step in leg.steps {
      invariant total(shares) + pots.sum() + parts[i..].sum() == entry_worth
      invariant shares.all_distinct(share => share.contact)
      invariant every share in shares {
        (any done in 0..position { journey.legs[done].has(share.contact) })
          or any done in 0..i { leg.steps[done] == :contact(share.contact) }
      }

      match step {
        :contact(contact) => shares.push(Share { contact, amount: parts[i] })
        :invitation(_, source) => pots[source] += parts[i]
      }
    }
  }

  shares
}

// Credit waits only in legs that have steps, and haven't had their turn.
spec fn can_be_paid(pots: [Int], journey: Journey, next: Int) -> Bool {
  pots.size == journey.legs.size and every i in 0..pots.size {
    pots[i] == 0 or (pots[i] > 0 and i >= next and journey.legs[i].steps.size > 0)
  }
}

fn split_by_recency(pot: Int, steps: [Step], sharing: Sharing) -> List<Int> {
  proved require pot >= 0
  claim result.size == steps.size and result.sum() == pot
  claim every part in result { part >= 0 }

  newest = steps.map(step => step.at()).max() else panic("there are no steps")

  weights = steps.map(step => weight(step, newest - step.at(), sharing))
  decimal.split_by_weights(pot, weights) else panic("the newest step has some weight")
}

// This is so much more than an entry's worth that rounding a weight doesn't skew a share.
const full_weight = 1 << 40

// Steps whose weights are equal must get the same number, or rounding would settle their tie. So
// nothing is divided by 100, and a step that can weigh the same as a later view is weighed as that
// view would be.
fn weight(step: Step, age: Duration, sharing: Sharing) -> Int {
  Sharing { half_life, view_weight, .. } = sharing
  if step.is_view() { return decayed(age, half_life) * view_weight }
  match view_weight {
    25 => decayed(age - half_life * 2, half_life) * 25
    50 => decayed(age - half_life, half_life) * 50
    else => decayed(age, half_life) * 100
  }
}

// Ages are measured from a leg's newest step and not from the entry. The proportions are the same,
// but the weights can't all round to 0.
fn decayed(age: Duration, half_life: HalfLife) -> Int {
  halvings = age.float_seconds() / half_life.float_seconds()
  (F64(full_weight) * F64(0.5).pow(halvings)).round().to_int(0, full_weight * 4)
    else panic("no age is more than two half-lives below 0")
}

// Rounds the campaigns' parts, and then each campaign's shares to fit its part. Rounding all the
// shares together, or leg by leg, would let a campaign's errors add up.
fn round(take shares: List<Share>, decimals: Decimals, entrant: Token) -> List<Share> {
  proved require total(shares) == entry_worth and shares.all_distinct(share => share.contact)
  proved require every share in shares { share.amount >= 0 }
  claim total(result) == entry_worth and result.all_distinct(share => share.contact)
  claim every share in result { share.amount >= 0 and share.amount % unit_for(decimals) == 0 }
  claim are_close(result, old shares, unit_for(decimals))
  claim have_close_parts(result, old shares, unit_for(decimals))

  if decimals == all_decimals { return shares }

  // If remainders tie, the share or the campaign that comes first gets the unit.
  shares.sort_by(share => (share.contact.token != entrant, Step.contact(share.contact).order()))
  proof permutation_has_same_items(shares, old shares)
  prove every name: Campaign { owed_to(name, shares) == owed_to(name, old shares) }
  spec unrounded = shares
  campaigns = by_campaign(shares)
  parts = round_parts(campaigns.map(((_, own)) => own.sum(share => share.amount)), decimals)
  spec groups = campaigns
  spec unit = unit_for(decimals)
  var rounded = List<Share>()
  for i, (campaign, own) in take campaigns {
    invariant total(rounded) == parts[..i].sum()
    invariant rounded.all_distinct(share => share.contact)
    invariant every share in rounded { share.amount >= 0 and share.amount % unit == 0 }
    invariant every a in rounded {
      any b in unrounded { is_close(a, b, unit) }
    }

    invariant every j in 0..i {
      every b in groups[j].1 {
        any a in rounded { is_close(a, b, unit) }
      }
    }

    invariant every share in rounded {
      any j in 0..i { groups[j].0 == share.contact.campaign }
    }

    invariant every j in 0..i { owed_to(groups[j].0, rounded) == parts[j] }

    fitted = round_to_part(own, parts[i], decimals)
    prove every share in fitted { share.contact.campaign == campaign }
    prove every name: Campaign {
      owed_to(name, fitted) == if name == campaign { parts[i] } else { 0 }
    }

    prove owed_to(campaign, rounded) == 0
    rounded.append(fitted)
  }

  prove every name: Campaign {
    (any group in groups { group.0 == name })
      or (owed_to(name, rounded) == 0 and owed_to(name, unrounded) == 0)
  }

  prove are_close(rounded, unrounded, unit)
  prove have_close_parts(rounded, unrounded, unit)
  rounded
}

// The campaigns come in the order of their first shares. `group_by` would copy every share.
fn by_campaign(take shares: List<Share>) -> List<(Campaign, List<Share>)> {
  proved require shares.all_distinct(share => share.contact)
  claim result.all_distinct(group => group.0)
  claim result.sum(group => total(group.1)) == total(old shares)
  claim every share in old shares {
    any group in result { group.1.has(share) }
  }

  claim every group in result { is_from(old shares, group.0, group.1) }

  var groups = Map<Campaign, List<Share>>()
  for done, share in take shares {
    invariant groups.values().sum(own => total(own)) == total((old shares)[..done])
    invariant every i in 0..done {
      groups.get((old shares)[i].contact.campaign) is some(own) and own.has((old shares)[i])
    }

    invariant every name, own in groups { is_from((old shares)[..done], name, own) }

    prove groups.has(share.contact.campaign)
      or owed_to(share.contact.campaign, (old shares)[..done]) == 0
    groups.get_or_insert(share.contact.campaign, []).push(share)
  }

  groups.into_list()
}

// Rounds each part down, and gives the units that are left to the largest remainders. Rounding each
// to its nearest unit would change the total.
fn round_parts(amounts: [Int], decimals: Decimals) -> List<Int> {
  proved require amounts.sum() == entry_worth
  claim result.size == amounts.size and result.sum() == entry_worth
  claim every i, amount in result {
    amount >= 0
      and amount % unit_for(decimals) == 0
      and -unit_for(decimals) < amount - amounts[i] < unit_for(decimals)
  }

  unit = unit_for(decimals)
  counts = decimal.split_by_weights(entry_worth / unit, amounts) else panic("no part is negative")
  proof sum_scaled(counts, unit, count => count, count => count * unit)
  counts.map(count => count * unit)
}

// Does the same for one campaign's shares. `split_by_weights` would first scale them to the rounded
// part, which could move one by more than a unit.
fn round_to_part(take shares: List<Share>, part: Int, decimals: Decimals) -> List<Share> {
  proved require part % unit_for(decimals) == 0
  proved require -unit_for(decimals) < part - total(shares) < unit_for(decimals)
  proved require every share in shares { share.amount >= 0 }
  proved require shares.all_distinct(share => share.contact)
  claim total(result) == part and result.all_distinct(share => share.contact)
  claim every share in result { share.amount >= 0 and share.amount % unit_for(decimals) == 0 }
  claim are_close(result, old shares, unit_for(decimals))

  unit = unit_for(decimals)
  shares.sort_by(share => -(share.amount % unit))
  spec unrounded = shares
  proof split_total(shares, unit)
  var left = part - shares.sum(share => share.amount - share.amount % unit)
  for i, edit share in shares {
    invariant shares.size == unrounded.size
    invariant every j in i..shares.size { shares[j] == unrounded[j] }
    invariant every j in 0..i {
      is_close(shares[j], unrounded[j], unit)
        and shares[j].amount >= 0
        and shares[j].amount % unit == 0
    }

    // The remainders that are to come can account for what's left, so a share with none isn't
    // raised.
    invariant left % unit == 0 and 0 <= left < unit + remainders(unrounded[i..], unit)
    invariant total(shares) + left == part + remainders(unrounded[i..], unit)

    proof largest_remainder_is_first(unrounded[i..], unit)
    share.amount -= share.amount % unit
    if left > 0 {
      share.amount += unit
      left -= unit
    }
  }

  prove are_close(shares, unrounded, unit)
  proof permutation_has_same_items(unrounded, old shares)
  shares
}
