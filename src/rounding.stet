// Rounds an entry's shares to fewer decimals. A campaign's *part* is the sum of its contacts'
// shares.
part proofs/rounding

import decimal
import ./events { Campaign, Token }
import ./journeys { Step }
import ./shares { entry_worth, owed_to, Share, total }

// How many decimal places of an entry a share has. With all of them, it isn't rounded.
pub const all_decimals = 6
pub type Decimals = Int where 0 <= it <= all_decimals

pub table unit_for(decimals: Decimals) -> Int {
  0 => 1_000_000
  1 => 100_000
  2 => 10_000
  3 => 1_000
  4 => 100
  5 => 10
  6 => 1
}

claim every decimals: Decimals { unit_for(decimals) * Int(10).pow(decimals) == entry_worth }

pub spec fn are_close(rounded: [Share], unrounded: [Share], unit: Int) -> Bool {
  (every a in rounded {
    any b in unrounded { is_close(a, b, unit) }
  })
    and every b in unrounded {
      any a in rounded { is_close(a, b, unit) }
    }
}

spec fn is_close(a: Share, b: Share, unit: Int) -> Bool {
  a.contact == b.contact and -unit < a.amount - b.amount < unit
}

pub spec fn have_close_parts(rounded: [Share], unrounded: [Share], unit: Int) -> Bool {
  every name: Campaign {
    -unit < owed_to(name, rounded) - owed_to(name, unrounded) < unit
  }
}

// Rounds the campaigns' parts, and then each campaign's shares to fit its part. Rounding all the
// shares together, or leg by leg, would let a campaign's errors add up.
pub fn round(take shares: List<Share>, decimals: Decimals, entrant: Token) -> List<Share> {
  proved require total(shares) == entry_worth and shares.all_distinct(share => share.contact)
  proved require every share in shares { share.amount >= 0 }
  claim total(result) == entry_worth and result.all_distinct(share => share.contact)
  claim every share in result { share.amount >= 0 and share.amount % unit_for(decimals) == 0 }
  claim are_close(result, old shares, unit_for(decimals))
  claim have_close_parts(result, old shares, unit_for(decimals))

  if decimals == all_decimals { return shares }

  // If remainders tie, the share or the campaign that comes first gets the unit.
  shares.sort_by(share => (share.contact.token != entrant, Step.contact(share.contact).order()))
  proof permutation_has_same_items(shares, old shares)
  prove every name: Campaign { owed_to(name, shares) == owed_to(name, old shares) }
  spec unrounded = shares
  campaigns = by_campaign(shares)
  parts = round_parts(campaigns.map(((_, own)) => own.sum(share => share.amount)), decimals)
  spec groups = campaigns
  spec unit = unit_for(decimals)
  var rounded = List<Share>()
  for i, (campaign, own) in take campaigns {
    invariant total(rounded) == parts[..i].sum()
    invariant rounded.all_distinct(share => share.contact)
    invariant every share in rounded { share.amount >= 0 and share.amount % unit == 0 }
    invariant every a in rounded {
      any b in unrounded { is_close(a, b, unit) }
    }

    invariant every j in 0..i {
      every b in groups[j].1 {
        any a in rounded { is_close(a, b, unit) }
      }
    }

    invariant every share in rounded {
      any j in 0..i { groups[j].0 == share.contact.campaign }
    }

    invariant every j in 0..i { owed_to(groups[j].0, rounded) == parts[j] }

    fitted = round_to_part(own, parts[i], decimals)
    prove every share in fitted { share.contact.campaign == campaign }
    prove every name: Campaign {
      owed_to(name, fitted) == if name == campaign { parts[i] } else { 0 }
    }

    prove owed_to(campaign, rounded) == 0
    rounded.append(fitted)
  }

  prove every name: Campaign {
    (any group in groups { group.0 == name })
      or (owed_to(name, rounded) == 0 and owed_to(name, unrounded) == 0)
  }

  prove are_close(rounded, unrounded, unit)
  prove have_close_parts(rounded, unrounded, unit)
  rounded
}

// The campaigns come in the order of their first shares. `group_by` would copy every share.
fn by_campaign(take shares: List<Share>) -> List<(Campaign, List<Share>)> {
  proved require shares.all_distinct(share => share.contact)
  claim result.all_distinct(group => group.0)
  claim result.sum(group => total(group.1)) == total(old shares)
  claim every share in old shares {
    any group in result { group.1.has(share) }
  }

  claim every group in result { is_from(old shares, group.0, group.1) }

  var groups = Map<Campaign, List<Share>>()
  for done, share in take shares {
    invariant groups.values().sum(own => total(own)) == total((old shares)[..done])
    invariant every i in 0..done {
      groups.get((old shares)[i].contact.campaign) is some(own) and own.has((old shares)[i])
    }

    invariant every name, own in groups { is_from((old shares)[..done], name, own) }

    prove groups.has(share.contact.campaign)
      or owed_to(share.contact.campaign, (old shares)[..done]) == 0
    groups.get_or_insert(share.contact.campaign, []).push(share)
  }

  groups.into_list()
}

// Rounds each part down, and gives the units that are left to the largest remainders. Rounding each
// to its nearest unit would change the total.
fn round_parts(amounts: [Int], decimals: Decimals) -> List<Int> {
  proved require amounts.sum() == entry_worth
  claim result.size == amounts.size and result.sum() == entry_worth
  claim every i, amount in result {
    amount >= 0
      and amount % unit_for(decimals) == 0
      and -unit_for(decimals) < amount - amounts[i] < unit_for(decimals)
  }

  unit = unit_for(decimals)
  counts = decimal.split_by_weights(entry_worth / unit, amounts) else panic("no part is negative")
  proof sum_scaled(counts, unit, count => count, count => count * unit)
  counts.map(count => count * unit)
}

// Does the same for one campaign's shares. `split_by_weights` would first scale them to the rounded
// part, which could move one by more than a unit.
fn round_to_part(take shares: List<Share>, part: Int, decimals: Decimals) -> List<Share> {
  proved require part % unit_for(decimals) == 0
  proved require -unit_for(decimals) < part - total(shares) < unit_for(decimals)
  proved require every share in shares { share.amount >= 0 }
  proved require shares.all_distinct(share => share.contact)
  claim total(result) == part and result.all_distinct(share => share.contact)
  claim every share in result { share.amount >= 0 and share.amount % unit_for(decimals) == 0 }
  claim are_close(result, old shares, unit_for(decimals))

  unit = unit_for(decimals)
  shares.sort_by(share => -(share.amount % unit))
  spec unrounded = shares
  proof split_total(shares, unit)
  var left = part - shares.sum(share => share.amount - share.amount % unit)
  for i, edit share in shares {
    invariant shares.size == unrounded.size
    invariant every j in i..shares.size { shares[j] == unrounded[j] }
    invariant every j in 0..i {
      is_close(shares[j], unrounded[j], unit)
        and shares[j].amount >= 0
        and shares[j].amount % unit == 0
    }

    // The remainders that are to come can account for what's left, so a share with none isn't
    // raised.
    invariant left % unit == 0 and 0 <= left < unit + remainders(unrounded[i..], unit)
    invariant total(shares) + left == part + remainders(unrounded[i..], unit)

    proof largest_remainder_is_first(unrounded[i..], unit)
    share.amount -= share.amount % unit
    if left > 0 {
      share.amount += unit
      left -= unit
    }
  }

  prove are_close(shares, unrounded, unit)
  proof permutation_has_same_items(unrounded, old shares)
  shares
}
