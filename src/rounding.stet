// Rounds an entry's shares to fewer decimals. A campaign's *part* is the sum of its contacts'
// shares.
part proofs/rounding

import decimal
import ./events { Campaign, Token }
import ./journeys { Step }
import ./shares { entry_worth, owed_to, Share, total }

// How many decimal places of an entry a share has. With all of them, it isn't rounded.
pub const all_decimals = 6
pub type Decimals = Int where 0 <= it <= all_decimals

pub table unit_for(decimals: Decimals) -> Int {
  0 => 1_000_000
  1 => 100_000
  2 => 10_000
  3 => 1_000
  4 => 100
  5 => 10
  6 => 1
}

claim every decimals: Decimals { unit_for(decimals) * Int(10).pow(decimals) == entry_worth }

pub spec fn are_close(rounded: [Share], unrounded: [Share], unit: Int) -> Bool {
  (every a in rounded {
    any b in unrounded { is_close(a, b, unit) }
  })
    and every b in unrounded {
      any a in rounded { is_close(a, b, unit) }
    }
}

spec fn is_close(a: Share, b: Share, unit: Int) -> Bool {
  a.contact == b.contact and -unit < a.amount - b.amount < unit
}

pub spec fn have_close_parts(rounded: [Share], unrounded: [Share], unit: Int) -> Bool {
  every name: Campaign {
    -unit < owed_to(name, rounded) - owed_to(name, unrounded) < unit
  }
}

// A campaign, and its contacts' shares.
type Group = (Campaign, List<Share>)

// Rounds the campaigns' parts, and then each campaign's shares to fit its part. Rounding all the
// shares together, or leg by leg, would let a campaign's errors add up.
pub fn round(take shares: List<Share>, decimals: Decimals, entrant: Token) -> List<Share> {
  proved require total(shares) == entry_worth and shares.all_distinct(share => share.contact)
  proved require every share in shares { share.amount >= 0 }
  claim total(result) == entry_worth and result.all_distinct(share => share.contact)
  claim every share in result { share.amount >= 0 and share.amount % unit_for(decimals) == 0 }
  claim are_close(result, old shares, unit_for(decimals))
  claim have_close_parts(result, old shares, unit_for(decimals))

  if decimals == all_decimals { return shares }

  // If remainders tie, the share or the campaign that comes first gets the unit.
  shares.sort_by(share => (share.contact.token != entrant, Step.contact(share.contact).order()))
  proof order_changes_no_part(shares, old shares)

  groups = by_campaign(shares)
  parts = round_parts(groups.map(((_, own)) => own.sum(share => share.amount)), decimals)
  round_to_parts(groups, parts, decimals)
}

// The campaigns come in the order of their first shares. `group_by` would copy every share.
fn by_campaign(take shares: List<Share>) -> List<Group> {
  proved require shares.all_distinct(share => share.contact)
  claim result.all_distinct(group => group.0)
  claim result.sum(group => total(group.1)) == total(old shares)
  claim every share in old shares {
    any group in result { group.1.has(share) }
  }

  claim every group in result { makes_up_part(old shares, group.0, group.1) }
  claim every name: Campaign {
    (any group in result { group.0 == name }) or owed_to(name, old shares) == 0
  }

  var groups = Map<Campaign, List<Share>>()
  for done, share in take shares {
    invariant groups.values().sum(own => total(own)) == total((old shares)[..done])
    invariant every i in 0..done {
      groups.get((old shares)[i].contact.campaign) is some(own) and own.has((old shares)[i])
    }

    invariant every name, own in groups { makes_up_part((old shares)[..done], name, own) }

    prove groups.has(share.contact.campaign)
      or owed_to(share.contact.campaign, (old shares)[..done]) == 0
    groups.get_or_insert(share.contact.campaign, []).push(share)
  }

  groups.into_list()
}

// Rounds each part down, and gives the units that are left to the largest remainders. Rounding each
// to its nearest unit would change the total.
fn round_parts(amounts: [Int], decimals: Decimals) -> List<Int> {
  proved require amounts.sum() == entry_worth
  claim result.size == amounts.size and result.sum() == entry_worth
  claim every i, amount in result {
    amount >= 0
      and amount % unit_for(decimals) == 0
      and -unit_for(decimals) < amount - amounts[i] < unit_for(decimals)
  }

  unit = unit_for(decimals)
  counts = decimal.split_by_weights(entry_worth / unit, amounts) else panic("no part is negative")
  proof sum_scaled(counts, unit, count => count, count => count * unit)
  counts.map(count => count * unit)
}

fn round_to_parts(take groups: List<Group>, parts: [Int], decimals: Decimals) -> List<Share> {
  proved require can_be_fitted(groups, parts, unit_for(decimals))
  claim are_fitted(result, old groups, parts, unit_for(decimals))

  var rounded = List<Share>()
  for i, (_, own) in take groups {
    // The groups before this one are done.
    invariant are_fitted(rounded, (old groups)[..i], parts[..i], unit_for(decimals))

    fitted = round_to_part(own, parts[i], decimals)
    proof fit_next_group(rounded, fitted, old groups, parts, i, unit_for(decimals))
    rounded.append(fitted)
  }

  rounded
}

// Rounds one campaign's shares in the same way as the parts. `split_by_weights` would first scale
// them to the rounded part, which could move one by more than a unit.
fn round_to_part(take shares: List<Share>, part: Int, decimals: Decimals) -> List<Share> {
  proved require part % unit_for(decimals) == 0
  proved require -unit_for(decimals) < part - total(shares) < unit_for(decimals)
  proved require every share in shares { share.amount >= 0 }
  proved require shares.all_distinct(share => share.contact)
  claim total(result) == part and result.all_distinct(share => share.contact)
  claim every share in result { share.amount >= 0 and share.amount % unit_for(decimals) == 0 }
  claim are_close(result, old shares, unit_for(decimals))

  unit = unit_for(decimals)
  shares.sort_by(share => -(share.amount % unit))
  spec unrounded = shares
  proof split_total(shares, unit)
  var left = part - shares.sum(share => share.amount - share.amount % unit)
  for i, edit share in shares {
    invariant shares.size == unrounded.size
    invariant every j in i..shares.size { shares[j] == unrounded[j] }
    invariant every j in 0..i {
      is_close(shares[j], unrounded[j], unit)
        and shares[j].amount >= 0
        and shares[j].amount % unit == 0
    }

    // The remainders that are to come can account for what's left, so a share with none isn't
    // raised.
    invariant left % unit == 0 and 0 <= left < unit + remainders(unrounded[i..], unit)
    invariant total(shares) + left == part + remainders(unrounded[i..], unit)

    proof largest_remainder_is_first(unrounded[i..], unit)
    share.amount -= share.amount % unit
    if left > 0 {
      share.amount += unit
      left -= unit
    }
  }

  prove are_close(shares, unrounded, unit)
  proof permutation_has_same_items(unrounded, old shares)
  shares
}
