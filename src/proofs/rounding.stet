// How an entry's rounded shares compare with those that it has without `decimals`.
part of credit

// The same contacts have shares, and each share moves by less than a unit. So does each campaign's
// part, however many shares it has.
pub proof fn rounding_stays_close(journey: Journey, rule: Rule, sharing: Sharing) {
  claim if divide(journey, rule, Sharing { ..sharing, decimals: all_decimals }) returns unrounded {
    if divide(journey, rule, sharing) returns rounded {
      are_close(rounded, unrounded, unit_for(sharing.decimals))
        and have_close_parts(rounded, unrounded, unit_for(sharing.decimals))
        and (rule is :recency or rounded == unrounded)
    }
  }
}

spec fn are_close(rounded: [Share], unrounded: [Share], unit: Int) -> Bool {
  (every a in rounded {
    any b in unrounded { is_close(a, b, unit) }
  })
    and every b in unrounded {
      any a in rounded { is_close(a, b, unit) }
    }
}

spec fn is_close(a: Share, b: Share, unit: Int) -> Bool {
  a.contact == b.contact and -unit < a.amount - b.amount < unit
}

spec fn have_close_parts(rounded: [Share], unrounded: [Share], unit: Int) -> Bool {
  every name: Campaign {
    -unit < owed_to(name, rounded) - owed_to(name, unrounded) < unit
  }
}

// Whether `own` holds that campaign's part of the shares, and nothing else.
spec fn is_from(shares: [Share], name: Campaign, own: [Share]) -> Bool {
  total(own) == owed_to(name, shares)
    and own.all_distinct(share => share.contact)
    and every share in own { share.contact.campaign == name and shares.has(share) }
}

spec fn remainders(shares: [Share], unit: Int) -> Int { shares.sum(share => share.amount % unit) }

// An amount is a whole number of units, and a remainder. So is a total.
proof fn split_total(shares: [Share], unit: Int) {
  require unit > 0, every share in shares { share.amount >= 0 }
  claim shares.sum(share => share.amount - share.amount % unit)
    == total(shares) - remainders(shares, unit)
  claim shares.sum(share => share.amount - share.amount % unit) % unit == 0
  claim remainders(shares, unit) >= 0
}

proof fn largest_remainder_is_first(shares: [Share], unit: Int) {
  require unit > 0, shares.size > 0
  require every share in shares { 0 <= share.amount % unit <= shares[0].amount % unit }
  claim remainders(shares, unit) == shares[0].amount % unit + remainders(shares[1..], unit)
  claim remainders(shares[1..], unit) >= 0
  claim if shares[0].amount % unit == 0 { remainders(shares, unit) == 0 }
}
