// Why rounding keeps an entry's total, and moves no share or part by a whole unit.
part of rounding

// ## Grouping shares by campaign

proof fn order_changes_no_part(sorted: [Share], shares: [Share]) {
  require is_permutation(sorted, shares)
  claim every share: Share { sorted.has(share) == shares.has(share) }
  claim every name: Campaign { owed_to(name, sorted) == owed_to(name, shares) }
}

// Whether `own` holds that campaign's part of the shares, and nothing else.
spec fn makes_up_part(shares: [Share], name: Campaign, own: [Share]) -> Bool {
  total(own) == owed_to(name, shares)
    and own.all_distinct(share => share.contact)
    and every share in own { share.contact.campaign == name and shares.has(share) }
}

// ## Fitting the groups to their rounded parts

// Each group is another campaign's, and its part is a whole number of units that's near its total.
spec fn can_be_fitted(groups: [Group], parts: [Int], unit: Int) -> Bool {
  unit > 0
    and groups.size == parts.size
    and groups.all_distinct(group => group.0)
    and every i, (name, own) in groups {
      parts[i] % unit == 0
        and -unit < parts[i] - total(own) < unit
        and own.all_distinct(share => share.contact)
        and every share in own { share.amount >= 0 and share.contact.campaign == name }
    }
}

// `rounded` has just the groups' shares, in whole units, and gives each campaign its part.
spec fn are_fitted(rounded: [Share], groups: [Group], parts: [Int], unit: Int) -> Bool {
  unit > 0
    and groups.size == parts.size
    and total(rounded) == parts.sum()
    and rounded.all_distinct(share => share.contact)
    and (every share in rounded { share.amount >= 0 and share.amount % unit == 0 })
    and (every a in rounded {
      any group in groups {
        group.0 == a.contact.campaign and any b in group.1 { is_close(a, b, unit) }
      }
    })
    and (every group in groups {
      every b in group.1 {
        any a in rounded { is_close(a, b, unit) }
      }
    })
    and (every i in 0..groups.size { owed_to(groups[i].0, rounded) == parts[i] })
    and every name: Campaign {
      (any group in groups { group.0 == name }) or owed_to(name, rounded) == 0
    }
}

proof fn fit_next_group(
  rounded: [Share],
  fitted: [Share],
  groups: [Group],
  parts: [Int],
  next: Int,
  unit: Int,
) {
  require can_be_fitted(groups, parts, unit), 0 <= next < groups.size
  require are_fitted(rounded, groups[..next], parts[..next], unit)
  require total(fitted) == parts[next], fitted.all_distinct(share => share.contact)
  require every share in fitted { share.amount >= 0 and share.amount % unit == 0 }
  require are_close(fitted, groups[next].1, unit)
  claim are_fitted(rounded + fitted, groups[..next + 1], parts[..next + 1], unit)

  campaign = groups[next].0
  prove every share in fitted { share.contact.campaign == campaign }
  prove every name: Campaign {
    owed_to(name, fitted) == if name == campaign { parts[next] } else { 0 }
  }
}

// ## Rounding one group's shares

spec fn remainders(shares: [Share], unit: Int) -> Int { shares.sum(share => share.amount % unit) }

// An amount is a whole number of units, and a remainder. So is a total.
proof fn split_total(shares: [Share], unit: Int) {
  require unit > 0, every share in shares { share.amount >= 0 }
  claim shares.sum(share => share.amount - share.amount % unit)
    == total(shares) - remainders(shares, unit)
  claim shares.sum(share => share.amount - share.amount % unit) % unit == 0
  claim remainders(shares, unit) >= 0
}

proof fn largest_remainder_is_first(shares: [Share], unit: Int) {
  require unit > 0, shares.size > 0
  require every share in shares { 0 <= share.amount % unit <= shares[0].amount % unit }
  claim remainders(shares, unit) == shares[0].amount % unit + remainders(shares[1..], unit)
  claim remainders(shares[1..], unit) >= 0
  claim if shares[0].amount % unit == 0 { remainders(shares, unit) == 0 }
}
