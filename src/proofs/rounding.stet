// Why rounding keeps an entry's total, and moves no share or part by a whole unit.
part of rounding

// Whether `own` holds that campaign's part of the shares, and nothing else.
spec fn is_from(shares: [Share], name: Campaign, own: [Share]) -> Bool {
  total(own) == owed_to(name, shares)
    and own.all_distinct(share => share.contact)
    and every share in own { share.contact.campaign == name and shares.has(share) }
}

spec fn remainders(shares: [Share], unit: Int) -> Int { shares.sum(share => share.amount % unit) }

// An amount is a whole number of units, and a remainder. So is a total.
proof fn split_total(shares: [Share], unit: Int) {
  require unit > 0, every share in shares { share.amount >= 0 }
  claim shares.sum(share => share.amount - share.amount % unit)
    == total(shares) - remainders(shares, unit)
  claim shares.sum(share => share.amount - share.amount % unit) % unit == 0
  claim remainders(shares, unit) >= 0
}

proof fn largest_remainder_is_first(shares: [Share], unit: Int) {
  require unit > 0, shares.size > 0
  require every share in shares { 0 <= share.amount % unit <= shares[0].amount % unit }
  claim remainders(shares, unit) == shares[0].amount % unit + remainders(shares[1..], unit)
  claim remainders(shares[1..], unit) >= 0
  claim if shares[0].amount % unit == 0 { remainders(shares, unit) == 0 }
}
