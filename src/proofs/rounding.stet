// How an entry's rounded shares compare with those that it has without `decimals`.
part of credit

// The same contacts have shares, and each share moves by less than a unit. So does each campaign's
// part, however many shares it has.
pub proof fn rounding_stays_close(
  journey: Journey,
  rule: Rule,
  half_life: HalfLife,
  view_weight: ViewWeight,
  decimals: Decimals,
) {
  claim are_close(
    divide(journey, rule, half_life, view_weight, decimals),
    divide(journey, rule, half_life, view_weight, all_decimals),
    unit_for(decimals),
  )

  claim have_close_parts(
    divide(journey, rule, half_life, view_weight, decimals),
    divide(journey, rule, half_life, view_weight, all_decimals),
    unit_for(decimals),
  )

  claim if rule is not :recency {
    divide(journey, rule, half_life, view_weight, decimals)
      == divide(journey, rule, half_life, view_weight, all_decimals)
  }
}

spec fn are_close(rounded: [Share], unrounded: [Share], unit: Int) -> Bool {
  (every a in rounded {
    any b in unrounded { is_close(a, b, unit) }
  })
    and every b in unrounded {
      any a in rounded { is_close(a, b, unit) }
    }
}

spec fn is_close(a: Share, b: Share, unit: Int) -> Bool {
  a.contact == b.contact and -unit < a.amount - b.amount < unit
}

spec fn have_close_parts(rounded: [Share], unrounded: [Share], unit: Int) -> Bool {
  every name: Campaign {
    -unit < owed_to(name, rounded) - owed_to(name, unrounded) < unit
  }
}
