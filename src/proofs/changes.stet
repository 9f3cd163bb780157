// Why the changes add up to the worth of the entries that were dropped.
part of discount

// ## A discount only takes claims away

proof fn count_dropped(rows: [(EntryId, Entry)], state: FilteredState, options: Options) {
  claim rows.count(((_, entry)) => is_unclaimed(state, entry, options))
    == rows.count(((_, entry)) => is_unclaimed(state, entry, options.plain()))
      + rows.count(((_, entry)) => is_dropped(state, entry, options))

  claim if options.lookback.view_window is none {
    rows.count(((_, entry)) => is_dropped(state, entry, options)) == 0
  }

  if rows.last() is some((_, entry)) {
    prove is_unclaimed(state, entry, options)
      == (is_unclaimed(state, entry, options.plain()) or is_dropped(state, entry, options))
    count_dropped(rows[..rows.size - 1], state, options)
  }
}

proof fn claims_never_rise(
  rows: [(EntryId, Entry)],
  state: FilteredState,
  options: Options,
  name: Campaign,
) {
  claim rows.count(((_, entry)) => is_claimed_by(name, state, entry, options))
    <= rows.count(((_, entry)) => is_claimed_by(name, state, entry, options.plain()))

  if rows.size > 0 {
    claims_never_rise(rows[..rows.size - 1], state, options, name)
  }
}

// ## So the plain ranking's campaigns have all of the credit

proof fn none_is_missed(
  listed: Map<Campaign, Earnings>,
  paid: Map<Campaign, Earnings>,
  rule: Rule,
) {
  require every name: Campaign { listed.has(name) or credit_of(paid, name, rule) == 0 }
  claim listed.entry_list().sum(row => credit_of(paid, row.key, rule)) == credit_in(paid, rule)

  sum_by_rows_or_columns(
    listed.entry_list(),
    paid.entry_list(),
    (row, other) => if row.key == other.key { credit_of(paid, row.key, rule) } else { 0 },
    row => credit_of(paid, row.key, rule),
    other => other.value.credit(rule),
  )
}
