// Why the changes add up to the worth of the entries that were dropped.
part of discount

// ## A discount only takes claims away

proof fn count_dropped(rows: [(EntryId, Entry)], state: FilteredState, options: Options) {
  claim rows.count(((_, entry)) => is_unclaimed(state, entry, options))
    == rows.count(((_, entry)) => is_unclaimed(state, entry, options.plain()))
      + rows.count(((_, entry)) => is_dropped(state, entry, options))

  claim if options.views.max_age is none {
    rows.count(((_, entry)) => is_dropped(state, entry, options)) == 0
  }

  if rows.last() is some((_, entry)) {
    prove is_unclaimed(state, entry, options)
      == (is_unclaimed(state, entry, options.plain()) or is_dropped(state, entry, options))
    count_dropped(rows[..rows.size - 1], state, options)
  }
}

proof fn claims_never_rise(
  rows: [(EntryId, Entry)],
  state: FilteredState,
  options: Options,
  name: Campaign,
) {
  claim rows.count(((_, entry)) => is_claimed_by(name, state, entry, options))
    <= rows.count(((_, entry)) => is_claimed_by(name, state, entry, options.plain()))

  if rows.size > 0 {
    claims_never_rise(rows[..rows.size - 1], state, options, name)
  }
}

// ## So the plain ranking's campaigns have all of the credit

type Row = MapEntry<Campaign, Earnings>

proof fn none_is_missed(
  listed: Map<Campaign, Earnings>,
  paid: Map<Campaign, Earnings>,
  rule: Rule,
) {
  require every name: Campaign { listed.has(name) or credit_of(paid, name, rule) == 0 }
  claim listed.entry_list().sum(row => credit_of(paid, row.key, rule)) == credit_in(paid, rule)

  prove every row in listed.entry_list() {
    credit_of(paid, row.key, rule) == paid.entry_list()
      .sum(other => if other.key == row.key { credit_of(paid, row.key, rule) } else { 0 })
  } by {
    is_counted_once(paid.entry_list(), row.key, credit_of(paid, row.key, rule))
  }

  prove every row in listed.entry_list() {
    credit_of(paid, row.key, rule) == paid.entry_list().sum(other => cell(paid, rule, row, other))
  } by {
    sum_same(
      paid.entry_list(),
      other => cell(paid, rule, row, other),
      other => if other.key == row.key { credit_of(paid, row.key, rule) } else { 0 },
    )
  }

  prove every other in paid.entry_list() {
    other.value.credit(rule) == listed.entry_list().sum(row => cell(paid, rule, row, other))
  } by {
    is_counted_once(listed.entry_list(), other.key, other.value.credit(rule))
    sum_same(
      listed.entry_list(),
      row => cell(paid, rule, row, other),
      row => if row.key == other.key { other.value.credit(rule) } else { 0 },
    )
  }

  sum_by_rows_or_columns(
    listed.entry_list(),
    paid.entry_list(),
    (row, other) => cell(paid, rule, row, other),
    row => credit_of(paid, row.key, rule),
    other => other.value.credit(rule),
  )
}

spec fn cell(paid: Map<Campaign, Earnings>, rule: Rule, row: Row, other: Row) -> Int {
  if row.key == other.key { credit_of(paid, row.key, rule) } else { 0 }
}

proof fn is_counted_once(rows: [Row], name: Campaign, amount: Int) {
  require rows.all_distinct(row => row.key)
  claim rows.sum(row => if row.key == name { amount } else { 0 })
    == if rows.any(row => row.key == name) { amount } else { 0 }

  if rows.size > 0 { is_counted_once(rows[..rows.size - 1], name, amount) }
}
