// Finds the entries that no campaign can claim, and says why.
import ./events { Entry, EntryId, Token }
import ./judge { Judge }
import ./lookback { Lookback, Window }
import ./queries { is_in_period, Options }
import ./reach
import ./state { FilteredState }

// An entry gets the first reason that applies.
pub table Reason | code: Str {
  old_view       | "old-view"       // It would be claimed but for the view window.
  word_of_mouth  | "word-of-mouth"  // A friend's invitation is in the window, but leads to no ad.
  too_old        | "too-old"        // The entrant was reached before the window.
  too_late       | "too-late"       // The entrant was reached after the entry.
  no_contact     | "no-contact"
}

pub data Unclaimed { id: EntryId, entry: Entry, reason: Reason }

// If more entries follow, `next_after` is the id to go on from.
pub data Page { entries: List<Unclaimed>, next_after: EntryId? }

// Whether the entry belongs on this page or a later one.
spec fn is_wanted(state: FilteredState, options: Options, id: EntryId) -> Bool {
  state.saved.entries.row(id) is some(entry)
    and is_in_period(entry, options)
    and not state.left_out.has(entry.token)
    and not reach.can_be_claimed(state, entry, options.lookback)
    and (if options.after is some(previous) { previous < id })
}

pub fn find(state: FilteredState, options: Options, page_size: Int) -> Page {
  require page_size > 0

  // It lists only unclaimed entries, in order of their ids, so none twice.
  claim every found in result.entries {
    is_wanted(state, options, found.id) and state.saved.entries.row(found.id) == found.entry
  }

  claim every i in 1..result.entries.size { result.entries[i - 1].id < result.entries[i].id }

  // Each has the first reason that fits.
  claim every found in result.entries {
    is_first_to_fit(found.reason, state, found.entry, options.lookback.window)
  }

  // Any that it leaves out are for a later page, which only follows a full one.
  claim every id: EntryId {
    if is_wanted(state, options, id) {
      (any found in result.entries { found.id == id })
        or (result.next_after is some(last) and last < id)
    }
  }

  claim if result.next_after is some(last) {
    result.entries.size == page_size and last == result.entries[page_size - 1].id
  }

  var entries = List<Unclaimed>()
  var judge = Judge(state, options.lookback)
  var reasons = ReasonFinder(state, options.lookback)
  all = state.saved.entries.all()
  for row in if options.after is some(id) { all.after(id) } else { all } {
    invariant every found in entries {
      is_wanted(state, options, found.id) and state.saved.entries.row(found.id) == found.entry
    }

    invariant every i in 1..entries.size { entries[i - 1].id < entries[i].id }
    invariant every found in entries {
      every later: EntryId {
        if _rest.rows_left().has(later) { found.id < later }
      }
    }

    invariant every wanted: EntryId {
      if is_wanted(state, options, wanted) {
        _rest.rows_left().has(wanted) or any found in entries { found.id == wanted }
      }
    }

    entry = row.value()
    if not options.covers(entry) or not state.keeps(entry.token) { continue }
    if judge.is_claimed(entry) { continue }

    if entries.size == page_size {
      return Page { next_after: entries[page_size - 1].id, entries }
    }

    entries.push(Unclaimed { id: row.key(), entry, reason: reasons.reason_for(entry) })
  }

  Page { entries, next_after: none }
}

spec fn fits(reason: Reason, state: FilteredState, entry: Entry, window: Window) -> Bool {
  if reason is :old_view {
    return reach.can_be_claimed(state, entry, Lookback { window })
  }

  reason is :no_contact or any at: Moment {
    state.reached_at(entry.token, at) and reason == reason_by_age(entry.at - at, window)
  }
}

spec fn reason_by_age(age: Duration, window: Duration) -> Reason {
  if age < 0s { :too_late } else if age > window { :too_old } else { :word_of_mouth }
}

spec fn is_first_to_fit(
  reason: Reason,
  state: FilteredState,
  entry: Entry,
  window: Window,
) -> Bool {
  fits(reason, state, entry, window) and every other: Reason {
    if fits(other, state, entry, window) { Int(reason) <= Int(other) }
  }
}

// Says why entries are unclaimed, and remembers what would be slow to work out for each one.
type ReasonFinder {
  state: read FilteredState,
  lookback: Lookback,
  plain_judge: Judge,                          // with no discount on views
  first_reached: Map<Token, Moment?> = Map(),  // so that a bot's history is read only once
}
  claim identical(@plain_judge.state, @state)
  claim @plain_judge.lookback == Lookback { window: @lookback.window }
  claim every token, first in @first_reached { @state.is_first_reached(token, first) }

fn ReasonFinder.new(state: FilteredState, lookback: Lookback) -> ReasonFinder {
  ReasonFinder { state, lookback, plain_judge: Judge(state, lookback.plain()) }
}

fn ReasonFinder.reason_for(edit self, entry: Entry) -> Reason {
  proved require any id: EntryId { @state.saved.entries.row(id) == entry }
  proved require not reach.can_be_claimed(@state, entry, @lookback)
  claim is_first_to_fit(result, @state, entry, @lookback.window)

  if @lookback.view_window is not none and @plain_judge.is_claimed(entry) { return :old_view }

  // The entrant has no contact in the period, or the entry would be claimed.
  proof reach.an_own_contact_is_enough(@state, entry, @lookback.window)
  period = entry.period_before(@lookback.window)
  if @state.invitations_to(entry.token, period).any(sent => sent.inviter != entry.token) {
    return :word_of_mouth
  }

  match @first_reached.get_or_insert_by(entry.token, () => @state.first_reached(entry.token)) {
    some(first) if first < period.first => :too_old
    some(_) => :too_late
    none => :no_contact
  }
}
