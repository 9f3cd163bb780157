// Tells whether entries are claimed, for a report that doesn't need their steps.
import ./events { Entry, EntryId }
import ./journeys
import ./lookback { Lookback }
import ./reach
import ./state { FilteredState }
import ./sweep

// A sweep takes about as long as tracing this many times over all the events. It only affects
// speed.
const sweep_cost = 4

// Tracing an entry is cheap if little is behind it, and a sweep costs the same however few entries
// are asked about. So a judge traces until that has cost as much as a sweep, and then sweeps.
pub type Judge {
  pub readonly state: read FilteredState,
  pub readonly lookback: Lookback,
  reads_left: Int,
  unclaimed: Set<Entry>? = none,  // what the sweep found
}
  claim if @unclaimed is some(found) { sweep.lists_the_unclaimed(found, @state, @lookback) }

pub fn Judge.new(state: FilteredState, lookback: Lookback) -> Judge {
  Judge { state, lookback, reads_left: sweep_cost * state.saved.event_count() }
}

pub fn Judge.is_claimed(edit self, entry: Entry) -> Bool {
  proved require any id: EntryId { @state.saved.entries.row(id) == entry }
  claim result == reach.can_be_claimed(@state, entry, @lookback)

  if @unclaimed is some(found) { return not found.has(entry) }

  // Most entrants have just seen an ad themselves.
  recent = entry.period_before(@lookback.max_view_age())
  if @state.has_contact_in(entry.token, recent) { return true }

  journey = journeys.assemble(@state, entry, @lookback)
  @reads_left -= journey.reads
  if @reads_left < 0 { @unclaimed = sweep.find_unclaimed(@state, @lookback) }
  journey.is_claimed()
}
