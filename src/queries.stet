// What planners ask.
import ./credit { Rule, Sharing }
import ./events { Entry, EntryId, Token }
import ./journeys { Journey }
import ./lookback { Lookback }
import ./shares { Share }

pub data Query { question: Question, options: Options }

pub type Question = explain(EntryId) | rank(Rule) | views(Rule) | compare | unclaimed | busiest

pub data Options {
  lookback: Lookback = Lookback {},
  sharing: Sharing = Sharing {},
  from: Moment? = none,
  before: Moment? = none,
  after: EntryId? = none,       // where the previous page of a list ended
  without: Set<Token> = Set(),  // empty only if the option wasn't given
}

// The same options, with no discount on views.
pub fn Options.plain(self) -> Options {
  Options { ..self, lookback: @lookback.plain(), sharing: Sharing { ..@sharing, view_weight: 100 } }
}

// Every report gets an entry's shares from here, so that its figures agree with EXPLAIN's.
pub fn Options.shares(self, journey: Journey, rule: Rule) -> List<Share> {
  credit.divide(journey, rule, @sharing)
}

// Whether a report includes the entry. Periods that meet have no entry in common.
pub fn Options.covers(self, entry: Entry) -> Bool {
  claim result == is_in_period(entry, self)

  is_too_early = @from is some(start) and entry.at < start
  is_too_late = @before is some(end) and entry.at >= end
  not is_too_early and not is_too_late
}

pub spec fn is_in_period(entry: Entry, options: Options) -> Bool {
  (if options.from is some(start) { start <= entry.at })
    and (if options.before is some(end) { entry.at < end })
}
