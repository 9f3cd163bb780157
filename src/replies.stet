// Writes the answers to planners' queries.
import time { Timestamp }
import ./busiest
import ./credit { Rule }
import ./discount { Change, Effect }
import ./events { Entry, EntryId }
import ./journeys
import ./queries { Options, Query }
import ./rejection { Rejection }
import ./shares { entry_worth }
import ./state { FilteredState, State }
import ./totals { add_up, Totals }
import ./unclaimed { Page }

const page_size = 1_000
const busiest_count = 10

pub fn answer(saved: State, query: Query) -> Text {
  state = saved.without(query.options.without)
  lines = match query.question {
    :explain(id) => explanation(state, id, query.options)
    :rank(rule) => ranking(add_up(state, query.options), rule, query.options)
    :views(rule) => change_list(discount.measure(state, rule, query.options), query.options)
    :unclaimed => unclaimed_list(unclaimed.find(state, query.options, page_size))
    :compare => comparison(add_up(state, query.options), query.options)
    :busiest => busiest_list(saved)
  }

  var reply = "OK {lines.size}\n"
  for line in lines { reply.add("{line}\n") }
  reply
}

fn explanation(state: FilteredState, id: EntryId, options: Options) -> List<Text> {
  entry = state.entry(id) else fail Rejection.no_such_entry
  journey = journeys.assemble(state, entry, options.lookback)
  earnings = Map.of(Rule.all, rule => {
    shares = options.shares(journey, rule)
    (rule, Map.of(shares, share => (share.contact, share.amount)))
  })

  var lines = journey.steps().sorted_by(step => step.order()).map(step => match step {
    :invitation(sent, _) => "invite {sent.inviter} {sent.guest} {Timestamp.of(sent.at)}"
    :contact(ad) => {
      amounts = for_each_rule(rule => earnings[rule].get(ad) else 0)
      "{ad.kind.name} {ad.token} {ad.campaign} {Timestamp.of(ad.at)} {amounts}"
    }
  })

  unclaimed = if journey.is_claimed() { 0 } else { entry_worth }
  lines.push("{entry_line(id, entry)} unclaimed={unclaimed}")
  lines
}

fn ranking(sums: Totals, rule: Rule, options: Options) -> List<Text> {
  var lines: List<Text> = [total_line(sums, options)]
  for campaign, place in sums.ranking(rule) {
    earnings = sums.campaigns[campaign]
    lines.push(
      "{place} {campaign} {portion(earnings.credit(rule), sums)} invited={earnings.invited_credit(rule)}"
    )
  }

  lines
}

fn change_list(effect: Effect, options: Options) -> List<Text> {
  var lines: List<Text> = [
    total_line(effect.discounted, options),
    "dropped entries={effect.dropped}",
  ]
  for change in effect.changes {
    Change { campaign, clicked, viewed, plain } = change
    lines.push(
      "campaign {campaign} clicked={clicked} viewed={viewed} plain={plain} change={change.amount()}"
    )
  }

  lines
}

// The campaigns that depend most on the choice of rule come first.
fn comparison(sums: Totals, options: Options) -> List<Text> {
  var lines: List<Text> = [total_line(sums, options)]
  for i, from in Rule.all {
    for to in Rule.all[i + 1..] {
      lines.push("moved {from.name} {to.name} {portion(sums.moved(from, to), sums)}")
    }
  }

  rankings = Rule.all.map(rule => sums.ranking(rule))
  for campaign in sums.campaigns.keys().sorted_by(name => (-sums.campaigns[name].swing(), name)) {
    earnings = sums.campaigns[campaign]
    credits = for_each_rule(rule => earnings.credit(rule))
    places = rankings.map(place_of => "{place_of[campaign]}").join("/")
    lines.push(
      "campaign {campaign} claims={earnings.claims} {credits} places={places} swing={earnings.swing()}"
    )
  }

  lines
}

fn unclaimed_list(page: Page) -> List<Text> {
  var lines =
    page.entries.map(found => "{entry_line(found.id, found.entry)} reason={found.reason.code}")
  if page.next_after is some(id) { lines.push("more after={id}") }
  lines
}

fn busiest_list(state: State) -> List<Text> {
  busiest.find(state, busiest_count).map(tally => "token {tally.token} events={tally.events}")
}

fn entry_line(id: EntryId, entry: Entry) -> Text {
  "enter {entry.token} {id} {Timestamp.of(entry.at)}"
}

fn total_line(sums: Totals, options: Options) -> Text {
  line = "total entries={sums.entries} unclaimed={sums.unclaimed} credit={sums.credit()}"
  if options.without.is_empty() { line } else { "{line} left-out={sums.left_out}" }
}

// Shows an amount, and how much that is of all the campaigns' credit.
fn portion(amount: Int, sums: Totals) -> Text {
  tenths = tenths_of_a_percent(amount, sums.credit())
  "credit={amount} percent={tenths / 10}.{tenths % 10}"
}

fn tenths_of_a_percent(amount: Int, whole: Int) -> Int {
  require 0 <= amount <= whole

  // It's within half a tenth of the exact ratio, and if it's just that far, it's above.
  claim if whole > 0 { -whole < 2 * (result * whole - 1_000 * amount) <= whole }

  if whole == 0 { return 0 }
  amount.mul_div(1_000, whole, :half_up) else panic("it's at most 1,000")
}

fn for_each_rule(amount: fn(Rule) -> Int) -> Text {
  Rule.all.map(rule => "{rule.name}={amount(rule)}").join(" ")
}
