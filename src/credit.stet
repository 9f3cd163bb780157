// Divides one entry's worth among the contacts in its journey, under each rule.
import decimal
import ./events { Contact }
import ./journeys { Journey, Step }
import ./rounding { all_decimals, are_close, Decimals, have_close_parts, round, unit_for }
import ./shares { entry_worth, Share, total }

pub type Rule = first | last | recency

// Under the recency rule, a step weighs half as much as one that's this much newer.
pub type HalfLife = Duration where it > 0s

// Under the recency rule, a view has this percentage of the weight that another step would.
pub type ViewWeight = Int where 1 <= it <= 100

// What a planner chooses about how an entry is shared, apart from the rule.
pub data Sharing {
  half_life: HalfLife = 24h * 7,
  view_weight: ViewWeight = 100,
  decimals: Decimals = all_decimals,
}

pub fn divide(journey: Journey, rule: Rule, sharing: Sharing) -> List<Share> {
  // The shares add up to exactly one entry's worth, unless no campaign can claim any.
  claim if journey.is_claimed() { total(result) == entry_worth } else { result.is_empty() }

  // A contact after the entry or outside its window earns nothing, and nobody is left owing.
  claim every share in result { is_earned(share, journey) }

  // Each share goes to one of the journey's contacts, and no contact gets two.
  claim every share in result { journey.has(share.contact) }
  claim result.all_distinct(share => share.contact)

  // Each share is a whole number of units.
  claim every share in result { share.amount % unit_for(sharing.decimals) == 0 }

  // Under the first rule, no contact came before the one that's paid.
  claim if rule is :first {
    every share in result { is_earliest(share.contact, journey) }
  }

  if not journey.is_claimed() { return [] }
  match rule {
    :first => [Share { contact: first_contact(journey), amount: entry_worth }]
    :last => [Share { contact: last_contact(journey), amount: entry_worth }]
    :recency => round(divide_by_recency(journey, sharing), sharing.decimals, journey.entry.token)
  }
}

// The same contacts have shares, and each share moves by less than a unit. So does each campaign's
// part, however many shares it has.
pub proof fn rounding_stays_close(journey: Journey, rule: Rule, sharing: Sharing) {
  claim if divide(journey, rule, Sharing { ..sharing, decimals: all_decimals }) returns unrounded {
    if divide(journey, rule, sharing) returns rounded {
      are_close(rounded, unrounded, unit_for(sharing.decimals))
        and have_close_parts(rounded, unrounded, unit_for(sharing.decimals))
        and (rule is :recency or rounded == unrounded)
    }
  }
}

spec fn is_in_time(contact: Contact, journey: Journey) -> Bool {
  journey.entry.at - journey.window <= contact.at <= journey.entry.at
}

spec fn is_earned(share: Share, journey: Journey) -> Bool {
  share.amount >= 0 and is_in_time(share.contact, journey)
}

spec fn is_earliest(contact: Contact, journey: Journey) -> Bool {
  every other: Contact {
    if journey.has(other) { contact.at <= other.at }
  }
}

// The earliest contact of all, whether it was the entrant's or a friend's.
fn first_contact(journey: Journey) -> Contact {
  claim is_in_time(result, journey) and journey.has(result) and is_earliest(result, journey)

  journey.contacts().min_by(contact => Step.contact(contact).order())
    else panic("a claimed journey has a contact")
}

// The entrant's last step. If that's an invitation, it's the inviter's last step, and so on.
fn last_contact(journey: Journey) -> Contact {
  proved require journey.is_claimed()
  claim is_in_time(result, journey) and journey.has(result)

  var position = 0
  loop {
    last = journey.legs[position].steps.max_by(step => step.order())
      else panic("every invitation leads to a step")
    match last {
      :contact(contact) => return contact
      :invitation(_, source) => position = source
    }
  }
}

// Each leg divides its pot among its steps, and an invitation's amount becomes its source's pot.
fn divide_by_recency(journey: Journey, sharing: Sharing) -> List<Share> {
  proved require journey.is_claimed()
  claim total(result) == entry_worth
  claim every share in result { is_earned(share, journey) }
  claim every share in result { journey.has(share.contact) }
  claim result.all_distinct(share => share.contact)

  var shares = List<Share>(), pots = List.filled(journey.legs.size, 0)
  pots[0] = entry_worth
  for position, leg in journey.legs {
    invariant total(shares) + pots.sum() == entry_worth and can_be_paid(pots, journey, position)

    if leg.steps.is_empty() { continue }
    amounts = split_by_recency(pots[position], leg.steps, sharing)
    pots[position] = 0
    for i, step in leg.steps {
      invariant total(shares) + pots.sum() + amounts[i..].sum() == entry_worth
      invariant shares.all_distinct(share => share.contact)
      invariant every share in shares {
        (any done in 0..position { journey.legs[done].has(share.contact) })
          or any done in 0..i { leg.steps[done] == :contact(share.contact) }
      }

      match step {
        :contact(contact) => shares.push(Share { contact, amount: amounts[i] })
        :invitation(_, source) => pots[source] += amounts[i]
      }
    }
  }

  shares
}

// Credit waits only in legs that have steps, and haven't had their turn.
spec fn can_be_paid(pots: [Int], journey: Journey, next: Int) -> Bool {
  pots.size == journey.legs.size and every i in 0..pots.size {
    pots[i] == 0 or (pots[i] > 0 and i >= next and journey.legs[i].steps.size > 0)
  }
}

fn split_by_recency(pot: Int, steps: [Step], sharing: Sharing) -> List<Int> {
  proved require pot >= 0
  claim result.size == steps.size and result.sum() == pot
  claim every amount in result { amount >= 0 }

  newest = steps.map(step => step.at()).max() else panic("there are no steps")

  weights = steps.map(step => weight(step, newest - step.at(), sharing))
  decimal.split_by_weights(pot, weights) else panic("the newest step has some weight")
}

// What each percent of a step weighs if its age is 0. This is so much more than an entry's worth
// that rounding a weight doesn't skew a share.
const weight_per_percent = 1 << 40

// Steps whose weights are equal must get the same number, or rounding would settle their tie. So
// nothing is divided by 100, and a step that can weigh the same as a later view is weighed as that
// view would be. Only 25 and 50 need that, since they're two halvings and one from 100. Any other
// percentage below 100 is an irrational number of halvings, which no gap in microseconds can match.
fn weight(step: Step, age: Duration, sharing: Sharing) -> Int {
  Sharing { half_life, view_weight, .. } = sharing
  if step.is_view() { return decayed(age, half_life) * view_weight }
  match view_weight {
    25 => decayed(age - half_life * 2, half_life) * 25
    50 => decayed(age - half_life, half_life) * 50
    else => decayed(age, half_life) * 100
  }
}

// Ages are measured from a leg's newest step and not from the entry. The proportions are the same,
// but the weights can't all round to 0.
fn decayed(age: Duration, half_life: HalfLife) -> Int {
  halvings = age.float_seconds() / half_life.float_seconds()
  (F64(weight_per_percent) * F64(0.5).pow(halvings)).round().to_int(0, weight_per_percent * 4)
    else panic("no age is more than two half-lives below 0")
}
