// What the public record says about the dice, and about the customer at the desk. Nothing here is
// given a deal.
//
// By Bayes' rule, each deal is weighed by how likely it is, and by how many moods would lead to the
// offers that were made. Once the dice and the kinds are fixed, the customers are independent. So
// each is summed over their own motives and moods, and those sums are multiplied.
import ./book { Entry, Offer, Seat, Visit, seat_count }
import ./customer { Motive, Reason, insider_reason, reason_for }
import ./dice { dice_count }
import ./priors { rolls }

pub type Tenths = Decimal(1)
pub type FairValue = Tenths where 6 <= it <= 36
pub type Percent = Int where 0 <= it <= 100

pub data Odds { fair_value: FairValue, insider_chance: Percent }

// The odds while an offer is `waiting`, after the `earlier` offers and their answers.
pub fn odds_at(earlier: [Entry], waiting: Visit) -> Odds {
  visits = earlier.map(entry => entry.visit()) + [waiting]
  fits = List.filled_by(seat_count, seat => fit_of(seat, visits, earlier))

  // These are exact. All deals weigh under 2^67, and their moods multiply that by at most 2^45.
  var whole = i128(0), totals = i128(0), as_insider = i128(0)
  for insiders, seatings in priors.seatings_by_insiders {
    others = seatings.sum(seating => weigh_all_but_insiders(seating, fits))
    if others == 0 { continue }

    (weight, weighted_totals) = weigh_rolls(insiders, fits)
    whole += others * weight
    totals += others * weighted_totals
    if insiders.has(waiting.seat) { as_insider += others * weight }
  }

  Odds {
    fair_value: Tenths.units(nearest(10 * totals, whole)),
    insider_chance: nearest(100 * as_insider, whole),
  }
}

fn nearest(part: i128, whole: i128) -> Int {
  Int(part.div_round(whole, :half_even) else panic("the real deal fits its own record"))
}

// The weight of the motives and moods that would give all of one customer's offers, for each kind
// that they could be. An insider's is listed for each of the rolls.
data Fit { insider: List<Int>, forced: Int, follower: Int }

// `record` has the answer to each of the `visits` but the last.
fn fit_of(seat: Seat, visits: [Visit], record: [Entry]) -> Fit {
  forced = priors.needs.sum(need => blind_moods(:forced(need), seat, visits, record))
  own_visits = visits.filter(visit => visit.seat == seat)
  Fit {
    insider: insider_fit(own_visits, record.filter(entry => entry.seat == seat)),
    forced: priors.need_weight * forced,
    follower: priors.kind_weight * blind_moods(:follower, seat, visits, record),
  }
}

// How many runs of moods would give this seat's offers, from someone who has seen no dice.
fn blind_moods(motive: Motive, seat: Seat, visits: [Visit], record: [Entry]) -> Int {
  var ways = 1
  for at, visit in visits {
    if visit.seat == seat and ways > 0 {
      ways *= moods_giving(visit.offer, reason_for(motive, seat, [none; dice_count], record[..at]))
    }
  }

  ways
}

fn insider_fit(own_visits: [Visit], own_record: [Entry]) -> List<Int> {
  var by_roll = List.filled(rolls.size, 0)
  for insight in priors.insights {
    var ways = 1
    for at, visit in own_visits {
      ways *= moods_giving(visit.offer, insider_reason(insight.lean, own_record[..at]))
      if ways == 0 { break }
    }

    if ways == 0 { continue }
    for at, weight in insight.weights { by_roll[at] += ways * weight }
  }

  by_roll
}

fn moods_giving(offer: Offer, reason: Reason) -> Int {
  priors.moods.count(mood => reason.offer(mood) == offer)
}

fn weigh_all_but_insiders(seating: priors.Seating, fits: [Fit]) -> Int {
  var weight = seating.weight
  for seat, kind in seating.kinds {
    weight *= match kind {
      :insider => 1
      :forced => fits[seat].forced
      :follower => fits[seat].follower
    }
  }

  weight
}

// Weighs each roll by how well it fits these insiders. Returns the sum of those weights, and the
// sum of each times its total.
fn weigh_rolls(insiders: [Seat], fits: [Fit]) -> (i128, i128) {
  var whole = i128(0), totals = i128(0)
  for at, roll in rolls {
    var weight = roll.weight
    for seat in insiders { weight *= fits[seat].insider[at] }
    whole += weight
    totals += i128(weight) * roll.total
  }

  (whole, totals)
}
