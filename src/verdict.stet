// Each answer judged by the odds when it was given, and what those verdicts add up to.
import ./book { Entry, Offer, Visit }
import ./odds { FairValue, Odds, Tenths, odds_at }

// An answer that gives up less than this is too close to call.
const least_cost: Tenths = 1.0

pub data Verdict { entry: Entry, odds: Odds }

// What accepting the offer would gain if the total were its fair value.
pub fn worth_of(offer: Offer, fair_value: FairValue) -> Tenths {
  (in_tenths(offer.price) - fair_value) * (offer.side.sign * offer.lots)
}

pub fn Verdict.worth(self) -> Tenths {
  spec offer = @entry.offer

  claim result.units
    == if offer.side is :buy {
      offer.lots * (10 * offer.price - @odds.fair_value.units)
    } else {
      offer.lots * (@odds.fair_value.units - 10 * offer.price)
    }

  worth_of(@entry.offer, @odds.fair_value)
}

pub fn Verdict.is_mistake(self) -> Bool {
  claim result == if @entry.is_accepted { @worth() <= -1.0 } else { @worth() >= 1.0 }

  given_up = if @entry.is_accepted { -@worth() } else { @worth() }
  given_up >= least_cost
}

pub fn Verdict.cost(self) -> Tenths {
  // A mistake costs what the other answer was worth, less what this one was.
  claim if @is_mistake() {
    result == if @entry.is_accepted { -@worth() } else { @worth() }
  } else {
    result == 0.0
  }

  if @is_mistake() { @worth().abs() } else { 0.0 }
}

// No offer leaves the player without a right answer.
pub proof fn one_answer_is_always_right(verdict: Verdict) {
  spec other = Entry { ..verdict.entry, is_accepted: not verdict.entry.is_accepted }

  claim not (verdict.is_mistake() and Verdict { ..verdict, entry: other }.is_mistake())
}

pub fn judge(record: [Entry]) -> List<Verdict> {
  // The odds come from the offer and what went before it. Its own answer isn't among those.
  claim result.size == record.size
  claim every at, entry in record {
    offered = Visit { seat: entry.seat, offer: entry.offer }
    result[at] == Verdict { entry, odds: odds_at(record[..at], offered) }
  }

  var verdicts = List<Verdict>()
  for at, entry in record {
    verdicts.push(Verdict { entry, odds: odds_at(record[..at], entry.visit()) })
  }

  verdicts
}

// Take any two rounds that look the same up to an answer. Whatever their deals, and whatever
// happened later, that answer gets the same verdict in both.
pub proof fn verdicts_use_only_what_was_public(a: List<Entry>, b: List<Entry>, step: Size) {
  require step < a.size, step < b.size
  require a[..step] == b[..step], a[step] == b[step]

  claim if judge(a) returns one and judge(b) returns other { one[step] == other[step] }
}

// Whether m visits the mistake at step `a` before the one at `b`.
spec fn comes_before(verdicts: [Verdict], a: Int, b: Int) -> Bool {
  require 0 <= a < verdicts.size and 0 <= b < verdicts.size

  verdicts[a].cost() > verdicts[b].cost() or (verdicts[a].cost() == verdicts[b].cost() and a < b)
}

// The step of the costliest mistake, or of the earliest among equals.
pub fn worst_mistake(verdicts: [Verdict]) -> Int? {
  claim (result is not none) == verdicts.any(it => it.is_mistake())
  claim if result is some(worst) {
    0 <= worst < verdicts.size
      and verdicts[worst].is_mistake()
      and every other in 0..verdicts.size { not comes_before(verdicts, other, worst) }
  }

  find_costliest(verdicts.map(it => it.cost()))
}

// The step of the next costliest mistake after the one at `step`. Returns none if that's the last,
// or isn't a mistake.
pub fn mistake_after(verdicts: [Verdict], step: Size) -> Int? {
  require step < verdicts.size

  // It only goes forward, and skips no mistake.
  claim if result is some(next) {
    0 <= next < verdicts.size and verdicts[next].is_mistake() and comes_before(verdicts, step, next)
  }

  claim every other, verdict in verdicts {
    if verdict.is_mistake() and comes_before(verdicts, step, other) {
      result is some(next) and not comes_before(verdicts, other, next)
    }
  }

  costs = verdicts.map(it => it.cost())
  find_costliest(List.filled_by(costs.size, at => {
    is_still_to_come = costs[at] < costs[step] or (costs[at] == costs[step] and at > step)
    if is_still_to_come { costs[at] } else { 0.0 }
  }))
}

// Returns none if nothing has a cost.
fn find_costliest(costs: [Tenths]) -> Int? {
  at = try costs.find_max_by(cost => cost)
  if costs[at] > 0.0 { at } else { none }
}

// How the player did in one round, or in several. `cost` is that of all the mistakes.
pub data Score { profit: Int, expected: Tenths, mistakes: Int, cost: Tenths }

pub fn Score.new(profit: Int, verdicts: [Verdict]) -> Score {
  claim result.profit == profit
  claim result.expected == verdicts.filter(it => it.entry.is_accepted).sum(it => it.worth())
  claim result.mistakes == verdicts.count(it => it.is_mistake())
  claim result.cost == verdicts.sum(it => it.cost())

  Score {
    profit,
    expected: verdicts.filter(it => it.entry.is_accepted).sum(it => it.worth()),
    mistakes: verdicts.count(it => it.is_mistake()),
    cost: verdicts.sum(it => it.cost()),
  }
}

pub fn Score.luck(self) -> Tenths {
  claim @expected.units + result.units == 10 * @profit

  in_tenths(@profit) - @expected
}

pub fn add_up(scores: [Score]) -> Score {
  claim result.profit == scores.sum(it => it.profit)
  claim result.expected == scores.sum(it => it.expected)
  claim result.mistakes == scores.sum(it => it.mistakes)
  claim result.cost == scores.sum(it => it.cost)

  Score {
    profit: scores.sum(it => it.profit),
    expected: scores.sum(it => it.expected),
    mistakes: scores.sum(it => it.mistakes),
    cost: scores.sum(it => it.cost),
  }
}

fn in_tenths(points: Int) -> Tenths { Tenths.units(10 * points) }
