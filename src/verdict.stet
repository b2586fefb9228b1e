// Each answer judged by the odds when it was given, and what those verdicts add up to.
import ./book { Entry }
import ./odds { Odds, Tenths, odds_at }

// An answer that gives up less than this is too close to call.
const least_cost: Tenths = 1.0

pub data Verdict { entry: Entry, odds: Odds }

// What accepting the offer would gain if the total were its fair value.
pub fn Verdict.worth(self) -> Tenths {
  spec offer = @entry.offer

  claim result.units
    == if offer.side is :buy {
      offer.lots * (10 * offer.price - @odds.fair_value.units)
    } else {
      offer.lots * (@odds.fair_value.units - 10 * offer.price)
    }

  (in_tenths(@entry.offer.price) - @odds.fair_value) * (@entry.offer.side.sign * @entry.offer.lots)
}

pub fn Verdict.is_mistake(self) -> Bool {
  claim result == if @entry.is_accepted { @worth() <= -1.0 } else { @worth() >= 1.0 }

  given_up = if @entry.is_accepted { -@worth() } else { @worth() }
  given_up >= least_cost
}

pub fn Verdict.cost(self) -> Tenths {
  claim result == if @is_mistake() { @worth().abs() } else { 0.0 }

  if @is_mistake() { @worth().abs() } else { 0.0 }
}

// No offer leaves the player without a right answer.
pub proof fn one_answer_is_always_right(verdict: Verdict) {
  spec other = Entry { ..verdict.entry, is_accepted: not verdict.entry.is_accepted }

  claim not (verdict.is_mistake() and Verdict { ..verdict, entry: other }.is_mistake())
}

pub fn judge(record: [Entry]) -> List<Verdict> {
  // The odds come from the offer and what went before it. Its own answer isn't among those.
  claim result.size == record.size
  claim every at, entry in record {
    result[at] == Verdict { entry, odds: odds_at(record[..at], entry.seat, entry.offer) }
  }

  var verdicts = List<Verdict>()
  for at, entry in record {
    verdicts.push(Verdict { entry, odds: odds_at(record[..at], entry.seat, entry.offer) })
  }

  verdicts
}

// How the player did in one round, or in several. `cost` is that of all the mistakes.
pub data Score { profit: Int, expected: Tenths, mistakes: Int, cost: Tenths }

pub fn Score.new(profit: Int, verdicts: [Verdict]) -> Score {
  claim result.profit == profit
  claim result.expected == verdicts.filter(it => it.entry.is_accepted).sum(it => it.worth())
  claim result.mistakes == verdicts.count(it => it.is_mistake())
  claim result.cost == verdicts.sum(it => it.cost())

  Score {
    profit,
    expected: verdicts.filter(it => it.entry.is_accepted).sum(it => it.worth()),
    mistakes: verdicts.count(it => it.is_mistake()),
    cost: verdicts.sum(it => it.cost()),
  }
}

pub fn Score.luck(self) -> Tenths {
  claim @expected.units + result.units == 10 * @profit

  in_tenths(@profit) - @expected
}

pub fn add_up(scores: [Score]) -> Score {
  claim result.profit == scores.sum(it => it.profit)
  claim result.expected == scores.sum(it => it.expected)
  claim result.mistakes == scores.sum(it => it.mistakes)
  claim result.cost == scores.sum(it => it.cost)

  Score {
    profit: scores.sum(it => it.profit),
    expected: scores.sum(it => it.expected),
    mistakes: scores.sum(it => it.mistakes),
    cost: scores.sum(it => it.cost),
  }
}

fn in_tenths(points: Int) -> Tenths { Tenths.units(10 * points) }
