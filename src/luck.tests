// The odds have to be honest. Robots play real deals, and what happens is set against the odds.
import parallel
import ./book { Entry, Offer }
import ./deal { Deal }
import ./odds { Odds, odds_at }
import ./outcome { Outcome }
import ./round { Round }
import ./verdict { Score, Verdict, worth_of }

// The last four would find any lean in the odds, toward one side or one kind of customer.
type Robot = everything | by_odds | against_odds | long | short | with_insiders | without_insiders

fn Robot.accepts(self, offer: Offer, odds: Odds) -> Bool {
  match self {
    :everything => true
    :by_odds => worth_of(offer, odds.fair_value) > 0.0
    :against_odds => worth_of(offer, odds.fair_value) < 0.0
    :long => offer.side is :sell
    :short => offer.side is :buy
    :with_insiders => odds.insider_chance >= 50
    :without_insiders => odds.insider_chance < 50
  }
}

data Played { outcome: Outcome, verdicts: List<Verdict> }

fn Played.score(self) -> Score { Score.new(@outcome.profit(), @verdicts) }

fn Robot.play(self, seed: Int) -> Played {
  var current = Round.new(Deal.new(seed, 1)), verdicts = List<Verdict>()
  while current.visit() is some(visit) {
    odds = odds_at(current.book.entries, visit)
    entry = Entry { seat: visit.seat, offer: visit.offer, is_accepted: @accepts(visit.offer, odds) }
    current.answer(entry.is_accepted)
    verdicts.push(Verdict { entry, odds })
  }

  Played { outcome: current.outcome() else panic("the bell has rung"), verdicts }
}

fn Robot.play_many(self, rounds: Size) -> List<Played> {
  parallel.map(List.filled_by(rounds, seed => seed), seed => @play(seed))
}

test "luck averages about zero, however a robot plays" {
  set_time_limit(120s)
  luck = each(Robot.all).play_many(2000).map(it => F64(it.score().luck().units) / 10.0)
  mean = luck.sum() / F64(luck.size)
  standard_error = luck.sum(it => (it - mean).powi(2)).sqrt() / F64(luck.size)
  expect mean.abs() < 3.0 * standard_error and standard_error < 3.0
}

test "customers are insiders as often as their chance says" {
  set_time_limit(120s)

  // Each offer's error in percent, by its chance to the nearest ten.
  var errors = List.filled(11, List<Int>())
  for round in Robot.by_odds.play_many(2000) {
    for verdict in round.verdicts {
      chance = verdict.odds.insider_chance
      truth = if round.outcome.kind_at(verdict.entry.seat) is :insider { 100 } else { 0 }
      errors[(chance + 5) / 10].push(truth - chance)
    }
  }

  expect errors.all(band => band.sum().abs() < 5 * band.size)
}

test "playing by the odds makes no mistakes, and earns what README.md says" {
  set_time_limit(480s)
  scores = Robot.by_odds.play_many(5000).map(it => it.score())
  expect scores.all(score => score.mistakes == 0)
  expect scores.sum(score => score.profit) / 5000 == 81
}
