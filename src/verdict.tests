import ./book { Offer, Side }
import ./deal { Deal }
import ./helpers { Answers, played }

fn verdict_on(side: Side, is_accepted: Bool, fair_value: odds.FairValue) -> Verdict {
  entry = Entry { seat: 0, offer: Offer { side, lots: 1, price: 20 }, is_accepted }
  Verdict { entry, odds: Odds { fair_value, insider_chance: 0 } }
}

fn verdicts_of(seed: Int, answers: Answers) -> List<Verdict> {
  judge(played(Deal.new(seed, 1), answers).book.entries)
}

fn figures(seed: Int, answers: Answers) -> (Int, Tenths, Tenths, Int, Tenths) {
  score = Score.new(played(Deal.new(seed, 1), answers).profit(), verdicts_of(seed, answers))
  (score.profit, score.expected, score.luck(), score.mistakes, score.cost)
}

test "an answer is a mistake once it gives up a whole point" {
  fair_values: List<odds.FairValue> = [18.9, 19.0, 19.1, 20.0, 20.9, 21.0, 21.1]
  (side, is_accepted) = (each(Side.all), each(true, false))
  costs = fair_values.map(value => verdict_on(side, is_accepted, value).cost())
  if is_accepted == (side is :sell) {
    expect costs == [1.1, 1.0, 0.0, 0.0, 0.0, 0.0, 0.0]
  } else {
    expect costs == [0.0, 0.0, 0.0, 0.0, 0.0, 1.0, 1.1]
  }
}

test "a trade that lost needn't be a mistake" {
  verdicts = verdicts_of(2, [true; 30])
  expect verdicts[..7].map(it => it.worth()) == [1.5, 5.2, -0.8, -6.9, 6.0, -8.8, -6.0]
  expect verdicts[..7].map(it => it.cost()) == [0.0, 0.0, 0.0, 6.9, 0.0, 8.8, 6.0]
  expect verdicts[1].entry.gain(16) == -12
}

test "a round's profit is split into what was expected and luck" {
  expect figures(2, [true; 30]) == (-57, 14.5, -71.5, 16, 92.0)
  expect figures(2, [false; 30]) == (0, 0.0, 0.0, 13, 224.0)
  expect figures(191, [true; 30]) == (320, -64.9, 384.9, 20, 72.8)
  expect figures(7, [true; 30]) == (137, 60.6, 76.4, 4, 6.8)
}

test "the same first offer gets the same verdict, whatever the dice and whoever made it" {
  (seed, total, kind) = each((2, 16, "forced"), (191, 19, "forced"), (134, 24, "insider"))
  outcome = played(Deal.new(seed, 1), [true; 30])
  first = judge(outcome.book.entries)[0]
  expect outcome.total() == total and outcome.kind_at(first.entry.seat).name == kind
  expect first.odds == Odds { fair_value: 22.5, insider_chance: 42 } and first.worth() == 1.5
}
