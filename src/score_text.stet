// The words for a score, which the closing lines, the score box and the results share.
import ./look { signed, signed_tenths }
import ./verdict { Score }

pub fn profit_text(profit: Int, rounds: Size) -> Text {
  "{signed(profit)} after {rounds.with_noun("round", "rounds")}"
}

pub fn luck_text(score: Score) -> Text {
  "Expected {signed_tenths(score.expected)}, luck {signed_tenths(score.luck())}"
}

pub fn mistakes_text(score: Score) -> Text {
  match score.mistakes {
    0 => "No mistakes"
    1 => "1 mistake cost {score.cost}"
    else => "{score.mistakes} mistakes cost {score.cost}"
  }
}

expect mistakes_text(Score { profit: 0, expected: 0.0, mistakes: 1, cost: 1.5 })
  == "1 mistake cost 1.5"
