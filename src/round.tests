import ./dice
import ./helpers { Answers, played }

test "the bell rings after thirty answers, and only then is there an outcome" {
  var round = Round.new(Deal.new(1, 1))
  for visit in 0..30 {
    expect round.visit() is not none and round.outcome() is none
    round.answer(visit % 2 == 0)
  }

  expect round.visit() is none
  expect round.outcome()?.deal == Deal.new(1, 1)
}

test "dice that nobody saw change no offer" (seed: Int, other: dice.Dice, answers: Answers) {
  dealt = Deal.new(seed, 1)
  var swapped = copy dealt
  for i, face in other {
    if dealt.customers.all(person => not person.motive.peek()[i]) { swapped.dice[i] = face }
  }

  expect played(dealt, answers).book.entries == played(swapped, answers).book.entries
}
