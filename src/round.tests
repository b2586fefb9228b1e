import random { Rng }
import ./dice
import ./helpers { Answers, played }

test "the bell rings after thirty answers, and only then is there an outcome" {
  var round = Round.new(Deal.new(1, 1))
  for visit in 0..30 {
    expect round.visit() is not none and round.outcome() is none
    round.answer(visit % 2 == 0)
  }

  expect round.visit() is none
  expect round.outcome()?.deal == Deal.new(1, 1)
}

test "dice that nobody saw change no offer" (seed: Int, other: dice.Dice, answers: Answers) {
  dealt = Deal.new(seed, 1)
  var swapped = copy dealt
  for i, face in other {
    if dealt.customers.all(person => not person.motive.peek()[i]) { swapped.dice[i] = face }
  }

  expect played(dealt, answers).book.entries == played(swapped, answers).book.entries
}

// A round with the same names, record and waiting offer, but the secrets of an unrelated deal.
pub fn lookalike_of(real: Round, edit rng: Rng) -> Round {
  waiting = real.visit()
  done = real.book.entries.size

  // The rarest offer is made in about one deal of 25,000.
  for _ in 0..1_000_000 {
    var other = Deal.new(rng.below(1 << 40), 1)
    if waiting is some(visit) {
      other.queues[done / 6][done % 6] = visit.seat
      if other.next_offer(real.book.entries) != visit.offer { continue }
    }

    for seat, person in real.deal.open().customers { other.customers[seat].name = person.name }
    return Round { deal: hide(other), book: real.book }
  }

  panic("no other deal has this offer")
}

test "a lookalike has the same public record, and often other secrets" {
  done = each(0, 14, 29, 30)
  var rng = random.new(1), other_totals = 0, other_kinds = 0
  for seed in 0..100 {
    var real = Round.new(Deal.new(seed, 1))
    for _ in 0..done { real.answer(rng.chance(0.5)) }
    other = lookalike_of(real, edit rng)
    expect other.book == real.book and other.visit() == real.visit()

    // The customer at the desk is the hardest to disguise, since a late offer seldom fits two
    // kinds.
    seat = real.visit()?.seat else 0
    if other.deal.open().dice.sum() != real.deal.open().dice.sum() { other_totals += 1 }
    if other.deal.open().customers[seat].motive.kind()
        != real.deal.open().customers[seat].motive.kind() {
      other_kinds += 1
    }
  }

  expect other_totals >= 75 and other_kinds >= 10
}
