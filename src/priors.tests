import ./deal { Deal }

test "the weights leave nothing out" {
  expect rolls.size == 462 and rolls.sum(roll => roll.weight) == 46_656
  expect rolls.sum(roll => roll.weight * roll.total) == 21 * 46_656
  expect needs.size * need_weight == kind_weight
  for at in 0..rolls.size {
    expect insights.sum(insight => insight.weights[at]) == kind_weight
  }

  seatings = seatings_by_insiders.values().flatten()
  expect seatings.size == 210 and seatings.sum(seating => seating.weight) == 720
}

// Only values that have a weight may come up, each within five standard deviations of its share.
fn check_shares<T: Key + Copy>(dealt: [T], weights: [(T, Int)]) {
  var counts = Map<T, Int>()
  for value in dealt { counts.increment(value) }
  whole = weights.sum(((_, weight)) => weight)
  for (value, weight) in weights {
    expected = F64(dealt.size) * F64(weight) / F64(whole)
    expect (F64(counts.swap_remove(value) else 0) - expected).abs() <= 5.0 * expected.sqrt()
  }

  expect counts.is_empty()
}

test "the dealer draws everything as often as its weight says" {
  deals = List.filled_by(100_000, seed => Deal.new(seed, 1))
  check_shares(
    deals.map(it => it.dice.sorted()),
    rolls.map(roll => (roll.dice.sorted(), roll.weight)),
  )
  check_shares(
    deals.map(it => it.customers.map(person => person.motive.kind())),
    seatings_by_insiders.values().flatten().map(seating => (seating.kinds, seating.weight)),
  )

  var dealt_moods = List<Mood>(), dealt_needs = List<Need>(), dealt_leans = List<Lean>()
  for dealt in deals {
    for seat, person in dealt.customers {
      dealt_moods.extend(person.moods)
      if person.motive is :forced(need) { dealt_needs.push(need) }
      if person.motive is :insider(_) { dealt_leans.push(lean_of(dealt.glimpse(seat))) }
    }
  }

  check_shares(dealt_moods, moods.map(mood => (mood, 1)))
  check_shares(dealt_needs, needs.map(need => (need, need_weight)))
  check_shares(dealt_leans, insights.map(it => {
    (it.lean, List.filled_by(rolls.size, at => rolls[at].weight * it.weights[at]).sum())
  }))
}
