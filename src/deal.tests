fn Deal.count_of(self, kind: Kind) -> Int { @customers.count(it => it.motive.kind() == kind) }

test "a seed repeats its deals, and its rounds differ" {
  expect Deal.new(7, 1) == Deal.new(7, 1)
  expect Deal.new(7, 1) != Deal.new(7, 2) and Deal.new(7, 1) != Deal.new(8, 1)
}

test "every deal has the cast that the rules promise" (seed: Int, number: Int) {
  deal = Deal.new(seed, number)
  expect deal.count_of(:insider) is 2..=3
  expect deal.count_of(:forced) is 2..=3
  expect deal.count_of(:follower) is 1..=2
  expect Set.of(deal.customers.map(it => it.name)).size == 6

  for seat, person in deal.customers {
    seen = deal.glimpse(seat).count(die => die is not none)
    expect if person.motive is :insider(_) { seen is 3..=4 } else { seen == 0 }
    expect deal.queues.all(queue => queue.has(seat))
  }
}

test "each die is fair" {
  var counts = [[0; 6]; 6]
  for seed in 0..3000 {
    for i, face in Deal.new(seed, 1).dice { counts[i][face - 1] += 1 }
  }

  // Each count should be 500, with a standard deviation of 20.
  expect counts.all(die => die.all(count => 420 <= count <= 580))
}

test "any customer can make an offer after any record" (deal: Deal, record: List<Entry>) {
  _ = deal.next_offer(record.first_items(visit_count - 1))
}
