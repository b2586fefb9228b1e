fn Deal.count_of(self, kind: Kind) -> Int { @customers.count(it => it.motive.kind() == kind) }

test "a seed repeats its deals, and its rounds differ" {
  expect Deal.new(7, 1) == Deal.new(7, 1)
  expect Deal.new(7, 1) != Deal.new(7, 2) and Deal.new(7, 1) != Deal.new(8, 1)
}

test "every deal has the cast that the rules promise" (seed: Int, number: Int) {
  deal = Deal.new(seed, number)
  expect deal.count_of(:insider) is 2..=3
  expect deal.count_of(:forced) is 2..=3
  expect deal.count_of(:follower) is 1..=2
  expect Set.of(deal.customers.map(it => it.name)).size == 6

  for seat, person in deal.customers {
    seen = deal.glimpse(seat).count(die => die is not none)
    expect if person.motive is :insider(_) { seen is 3..=4 } else { seen == 0 }
    expect deal.queues.all(queue => queue.has(seat))
  }
}

test "each die is fair" {
  var counts = [[0; 6]; 6]
  for seed in 0..3000 {
    for i, face in Deal.new(seed, 1).dice { counts[i][face - 1] += 1 }
  }

  // Each count should be 500, with a standard deviation of 20.
  expect counts.all(die => die.all(count => 420 <= count <= 580))
}

test "any customer can make an offer after any record" (deal: Deal, record: List<Entry>) {
  _ = deal.next_offer(record.first_items(visit_count - 1))
}

// No claim can say that the generator's draws are unrelated, so the tests below count them.
fn many_deals(rounds_later: Int = 0) -> List<Deal> {
  List.filled_by(6000, i => Deal.new(i / 3, 1 + i % 3 + rounds_later))
}

// One thing about a deal, as a small number. Names have the most values.
const value_count = 22
type Value = Int where 0 <= it < value_count

// The rare totals are counted with their neighbors.
fn Deal.dice_values(self) -> List<Value> {
  @dice.map(face => Value(face)) + [Value(@dice.sum().clamp(14, 28) - 14)]
}

fn Deal.motive_values(self) -> List<Value> {
  var values = List<Value>()
  for person in @customers {
    values.push(Int(person.motive.kind()))
    values.push(if person.motive is :forced(need) { 3 * Int(need.side) + need.lots } else { 0 })
    for is_seen in person.motive.peek() {
      values.push(if is_seen { 1 } else { 0 })
    }
  }

  values
}

fn Deal.name_mood_and_queue_values(self) -> List<Value> {
  var values = List<Value>()
  for person in @customers {
    values.push(names.find(person.name) else panic("every name is from the list"))
    for mood in person.moods {
      values.push(4 * Int(mood.hunch) + 2 * mood.extra_lots + mood.extra_eagerness)
    }
  }

  for queue in @queues {
    for seat in queue { values.push(seat) }
  }

  values
}

// Each table has a row for each deal. Returns a column of each, if two of their values come up
// together more or less often than chance allows, by five standard deviations.
fn related_columns(left: [List<Value>], right: [List<Value>]) -> (Int, Int)? {
  for i in 0..left[0].size {
    for j in 0..right[0].size {
      var counts = [[0; value_count]; value_count]
      for at, row in left { counts[row[i]][right[at][j]] += 1 }
      for row in counts {
        for value, count in row {
          expected = F64(row.sum() * counts.sum(other => other[value])) / F64(left.size)
          if (F64(count) - expected).abs() > 5.0 * expected.sqrt() { return (i, j) }
        }
      }
    }
  }

  none
}

test "the dice, the motives and the rest of a deal say nothing about each other" {
  deals = many_deals()
  rolls = deals.map(deal => deal.dice_values())
  motives = deals.map(deal => deal.motive_values())
  rest = deals.map(deal => deal.name_mood_and_queue_values())
  expect related_columns(rolls, motives) == none
  expect related_columns(rolls, rest) == none
  expect related_columns(motives, rest) == none

  // It does notice things that are related.
  expect related_columns(rolls, rolls) == (0, 0)
}

test "a die says nothing about the others" {
  rolls = many_deals().map(deal => deal.dice_values())
  for die in 1..dice_count {
    earlier = rolls.map(roll => copy roll[..die])
    expect related_columns(earlier, rolls.map(roll => copy roll[die..die + 1])) == none
  }
}

test "nothing in a round gives away the next round's secrets" {
  first = many_deals()
    .map(deal => deal.dice_values() + deal.motive_values() + deal.name_mood_and_queue_values())
  next = many_deals(rounds_later: 1).map(deal => deal.dice_values() + deal.motive_values())
  expect related_columns(first, next) == none
}

test "a seat says nothing about who is in it" {
  deals = many_deals()

  // A round has 2.5 insiders, 2.25 forced customers and 1.25 followers on average. Each count has a
  // standard deviation of under 40.
  for (kind, expected) in [(Kind.insider, 2500), (Kind.forced, 2250), (Kind.follower, 1250)] {
    for seat in 0..seat_count {
      count = deals.count(deal => deal.customers[seat].motive.kind() == kind)
      expect (count - expected).abs() < 160
    }
  }
}
