const calm = Mood {}
const unseen: Glimpse = [none; 6]

fn buy(lots: book.Lots, price: dice.Total) -> Offer { Offer { side: :buy, lots, price } }
fn sell(lots: book.Lots, price: dice.Total) -> Offer { Offer { side: :sell, lots, price } }

// The offers of a customer who is alone at the desk, and gets these answers.
fn offers(motive: Motive, glimpse: Glimpse, answers: [Bool], mood: Mood = calm) -> List<Offer> {
  var record = List<Entry>()
  for is_accepted in answers {
    offer = reason_for(motive, 0, glimpse, record).offer(mood)
    record.push(Entry { seat: 0, offer, is_accepted })
  }

  record.map(entry => entry.offer)
}

fn insider_offers(glimpse: Glimpse, answers: [Bool], mood: Mood = calm) -> List<Offer> {
  var peek = [false; 6]
  for i, die in glimpse { peek[i] = die is not none }
  offers(:insider(peek), glimpse, answers, mood)
}

fn follower_after(others: [Offer], mood: Mood = calm) -> Offer {
  record = others.map(offer => Entry { seat: 1, offer, is_accepted: false })
  reason_for(:follower, 0, unseen, record).offer(mood)
}

test "an insider with low dice sells, and sells more after each of two trades" {
  expect insider_offers([1, 2, 2, none, none, none], [false, true, true, true, true])
    == [sell(3, 19), sell(3, 19), sell(4, 19), sell(5, 19), sell(5, 19)]
}

test "an insider with high dice buys" {
  expect insider_offers([none, 6, 6, none, 6, 6], [false]) == [buy(6, 24)]
}

test "an insider with middling dice stays lukewarm, even in a hurry" {
  hurried = Mood { extra_eagerness: 1, hunch: :sell }
  expect insider_offers([3, 4, 3, 4, none, none], [true, true], hurried)
    == [sell(1, 22), sell(1, 22)]
  expect insider_offers([3, 4, 4, none, none, none], [true], hurried) == [buy(1, 21)]
}

test "a forced customer grows desperate when refused, and calms down after a trade" {
  expect offers(:forced(Need { side: :sell, lots: 2 }), unseen, [false, false, false, true, true])
    == [sell(2, 20), sell(3, 19), sell(3, 18), sell(3, 18), sell(2, 20)]
}

test "a mood adds a point and a lot" {
  lively = Mood { extra_eagerness: 1, extra_lots: 1 }
  expect offers(:forced(Need { side: :buy, lots: 1 }), unseen, [true], lively) == [buy(2, 23)]
}

test "a follower joins the heavier side of the last three offers" {
  expect follower_after([buy(9, 24), sell(4, 19), buy(1, 22), sell(2, 20)]) == sell(2, 20)
  expect follower_after([buy(5, 23), buy(5, 23), buy(5, 23)]) == buy(3, 23)
}

test "a follower with nobody to follow goes by a hunch" {
  expect follower_after([]) == buy(1, 21)
  expect follower_after([buy(2, 22), sell(2, 20)], Mood { hunch: :sell }) == sell(1, 21)
}

test "a follower doesn't follow their own offers" {
  expect offers(:follower, unseen, [true; 5], Mood { extra_lots: 1 }).all(it => it == buy(2, 21))
}
