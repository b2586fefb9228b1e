// The game is only fun if reading the customers pays. These tests have robots play it.
import ./book { Entry, Offer, Visit, seat_count }
import ./deal { Deal }
import ./round { Round }

const rounds = 5000

fn average_profit(accepts: fn(Visit, [Entry]) -> Bool) -> Int {
  var sum = 0
  for seed in 0..rounds {
    var current = Round.new(Deal.new(seed, 1))
    while current.visit() is some(visit) { current.answer(accepts(visit, current.book.entries)) }
    sum += (current.outcome() else panic("the bell has rung")).profit()
  }

  sum / rounds
}

// How likely it is that these offers are an insider's, going by the tells on the help screen.
// `answered` is the customer's part of the record, which lacks any offer that's still waiting.
fn insider_chance(offers: [Offer], answered: [Entry]) -> F64 {
  first = offers[0]
  var score = F64(first.eagerness()) - 1.5
  for i in 1..offers.size {
    growth = F64(offers[i].lots - first.lots) - 0.5
    sweetening = F64(offers[i].eagerness() - first.eagerness()) - 0.5
    score += if answered[i - 1].is_accepted { growth } else { -growth - sweetening }
  }

  1.0 / (1.0 + (-score).exp())
}

// Estimates the total from the eagerness of the likely insiders, and accepts what beats that.
fn reader_accepts(visit: Visit, record: [Entry]) -> Bool {
  visits = record.map(entry => entry.visit()) + [visit]
  var evidence = 0.0, weight = 0.4
  for seat in 0..seat_count {
    own = visits.filter(it => it.seat == seat).map(it => it.offer)
    if own.is_empty() or own.any(offer => offer.side != own[0].side) { continue }
    eagerness = F64(max(own.sum(offer => offer.eagerness()), 0)) / F64(own.size)
    chance = insider_chance(own, record.filter(entry => entry.seat == seat))
    evidence += chance * F64(own[0].side.sign) * eagerness * 2.2
    weight += 0.6 * chance
  }

  F64(visit.offer.eagerness()) > F64(visit.offer.side.sign) * evidence / weight
}

test "accepting everything loses, and so does accepting whatever beats 21" {
  expect average_profit((_, _) => true) < -20
  expect average_profit((visit, _) => visit.offer.eagerness() > 0) < -20
}

test "reading the customers earns more than twice what three weak rules of thumb do" {
  reading = average_profit(reader_accepts)
  expect reading > 50
  expect reading > 2 * average_profit((visit, _) => visit.offer.eagerness() >= 3)
  expect reading > 2 * average_profit((visit, _) => visit.offer.lots <= 3)
  expect reading
    > 2 * average_profit((visit, past) => past.size >= 18 and visit.offer.eagerness() >= 2)
}

// The rivals below are much stronger. None of them looks at who is at the desk.
fn position(record: [Entry]) -> Int {
  record.sum(entry => if entry.is_accepted { -entry.offer.side.sign * entry.offer.lots } else { 0 })
}

fn position_after(offer: Offer, record: [Entry]) -> Int {
  position(record) - offer.side.sign * offer.lots
}

// Accepts any offer that's eager enough, and leaves it within `limit` lots of flat.
fn profit_within_limit(least_eagerness: Int, limit: Int) -> Int {
  average_profit((visit, record) => {
    visit.offer.eagerness() >= least_eagerness
      and position_after(visit.offer, record).abs() <= limit
  })
}

// Values a lot at a point less for every two that it holds, halfway through the trade. This did
// best of the rules that were tried which look only at the offer and the position.
fn dealer_accepts(visit: Visit, record: [Entry]) -> Bool {
  twice_held = position(record) + position_after(visit.offer, record)
  4 * visit.offer.eagerness() > -visit.offer.side.sign * twice_held
}

// Takes everyone's eagerness as evidence alike, and wants a point more than that suggests.
fn tape_reader_accepts(visit: Visit, record: [Entry]) -> Bool {
  above_par = visit.offer.price - 21 + record.sum(entry => entry.offer.price - 21)
  lean = 3.0 * F64(above_par) / F64(record.size + 3)
  F64(visit.offer.eagerness() - 1) > F64(visit.offer.side.sign) * lean
}

// Takes everyone's lots as evidence alike, and squares them, since the largest orders are
// insiders'. This did best of the rules that were tried which don't tell the customers apart.
fn size_reader_accepts(visit: Visit, record: [Entry]) -> Bool {
  offers = record.map(entry => entry.offer) + [visit.offer]
  demand = offers.sum(offer => offer.side.sign * offer.lots.pow(2))
  lean = 0.5 * F64(demand) / F64(record.size + 3)
  F64(visit.offer.eagerness()) - 0.5 > F64(visit.offer.side.sign) * lean
}

test "reading the customers earns half as much again as keeping near flat does" {
  set_time_limit(120s)
  reading = average_profit(reader_accepts)
  for least_eagerness in 0..=3 {
    for limit in 3..=8 {
      expect 2 * reading > 3 * profit_within_limit(least_eagerness, limit)
    }
  }
}

test "telling the customers apart beats the best rules that don't" {
  reading = average_profit(reader_accepts)
  expect reading >= average_profit(dealer_accepts) + 15
  expect reading >= average_profit(tape_reader_accepts) + 8
  expect reading > average_profit(size_reader_accepts)
}

test "the robots earn what README.md says" {
  expect average_profit((_, _) => true) == -42
  expect average_profit((_, _) => false) == 0
  expect profit_within_limit(least_eagerness: 1, limit: 5) == 44
  expect average_profit(dealer_accepts) == 52
  expect average_profit(tape_reader_accepts) == 60
  expect average_profit(size_reader_accepts) == 67
  expect average_profit(reader_accepts) == 72
}
