// The game is only fun if reading the customers pays. These tests have robots play it.
import ./book { Entry, Offer, seat_count }
import ./deal { Deal }
import ./round { Round, Visit }

const rounds = 300

fn average_profit(accepts: fn(Visit, [Entry]) -> Bool) -> Int {
  var sum = 0
  for seed in 0..rounds {
    var current = Round.new(Deal.new(seed, 1))
    while current.visit() is some(visit) { current.answer(accepts(visit, current.book.entries)) }
    sum += (current.outcome() else panic("the bell has rung")).profit()
  }

  sum / rounds
}

// How likely it is that these offers are an insider's, going by the tells on the help screen.
fn insider_chance(own: [Entry]) -> F64 {
  first = own[0].offer
  var score = F64(first.eagerness()) - 1.5
  for i in 1..own.size {
    growth = F64(own[i].offer.lots - first.lots) - 0.5
    sweetening = F64(own[i].offer.eagerness() - first.eagerness()) - 0.5
    score += if own[i - 1].is_accepted { growth } else { -growth - sweetening }
  }

  1.0 / (1.0 + (-score).exp())
}

// Estimates the total from the eagerness of the likely insiders, and accepts what beats that.
fn reader_accepts(visit: Visit, record: [Entry]) -> Bool {
  seen = record + [Entry { seat: visit.seat, offer: visit.offer, is_accepted: false }]
  var evidence = 0.0, weight = 0.4
  for seat in 0..seat_count {
    own = seen.filter(entry => entry.seat == seat)
    if own.is_empty() or own.any(entry => entry.offer.side != own[0].offer.side) { continue }
    eagerness = F64(max(own.sum(entry => entry.offer.eagerness()), 0)) / F64(own.size)
    chance = insider_chance(own)
    evidence += chance * F64(own[0].offer.side.sign) * eagerness * 2.2
    weight += 0.6 * chance
  }

  F64(visit.offer.eagerness()) > F64(visit.offer.side.sign) * evidence / weight
}

test "accepting everything loses, and so does accepting whatever beats 21" {
  expect average_profit((_, _) => true) < -20
  expect average_profit((visit, _) => visit.offer.eagerness() > 0) < -20
}

test "reading the customers earns more than twice what a rule of thumb does" {
  reading = average_profit(reader_accepts)
  expect reading > 50
  expect reading > 2 * average_profit((visit, _) => visit.offer.eagerness() >= 3)
  expect reading > 2 * average_profit((visit, _) => visit.offer.lots <= 3)
  expect reading
    > 2 * average_profit((visit, past) => past.size >= 18 and visit.offer.eagerness() >= 2)
}
