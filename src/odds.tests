import random
import ./customer { Kind, Mood, Need }
import ./deal { Deal }
import ./dice { Dice, Glimpse, glimpse_of }
import ./helpers { low_deal, odds_of_last, played, random_answers }

test "the odds move with each offer" {
  record = played(Deal.new(2, 1), [true; 30]).book.entries
  odds = List.filled_by(7, step => odds_of_last(record[..step + 1]))
  expect odds.map(it => it.fair_value) == [22.5, 20.3, 20.2, 15.7, 16.0, 16.6, 18.5]
  expect odds.map(it => it.insider_chance) == [42, 39, 23, 100, 17, 28, 0]
}

test "a fair value of 20.55003 is rounded up" {
  expect odds_of_last(played(Deal.new(7, 1), [true; 30]).book.entries[..18]).fair_value == 20.6
}

// The model below tries all 46,656 rolls, every peek and every shuffle of the seats, in floats. It
// shares only the customers' own rules with the game, and none of src/priors.stet.
fn chance_of_offers(motive: Motive, glimpse: Glimpse, seat: Seat, record: [Entry]) -> F64 {
  var chance = 1.0
  for at, entry in record {
    if entry.seat != seat or chance == 0.0 { continue }
    reason = reason_for(motive, seat, glimpse, record[..at])
    offers = List.filled_by(8, i => {
      reason.offer(Mood {
        extra_eagerness: i % 2,
        extra_lots: i / 2 % 2,
        hunch: book.Side.all[i / 4],
      })
    })

    chance *= F64(offers.count(it => it == entry.offer)) / 8.0
  }

  chance
}

fn mean(values: [F64]) -> F64 { values.sum() / F64(values.size) }

fn peeks_of(size: Int) -> List<dice.Peek> {
  var peeks = List.filled(64, [false; 6])
  for bits in 0..64 {
    for i, bit in [1, 2, 4, 8, 16, 32] { peeks[bits][i] = (bits & bit) != 0 }
  }

  peeks.filter(peek => peek.count(it => it) == size)
}

fn chances_of_kinds() -> Map<List<Kind>, F64> {
  var chances = Map<List<Kind>, F64>()
  for extra in [Kind.insider, :insider, :forced, :follower] {
    for shuffle in 0..720 {
      var unseated: List<Kind> = [:insider, :insider, :forced, :forced, :follower, extra]
      kinds = [120, 24, 6, 2, 1, 1].map(block => unseated.remove(shuffle / block % unseated.size))
      chances.get_or_insert(kinds, 0.0) += 1.0 / 4.0 / 720.0
    }
  }

  chances
}

// Returns the expected total and the insider chance, not rounded.
fn model(record: [Entry]) -> (F64, F64) {
  (seatings, peeks_by_size) = (chances_of_kinds(), [peeks_of(3), peeks_of(4)])
  needs = List.filled_by(6, i => Need { side: book.Side.all[i % 2], lots: 1 + i / 2 })

  // The chance of each seat's offers, for each kind. The insider's is filled in for each roll.
  var by_kind = List.filled_by(6, seat => [
    0.0,
    mean(needs.map(need => chance_of_offers(:forced(need), [none; 6], seat, record))),
    chance_of_offers(:follower, [none; 6], seat, record),
  ])

  var by_glimpse = Map<Glimpse, List<F64>>(), whole = 0.0, totals = 0.0, as_insider = 0.0
  for number in 0..46_656 {
    var roll: Dice = [1; 6]
    for i, unit in [1, 6, 36, 216, 1296, 7776] { roll[i] = 1 + number / unit % 6 }
    for edit chances in by_kind { chances[0] = 0.0 }
    for peeks in peeks_by_size {
      for peek in peeks {
        glimpse = glimpse_of(roll, peek)
        by_seat = by_glimpse.get_or_insert_by(glimpse, () => {
          List.filled_by(6, seat => chance_of_offers(:insider(peek), glimpse, seat, record))
        })

        for seat, chance in by_seat { by_kind[seat][0] += chance / 2.0 / F64(peeks.size) }
      }
    }

    for kinds, prior in seatings {
      var chance = prior
      for seat, kind in kinds { chance *= by_kind[seat][Int(kind)] }
      whole += chance
      totals += chance * F64(roll.sum())
      if kinds[record[record.size - 1].seat] is :insider { as_insider += chance }
    }
  }

  (totals / whole, as_insider / whole)
}

// An exact half may round either way, and the model's floats may be just to one side of it.
fn check_against_model(record: [Entry]) {
  (odds, (total, chance)) = (odds_of_last(record), model(record))
  expect (F64(odds.fair_value.units) - 10.0 * total).abs() <= 0.500001
  expect (F64(odds.insider_chance) - 100.0 * chance).abs() <= 0.500001
}

test "the odds are those of a model that tries every deal" {
  set_time_limit(120s)
  step = each(0..30)
  var rng = random.new(step)
  answers = random_answers(edit rng)
  check_against_model(played(Deal.new(step, 1), answers).book.entries[..step + 1])
}

// Middling dice hide the most of an insider's moods, so they give the largest weights.
test "the odds are right with three insiders, whose dice are middling or extreme" {
  set_time_limit(120s)
  var dealt = low_deal()
  dealt.dice = each([3, 4, 4, 3, 4, 4], [4; 6], [6; 6], [1; 6])
  dealt.customers[5].motive = dealt.customers[0].motive
  check_against_model(played(dealt, [each(true, false); 30]).book.entries)
}
