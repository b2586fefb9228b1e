// How likely each part of a deal is before any offer, as whole-number weights. These have to match
// what src/deal.stet draws.
import ./book { Seat, Side, seat_count }
import ./customer { Kind, Mood, Need }
import ./dice { Dice, Lean, Peek, Total, dice_count, glimpse_of, lean_of, total_of }

// Each is as likely as the others.
pub const moods = all_moods()

fn all_moods() -> List<Mood> {
  var found = List<Mood>()
  for extra_eagerness in 0..=1 {
    for extra_lots in 0..=1 {
      for hunch in Side.all { found.push(Mood { extra_eagerness, extra_lots, hunch }) }
    }
  }

  found
}

// The motives of each kind weigh this much together, so that the kinds can be compared.
pub const kind_weight = 120

pub const needs = Side.all.flat_map(side => List.filled_by(3, i => Need { side, lots: i + 1 }))
pub const need_weight = kind_weight / 6

// Half of all insiders see one of the 20 sets of three dice, and half one of the 15 sets of four.
table peek_weight(dice_seen: Int) -> Int {
  3    => kind_weight / 2 / 20
  4    => kind_weight / 2 / 15
  else => 0
}

// No die is likelier to be seen than another, so their order doesn't matter. That leaves 462 rolls
// of the 46,656, and `weight` counts the orders of each.
pub data SortedRoll { dice: Dice, total: Total, weight: Int }

pub const rolls = all_rolls()

fn all_rolls() -> List<SortedRoll> {
  // A die shows 1 until it's rolled, so the first of the sorted dice is always free to roll.
  var orders = Map<Dice, Int>()
  orders[[1; dice_count]] = 1
  for _ in 0..dice_count {
    for before, count in replace(edit orders, Map()) {
      for face in 1..=6 {
        var faces = copy before
        faces[0] = face
        faces.sort()
        orders.get_or_insert(faces, 0) += count
      }
    }
  }

  orders.map((faces, weight) => SortedRoll { dice: faces, total: total_of(faces), weight })
}

// A lean that an insider can have. For each of `rolls`, it has the weight of the peeks that give
// it.
pub data Insight { lean: Lean, weights: List<Int> }

pub const insights = all_insights()

fn all_insights() -> List<Insight> {
  var by_lean = Map<Lean, List<Int>>()
  for number in 0..2.pow(dice_count) {
    var peek: Peek = [false; dice_count]
    for i in 0..dice_count { peek[i] = digit(number, i, 2) == 1 }
    weight = peek_weight(peek.count(is_seen => is_seen))
    if weight == 0 { continue }

    for at, roll in rolls {
      lean = lean_of(glimpse_of(roll.dice, peek))
      by_lean.get_or_insert_by(lean, () => List.filled(rolls.size, 0))[at] += weight
    }
  }

  by_lean.map((lean, weights) => Insight { lean, weights })
}

// The kind of customer in each seat.
pub data Seating { kinds: List<Kind>, weight: Int }

// The sixth customer is an insider in half of all rounds, and each other kind in a quarter. That
// share of 720 is split among the 60 or 90 ways to seat the six.
table seating_weight(insiders: Int, forced: Int) -> Int {
  3 | 2 => 360 / 60
  2 | 3 => 180 / 60
  2 | 2 => 180 / 90
  _ | _ => 0
}

// Every seating that can be dealt, by its insiders' seats. Only those say anything about the dice.
pub const seatings_by_insiders = all_seatings().group_by(seating => seating.insiders())

fn Seating.insiders(self) -> List<Seat> {
  List.filled_by(seat_count, seat => Seat(seat)).filter(seat => @kinds[seat] is :insider)
}

fn all_seatings() -> List<Seating> {
  var found = List<Seating>()
  for number in 0..Kind.all.size.pow(seat_count) {
    kinds = List.filled_by(seat_count, seat => Kind.all[digit(number, seat, Kind.all.size)])
    weight = seating_weight(kinds.count(it => it is :insider), kinds.count(it => it is :forced))
    if weight > 0 { found.push(Seating { kinds, weight }) }
  }

  found
}

fn digit(number: Int, place: Size, base: Int) -> Int { number / base.pow(place) % base }
