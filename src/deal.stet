// Everything that chance decides, all of it before the round begins.
import random { Rng }
import ./book { Entry, Offer, Seat, Side, seat_count }
import ./customer { Kind, Mood, Motive, Need, Reason, reason_for }
import ./dice { Dice, Glimpse, dice_count, glimpse_of }

pub const hour_count = 5
pub const visit_count = hour_count * seat_count

// The position of a visit in its round.
pub type Step = Int where 0 <= it < visit_count

const names: List<Text> = [
  "Ada", "Boris", "Cleo", "Dev", "Edith", "Femi", "Greta", "Hugo", "Imani", "Jonas", "Keiko",
  "Luis", "Mabel", "Nils", "Odile", "Priya", "Rosa", "Samir", "Tess", "Uma", "Vera", "Wen",
]

pub data Customer { name: Text, motive: Motive, moods: [Mood; hour_count] }
pub type Cast = List<Customer> where it.size == seat_count

// The order in which the customers come to the desk in each hour.
pub type Queues = [[Seat; seat_count]; hour_count]

pub data Deal { dice: Dice, customers: Cast, queues: Queues }

// Deals one of a seed's rounds. The same seed and number always give the same deal.
pub fn Deal.new(seed: Int, round_number: Int) -> Deal {
  spec roll = roll_dice(random.stream(seed, round_number))

  // The dice stay as they fell, and nothing else in the deal is chosen by looking at them.
  claim result.dice == roll.dice
  claim (result.customers, result.queues) == random_visitors(roll.rng_after)

  Roll { dice, rng_after } = roll_dice(random.stream(seed, round_number))
  (customers, queues) = random_visitors(rng_after)
  Deal { dice, customers, queues }
}

// The dice as they fell, and the generator that deals the rest.
data Roll { dice: Dice, rng_after: Rng }

fn roll_dice(take rng: Rng) -> Roll {
  var dice: Dice = [1; dice_count]
  for edit face in dice { face = rng.between(1, 6) }
  Roll { dice, rng_after: rng }
}

// This mustn't be given the dice, or the seed, from which it could roll them again.
fn random_visitors(start: Rng) -> (Cast, Queues) {
  var rng = start

  // The sixth kind varies, so that the last customer can't be named by elimination.
  extras: [Kind; 4] = [:insider, :insider, :forced, :follower]
  var kinds = [Kind.insider, :insider, :forced, :forced, :follower, extras[rng.below(4)]]
  rng.shuffle(edit kinds)

  var unused_names = copy names
  customers = kinds.map(kind => Customer {
    name: unused_names.remove(rng.below(unused_names.size)),
    motive: random_motive(edit rng, kind),
    moods: random_moods(edit rng),
  })

  var queues: Queues = [[0, 1, 2, 3, 4, 5]; hour_count]
  for edit queue in queues { rng.shuffle(edit queue) }

  (customers, queues)
}

fn random_motive(edit rng: Rng, kind: Kind) -> Motive {
  match kind {
    :insider => {
      var peek = [true, true, true, rng.below(2) == 0, false, false]
      rng.shuffle(edit peek)
      :insider(peek)
    }
    :forced => :forced(Need { side: random_side(edit rng), lots: rng.between(1, 3) })
    :follower => :follower
  }
}

fn random_moods(edit rng: Rng) -> [Mood; hour_count] {
  var moods = [Mood {}; hour_count]
  for edit mood in moods {
    mood.extra_eagerness = rng.below(2)
    mood.extra_lots = rng.below(2)
    mood.hunch = random_side(edit rng)
  }

  moods
}

fn random_side(edit rng: Rng) -> Side {
  if rng.below(2) == 0 { :buy } else { :sell }
}

// Who makes the visit that follows those in `record`.
pub fn Deal.next_seat(self, record: [Entry]) -> Seat {
  require record.size < visit_count

  // The queues alone decide it, whatever the dice and whoever is who.
  claim result == @queues[record.size / 6][record.size % 6]

  @queues[record.size / seat_count][record.size % seat_count]
}

pub fn Deal.glimpse(self, seat: Seat) -> Glimpse {
  glimpse_of(@dice, @customers[seat].motive.peek())
}

pub fn Deal.next_reason(self, record: [Entry]) -> Reason {
  require record.size < visit_count

  seat = @next_seat(record)
  reason_for(@customers[seat].motive, seat, @glimpse(seat), record)
}

pub fn Deal.next_offer(self, record: [Entry]) -> Offer {
  require record.size < visit_count
  spec motive = @customers[@next_seat(record)].motive

  // An insider only makes offers that they expect to win on.
  claim if motive is :insider(peek) {
    match result.side {
      :buy => 2 * result.price < twice_expected_total(@dice, peek)
      :sell => 2 * result.price > twice_expected_total(@dice, peek)
    }
  }

  // A forced customer keeps to their side, and pays for it, whatever has happened.
  claim if motive is :forced(need) {
    result.side == need.side
      and result.lots >= need.lots
      and if need.side is :buy { result.price > 21 } else { result.price < 21 }
  }

  @next_reason(record).offer(@customers[@next_seat(record)].moods[record.size / seat_count])
}

spec fn twice_expected_total(dice: Dice, peek: dice.Peek) -> Int {
  range_list(0, 6).sum(i => if peek[i] { 2 * dice[i] } else { 7 })
}

// Take two visits in a row by an insider whose estimate is at least 2 from 21. Moods aside, the
// later offer is one lot bigger if the earlier was their first or second trade, and else the same.
pub proof fn keen_insiders_grow_twice(
  dealt: Deal,
  earlier: List<Entry>,
  answered: Entry,
  between: List<Entry>,
) {
  spec seat = answered.seat
  spec later = earlier + [answered] + between
  spec trades = (earlier + [answered]).count(it => it.seat == seat and it.is_accepted)

  require later.size < visit_count
  require dealt.next_seat(earlier) == seat, dealt.next_seat(later) == seat
  require between.all(it => it.seat != seat)
  require dealt.customers[seat].motive is :insider(peek)
    and (twice_expected_total(dealt.dice, peek) - 2 * 21).abs() >= 2 * 2

  claim lots_without_mood(dealt, later)
    == lots_without_mood(dealt, earlier) + if answered.is_accepted and trades <= 2 { 1 } else { 0 }

  spec own = earlier.filter(it => it.seat == seat)
  prove between.filter(it => it.seat == seat).is_empty()
  prove later.filter(it => it.seat == seat) == own + [answered]
  prove trades == (own + [answered]).count(it => it.is_accepted)
  spec lean = dice.lean_of(dealt.glimpse(seat))
  prove lean == twice_expected_total(dealt.dice, dealt.customers[seat].motive.peek()) - 42
  prove dealt.next_reason(earlier) == :knows(lean, own.count(it => it.is_accepted))
  prove dealt.next_reason(later) == :knows(lean, trades)
}

spec fn lots_without_mood(dealt: Deal, record: [Entry]) -> Int {
  require record.size < visit_count

  mood = dealt.customers[dealt.next_seat(record)].moods[record.size / seat_count]
  dealt.next_offer(record).lots - mood.extra_lots
}

// Change the dice that a customer hasn't seen, and everything about the other customers. Given the
// same public record, the customer makes the same offer.
pub proof fn offers_use_only_what_is_known(a: Deal, b: Deal, record: List<Entry>, seat: Seat) {
  require record.size < visit_count
  require a.next_seat(record) == seat, b.next_seat(record) == seat
  require a.customers[seat].motive == b.customers[seat].motive
  require a.customers[seat].moods == b.customers[seat].moods
  require if a.customers[seat].motive is :insider(peek) {
    every i in 0..dice_count {
      if peek[i] { a.dice[i] == b.dice[i] }
    }
  }

  claim a.next_offer(record) == b.next_offer(record)
}
