// The public record of a round, and the player's cash and position.
import ./dice { Total, par }

pub const seat_count = 6

// A customer's row on the board.
pub type Seat = Int where 0 <= it < seat_count

// Even an insider who had seen six sixes would ask for no more than this.
pub type Lots = Int where 1 <= it <= 11

// A side is always the customer's. The player takes the other one.
pub table Side | sign: Int {
  buy          | 1
  sell         | -1
}

pub data Offer { side: Side, lots: Lots, price: Total }

// How many points the customer gives up against par. It's negative if they ask for better than par.
pub fn Offer.eagerness(self) -> Int { @side.sign * (@price - par) }

// What the player makes by accepting, if the dice come to `total`.
pub fn Offer.gain(self, total: Total) -> Int {
  match @side {
    :buy => @lots * (@price - total)
    :sell => @lots * (total - @price)
  }
}

// A customer's offer, without its answer. An offer that's still waiting is only ever one of these.
pub data Visit { seat: Seat, offer: Offer }

// An offer that has been accepted or passed.
pub data Entry { seat: Seat, offer: Offer, is_accepted: Bool }

pub fn Entry.visit(self) -> Visit { Visit { seat: @seat, offer: @offer } }

pub fn Entry.gain(self, total: Total) -> Int {
  if @is_accepted { @offer.gain(total) } else { 0 }
}

// `position` is the number of lots that the player holds, and is negative when they're short.
pub type Book {
  pub readonly entries: List<Entry> = [],
  pub readonly position: Int = 0,
  cash: Int = 0,
}
  claim every total: Total {
    @cash + @position * total == @entries.sum(entry => entry.gain(total))
  }

  // The player holds what customers sold to them, less what customers bought.
  claim @position == lots_traded(@entries, :sell) - lots_traded(@entries, :buy)

spec fn lots_traded(entries: [Entry], side: Side) -> Int {
  entries.sum(entry => if entry.is_accepted and entry.offer.side == side {
    entry.offer.lots
  } else {
    0
  })
}

pub fn Book.new() -> Book { Book {} }

pub fn Book.record(edit self, entry: Entry) {
  claim @entries == old @entries + [entry]

  if entry.is_accepted {
    sold = entry.offer.side.sign * entry.offer.lots
    @position -= sold
    @cash += sold * entry.offer.price
  }

  @entries.push(entry)
}

// What the player ends with if their position is settled at `total`.
pub fn Book.profit(self, total: Total) -> Int {
  claim result == @entries.sum(entry => entry.gain(total))

  // Someone who never accepts neither wins nor loses.
  claim if @entries.all(entry => not entry.is_accepted) { result == 0 }

  @cash + @position * total
}
