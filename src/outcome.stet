// A finished round with nothing hidden, and where its profit came from.
import ./book { Book, Entry, Seat }
import ./customer { Kind }
import ./deal { Deal }
import ./dice { Total, total_of }

pub data Outcome { deal: Deal, book: Book }

pub fn Outcome.total(self) -> Total {
  claim result == @deal.dice.sum()

  total_of(@deal.dice)
}

pub fn Outcome.kind_at(self, seat: Seat) -> Kind { @deal.customers[seat].motive.kind() }

pub fn Outcome.profit(self) -> Int {
  // This spells out each trade's gain, so that it doesn't rest on the code's own.
  claim result == @book.entries.sum(entry => {
    if not entry.is_accepted {
      0
    } else if entry.offer.side is :buy {
      entry.offer.lots * (entry.offer.price - @total())
    } else {
      entry.offer.lots * (@total() - entry.offer.price)
    }
  })

  @book.profit(@total())
}

// What the player had earned from one customer after the first `visits` visits.
pub fn Outcome.earned_from_seat(self, seat: Seat, visits: Size) -> Int {
  require visits <= @book.entries.size

  @book.entries[..visits].sum(entry => if entry.seat == seat { entry.gain(@total()) } else { 0 })
}

// What the player had earned from one kind of customer after the first `visits` visits.
pub fn Outcome.earned_from_kind(self, kind: Kind, visits: Size) -> Int {
  require visits <= @book.entries.size

  @book.entries[..visits].sum(entry => {
    if @kind_at(entry.seat) == kind { entry.gain(@total()) } else { 0 }
  })
}

// The round is played again, since customers would have answered those trades with other offers.
pub fn Outcome.profit_from_accepting_all(self) -> Int {
  var other = Book.new()
  while other.entries.size < deal.visit_count {
    seat = @deal.next_seat(other.entries)
    other.record(Entry { seat, offer: @deal.next_offer(other.entries), is_accepted: true })
  }

  other.profit(@total())
}

pub fn Outcome.profit_with_hindsight(self) -> Int {
  @book.entries.sum(entry => max(entry.offer.gain(@total()), 0))
}

pub proof fn earnings_add_up(outcome: Outcome) {
  spec visits = outcome.book.entries.size

  claim outcome.profit()
    == outcome.earned_from_kind(:insider, visits)
      + outcome.earned_from_kind(:forced, visits)
      + outcome.earned_from_kind(:follower, visits)
}
