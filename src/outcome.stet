// A finished round with nothing hidden, and where its profit came from.
import ./book { Book, Entry, Offer, Seat }
import ./customer { Kind }
import ./deal { Deal }
import ./dice { Total, total_of }

pub data Outcome { deal: Deal, book: Book }

pub fn Outcome.total(self) -> Total {
  claim result == @deal.dice.sum()

  total_of(@deal.dice)
}

pub fn Outcome.kind_at(self, seat: Seat) -> Kind {
  claim (@deal.customers[seat].motive, result) is (:insider(_), :insider)
    | (:forced(_), :forced)
    | (:follower, :follower)

  @deal.customers[seat].motive.kind()
}

// This spells out an offer's gain, so that the claims don't rest on the code's own.
spec fn true_gain(offer: Offer, total: Total) -> Int {
  if offer.side is :buy {
    offer.lots * (offer.price - total)
  } else {
    offer.lots * (total - offer.price)
  }
}

pub fn Outcome.profit(self) -> Int {
  claim result == @book.entries.sum(entry => {
    if entry.is_accepted { true_gain(entry.offer, @total()) } else { 0 }
  })

  @book.profit(@total())
}

// What the player had earned from one customer after the first `visits` visits.
pub fn Outcome.earned_from_seat(self, seat: Seat, visits: Size) -> Int {
  require visits <= @book.entries.size

  claim result == @book.entries[..visits].sum(entry => {
    if entry.is_accepted and entry.seat == seat { true_gain(entry.offer, @total()) } else { 0 }
  })

  @book.entries[..visits].sum(entry => if entry.seat == seat { entry.gain(@total()) } else { 0 })
}

// What the player had earned from one kind of customer after the first `visits` visits.
pub fn Outcome.earned_from_kind(self, kind: Kind, visits: Size) -> Int {
  require visits <= @book.entries.size

  claim result == @book.entries[..visits].sum(entry => {
    is_theirs = @kind_at(entry.seat) == kind
    if entry.is_accepted and is_theirs { true_gain(entry.offer, @total()) } else { 0 }
  })

  @book.entries[..visits].sum(entry => {
    if @kind_at(entry.seat) == kind { entry.gain(@total()) } else { 0 }
  })
}

// The round is played again, since customers would have answered those trades with other offers.
pub fn Outcome.profit_from_accepting_all(self) -> Int {
  var other = Book.new()
  while other.entries.size < deal.visit_count {
    seat = @deal.next_seat(other.entries)
    other.record(Entry { seat, offer: @deal.next_offer(other.entries), is_accepted: true })
  }

  other.profit(@total())
}

pub proof fn earnings_add_up(outcome: Outcome) {
  spec visits = outcome.book.entries.size

  claim outcome.profit()
    == outcome.earned_from_kind(:insider, visits)
      + outcome.earned_from_kind(:forced, visits)
      + outcome.earned_from_kind(:follower, visits)
}
