// A round in play. It keeps the deal to itself until the closing bell.
import ./book { Book, Entry, Seat, Visit }
import ./deal { Deal, visit_count }
import ./hidden { Hidden, hide }
import ./outcome { Outcome }

pub type Round { deal: Hidden<Deal>, pub readonly book: Book }
  claim @book.entries.size <= visit_count

  // The dice never change, and nor does who saw which.
  claim every method { @deal == old @deal }

pub fn Round.new(take dealt: Deal) -> Round {
  claim result.deal.open() == old dealt and result.book.entries.is_empty()

  // Nothing from the deal is kept where it isn't hidden.
  claim identical(result, Round { deal: result.deal, book: Book.new() })

  Round { deal: hide(dealt), book: Book.new() }
}

pub spec fn Round.is_same_deal(self, other: Round) -> Bool { @deal == other.deal }

pub fn Round.name(self, seat: Seat) -> Str {
  // Views can call this before the bell, so it mustn't come to say any more.
  claim result == @deal.open().customers[seat].name

  @deal.open().customers[seat].name
}

// Returns none once the bell has rung.
pub fn Round.visit(self) -> Visit? {
  spec truth = @deal.open()

  claim (result is none) == (@book.entries.size == 30)
  claim if result is some(visit) {
    visit == Visit { seat: truth.next_seat(@book.entries), offer: truth.next_offer(@book.entries) }
  }

  if @book.entries.size == visit_count { return none }
  dealt = @deal.open()
  Visit { seat: dealt.next_seat(@book.entries), offer: dealt.next_offer(@book.entries) }
}

pub fn Round.answer(edit self, is_accepted: Bool) {
  require @book.entries.size < visit_count

  // Exactly the offer that was on the desk is recorded, after all that was there.
  claim (old self).visit() is some(shown)
    and @book.entries
      == old @book.entries + [Entry { seat: shown.seat, offer: shown.offer, is_accepted }]

  visit = @visit() else panic("a customer is waiting until the bell rings")
  @book.record(Entry { seat: visit.seat, offer: visit.offer, is_accepted })
}

// This is the only way to the dice and the customers' motives.
pub fn Round.outcome(self) -> Outcome? {
  claim (result is not none) == (@book.entries.size == 30)
  claim if result is some(shown) {
    shown.deal == @deal.open() and shown.book.entries == @book.entries
  }

  if @book.entries.size < visit_count { return none }
  Outcome { deal: @deal.open(), book: @book }
}
