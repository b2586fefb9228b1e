fn book_of(entries: [Entry]) -> Book {
  var book = Book.new()
  for entry in entries { book.record(entry) }
  book
}

fn trade(side: Side, lots: Lots, price: Total) -> Entry {
  Entry { seat: 0, offer: Offer { side, lots, price }, is_accepted: true }
}

test "buying from a seller pays when the total is above the price" {
  book = book_of([trade(:sell, 3, 19)])
  expect book.position == 3
  expect book.profit(24) == 15 and book.profit(19) == 0 and book.profit(6) == -39
}

test "selling to a buyer pays when the total is below the price" {
  book = book_of([trade(:buy, 2, 23)])
  expect book.position == -2
  expect book.profit(20) == 6 and book.profit(36) == -26
}

test "buying low and selling as many high pays whatever the total" (total: Total) {
  expect book_of([trade(:sell, 2, 19), trade(:buy, 2, 24)]).profit(total) == 10
}

test "a pass is recorded, and trades nothing" (offer: Offer, total: Total) {
  book = book_of([Entry { seat: 3, offer, is_accepted: false }])
  expect book.entries.size == 1 and book.position == 0 and book.profit(total) == 0
}

test "eagerness is what the customer gives up against 21" {
  expect trade(:buy, 1, 24).offer.eagerness() == 3
  expect trade(:sell, 1, 19).offer.eagerness() == 2
  expect trade(:sell, 1, 22).offer.eagerness() == -1
}
