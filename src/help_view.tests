import ./app { App }
import ./book { Entry }
import ./customer { Mood }
import ./deal { Deal }
import ./helpers { Answers, Player, played, squeezed }
import ./keystrokes {
  accept_all, accept_second_and_fourth_hours, enter, escape, pass_all, space, to_results,
  to_turning_dice,
}

// What a player sees before they press any key.
fn first_screen() -> Text {
  var player = Player { app: App.new(4), session: ui.Session.new((80, 24)) }
  squeezed(player.press(""))
}

const insider_entry: Text = """
  │ insider Two or three have seen 3 or 4 dice, and only offer what they │
  │ expect to win on. A lukewarm one saw middling dice. A keen one │
  │ grows after each of the first two TRADES, and shrugs off a pass. │
  """

const measure_entries: Text = """
  │ Fair value is the total to expect, given only the offers and answers so far. │
  │ Mistakes are answers that give up 1.0 or more at fair value, win or lose. │
  │ Luck is your profit, less what your trades were worth at fair value. │
  """

test "the first screen gives an insider's tell in three lines, and ends with luck" {
  shown = first_screen()
  expect shown.contains("\n{insider_entry}\n│ forced ")
  expect shown.lines().last_where(row => row.starts_with("│ ") and row != "│ │")
    == "│ Luck is your profit, less what your trades were worth at fair value. │"
}

test "? gives the tell and the measures again, and Space goes back to the board" {
  (seed, keys) = each((7, ""), (4, accept_all))
  var player = Player.new(seed)
  board = player.press(keys)
  shown = squeezed(player.press("?"))
  expect shown.contains(insider_entry) and shown.contains(measure_entries)
  expect player.press(space) == board
}

test "Enter, Esc and ? close the help too, and do nothing else" {
  var player = Player.new(2)
  results = player.press(to_results(accept_all))
  expect results.contains("Round 1   Bank -57\n") and player.press("?").contains("How to play")
  expect player.press(each(enter, escape, "?")) == results
}

test "the help fits, and no trade is made behind it" {
  var player = Player.new()
  before = player.press("yn")
  screen = player.press("?yn1")
  expect screen.contains("so look for patterns.") and not screen.contains("…")
  expect player.press(space) == before
}

test "the dice wait behind the help" {
  var player = Player.new()
  covered = player.press(to_turning_dice(accept_all) + "?")
  for _ in 0..6 { expect player.wait_for_die() == covered }

  _ = player.press(space)
  expect player.wait_for_die().count("│ ? │") == 5
}

// The help's words, run together across its lines.
fn help_words() -> Text { first_screen().replace(" │\n│ ", " ") }

// One of a customer's offers, less what their mood added to it.
type CalmOffer { lots: Int, eagerness: Int, is_accepted: Bool }

fn calm_offers(own: [Entry], moods: [Mood]) -> List<CalmOffer> {
  List.filled_by(own.size, hour => CalmOffer {
    lots: own[hour].offer.lots - moods[hour].extra_lots,
    eagerness: own[hour].offer.eagerness() - moods[hour].extra_eagerness,
    is_accepted: own[hour].is_accepted,
  })
}

fn check_keen_insider(help: Str, offers: [CalmOffer]) {
  expect help.contains("grows after each of the first two TRADES, and shrugs off a pass.")
  for hour in 1..offers.size {
    trades = offers[..hour].count(it => it.is_accepted)
    growth = if offers[hour - 1].is_accepted and trades <= 2 { 1 } else { 0 }
    expect offers[hour].lots == offers[hour - 1].lots + growth
  }
}

// The help doesn't say by how much, so each offer is compared with their first.
fn check_forced(help: Str, offers: [CalmOffer]) {
  expect help.contains("come back bigger and keener after you PASS, and calm down after a trade.")
  for hour in 1..offers.size {
    (first, offer) = (offers[0], offers[hour])
    if offers[hour - 1].is_accepted {
      expect offer.lots == first.lots and offer.eagerness == first.eagerness
    } else {
      expect offer.lots > first.lots and offer.eagerness > first.eagerness
    }
  }
}

fn check_follower(help: Str, record: [Entry], seat: Int) {
  expect help.contains("copy the heavier side of the others' last three offers.")
  for at, entry in record {
    others = record[..at].filter(it => it.seat != seat).last_items(3)
    lead = others.sum(it => it.offer.side.sign * it.offer.lots)
    if entry.seat == seat and lead != 0 { expect entry.offer.side.sign == lead.sign() }
  }
}

// Each check has the help's words beside what a player would expect from them, so that neither the
// words nor the customers can change alone.
test "every customer does what the help says of their kind" (seed: Int, answers: Answers) {
  (help, dealt) = (help_words(), Deal.new(seed, 1))
  record = played(dealt, answers).book.entries
  for seat, person in dealt.customers {
    offers = calm_offers(record.filter(entry => entry.seat == seat), person.moods)
    match person.motive {
      :insider(_) => {
        estimate = dealt.glimpse(seat).sum(die => if die is some(face) { F64(face) } else { 3.5 })
        if (estimate - 21.0).abs() >= 2.0 { check_keen_insider(help, offers) }
      }
      :forced(_) => check_forced(help, offers)
      :follower => check_follower(help, record, seat)
    }
  }
}

test "on the board, a keen insider grows with the first two trades, whenever they come" {
  (keys, offers) = each(
    (accept_all, ["✓S3", "✓S4", "✓S6", "✓S6", "✓S5"]),
    (pass_all, ["·S3", "·S3", "·S4", "·S4", "·S3"]),
    (accept_second_and_fourth_hours, ["·S3", "✓S3", "·S5", "✓S5", "·S5"]),
  )

  var player = Player.new(4)
  row = player.press(keys).lines().last_where(it => it.contains(" Mabel "))
    else panic("Mabel isn't on the board")
  expect row.words().filter(word => word.contains("@")).map(cell => cell.cut('@').0) == offers
}

test "the help says that a follower leaves their own offer out" {
  var player = Player.new(4)
  expect player.press("n".repeat(19)).contains("Greta wants to SELL")

  // Buyers lead the last three offers by 5 lots, but one of those bids was Greta's.
  latest = player.app.round.book.entries.last_items(3)
  expect latest.sum(entry => entry.offer.side.sign * entry.offer.lots) == 5
  expect Deal.new(4, 1).customers.any(it => it.name == "Greta" and it.motive is :follower)
  expect player.press("?").contains("the others' last three offers")
}
