// A player copies each offer off the screen into a ledger, and checks the game's figures against
// it. The ledger mustn't call the game's sums or formatting, or it would share their mistakes. It
// takes only the odds from the game, since src/odds.tests has a model of those.
import random
import ./book { Entry, Offer }
import ./customer { Kind, Mood, Motive, Need }
import ./deal { Deal }
import ./helpers {
  Answers, Player, low_deal, odds_of_last, played, random_answers, reason_on, squeezed,
}
import ./keystrokes { enter, space }
import ./odds { Odds }
import ./round { Round }

// `bought` is from the player's side, and is negative for a sale.
type Note { name: Text, bought: Int, price: Int, is_accepted: Bool }

fn Note.gain(self, total: Int) -> Int { @bought * (total - @price) }

fn Note.terms(self) -> Text {
  "{if @bought > 0 { "SELL" } else { "BUY" }} {@bought.abs()} at {@price}"
}

fn Note.marks(self) -> Text { "!".repeat(max(@bought.sign() * (21 - @price), 0)) }

fn Note.cell(self) -> Text {
  "{if @bought > 0 { "S" } else { "B" }}{@bought.abs()}@{@price}{@marks()}"
}

fn read_offer(screen: Str, is_accepted: Bool) -> Note? {
  row = try screen.lines().first_where(it => it.contains(" wants to "))
  ["│", name, "wants", "to", side, lots, "at", price, ..] = row.words().list() else return none
  bought = (if side == "SELL" { 1 } else { -1 }) * (try lots.to_int())
  Note { name, bought, price: try price.to_int(), is_accepted }
}

fn trades(notes: [Note]) -> List<Note> { notes.filter(note => note.is_accepted) }
fn held(notes: [Note]) -> Int { trades(notes).sum(note => note.bought) }
fn profit(notes: [Note], total: Int) -> Int { trades(notes).sum(note => note.gain(total)) }

fn of_kind(notes: [Note], kind: Kind, dealt: Deal) -> List<Note> {
  notes.filter(note => dealt.customers.any(it => it.name == note.name and it.motive.kind() == kind))
}

fn signed(number: Int) -> Text {
  if number > 0 { "+{number}" } else { "{number}" }
}

// What could be known at the last of these notes.
fn latest_odds(notes: [Note], dealt: Deal) -> Odds {
  odds_of_last(notes.map(note => Entry {
    seat: dealt.customers.find_where(it => it.name == note.name) else panic("they have a seat"),
    offer: Offer {
      side: if note.bought > 0 { :sell } else { :buy },
      lots: note.bought.abs(),
      price: note.price,
    },
    is_accepted: note.is_accepted,
  }))
}

// The worth and the cost are in tenths. Only a mistake has a cost.
type Judgment { odds: Odds, worth: Int, cost: Int? }

fn judgments(notes: [Note], dealt: Deal) -> List<Judgment> {
  List.filled_by(notes.size, at => {
    (note, odds) = (notes[at], latest_odds(notes[..at + 1], dealt))
    worth = note.bought * (odds.fair_value.units - 10 * note.price)
    is_mistake = if note.is_accepted { worth <= -10 } else { worth >= 10 }
    Judgment { odds, worth, cost: if is_mistake { worth.abs() } else { none } }
  })
}

fn tenths(count: Int) -> Text { "{count.abs() / 10}.{count.abs() % 10}" }
fn signed_tenths(count: Int) -> Text { ["-", "", "+"][count.sign() + 1] + tenths(count) }

fn payoffs(notes: [Note]) -> Text {
  [13, 17, 21, 25, 29].map(total => signed(profit(notes, total))).join(" ")
}

fn cells(notes: [Note]) -> Text {
  notes.map(note => "{if note.is_accepted { "✓" } else { "·" }}{note.cell()} ").join("")
}

fn judged_cells(name: Str, notes: [Note], judged: [Judgment]) -> List<Text> {
  var row = List<Text>()
  for at, note in notes {
    mark = if judged[at].cost is none { "" } else { "✗" }
    if note.name == name { row.push("{cells([note]).trim()}{mark}") }
  }

  row
}

fn column_of(row: Str, text: Str) -> Int { row.cut_text(text).0.char_count() }

// The replay's board has its heading in row 14. Each offer is a word of its own, with its side
// under the start of its hour.
fn check_replay_row(screen: Str, seat: Int, who: Str, offers: [Text], made: Str) {
  (heading, row) = (screen.lines()[14], screen.lines()[15 + seat])
  expect squeezed(row) == "{who} {offers.map(it => "{it} ").join("")}{made}"
  for hour, offer in offers {
    start = column_of(heading, "{11 + hour}:00") - 1
    expect row.char_list()[start..].map(it => "{it}").join("").starts_with("{offer} ")
  }
}

fn check_header(screen: Str, position: Int, round_number: Int, bank: Int) {
  holding = match position.sign() {
    1 => "long {position}"
    -1 => "short {position.abs()}"
    else => "flat"
  }

  expect squeezed(screen).contains("You are {holding} Round {round_number} Bank {signed(bank)}\n")
}

// The tape's top left corner, for the first offer and a price of 25, is at row 2 and column 49.
fn check_tape(screen: Str, notes: [Note]) {
  rows = screen.lines().map(row => row.char_list())
  var letters = List<(Int, Int, Char)>(), expected = List<(Int, Int, Char)>()
  for at in 0..30 {
    for price in 17..=25 {
      mark = rows[2 + 25 - price][49 + at]
      if mark is 'a'..='z' | 'A'..='Z' { letters.push((at, price, mark)) }
    }
  }

  for at, note in notes {
    initial = Char(note.name[0])
    expected.push((at, note.price, if note.is_accepted { initial } else { initial.lower_ascii() }))
  }

  expect letters == expected
}

fn change(notes: [Note], offer: Note) -> Text {
  last = notes.last_where(note => note.name == offer.name) else return "First visit"
  since = "Since you {if last.is_accepted { "traded" } else { "passed" }}"
  if last.bought.sign() != offer.bought.sign() { return "{since}: changed sides" }

  lots = offer.bought.abs() - last.bought.abs()
  points = offer.bought.sign() * (last.price - offer.price)
  changes = [(lots, "bigger"), (-lots, "smaller"), (points, "keener"), (-points, "cooler")]
    .filter(((amount, _)) => amount > 0)
    .map(((amount, word)) => "{amount} {word}")
  if changes.is_empty() { "{since}: no change" } else { "{since}: {changes.join(", ")}" }
}

// `waiting` is none at the bell.
fn check_trading(screen: Str, notes: [Note], waiting: Note?, dealt: Deal) {
  shown = squeezed(screen)
  expect shown.contains("│ If total is 13 17 21 25 29 │")
  if waiting is some(offer) {
    expect shown.contains(squeezed("│ {offer.name} wants to {offer.terms()} {offer.marks()} │"))
    expect shown.contains("│ {change(notes, offer)}. │")
    expect shown.contains("│ Accept {payoffs(notes + [Note { ..offer, is_accepted: true }])} │")
    expect shown.contains("│ Pass {payoffs(notes)} │")
  } else {
    expect shown.contains("│ You make {payoffs(notes)} │")
  }

  for seat, person in dealt.customers {
    own = notes.filter(note => note.name == person.name)
    asked = if waiting is some(offer) and offer.name == person.name {
      "?{offer.cell()} "
    } else {
      ""
    }

    expect shown.contains("│ {seat + 1} {person.name} - {cells(own)}{asked}{signed(-held(own))} │")
  }

  var offered = copy notes
  if waiting is some(offer) { offered.push(Note { ..offer, is_accepted: false }) }
  check_tape(screen, offered)
}

fn check_dice(screen: Str, turned: Int, dealt: Deal) {
  faces = List.filled_by(6, i => if i < turned { "│ {dealt.dice[i]} │" } else { "│ ? │" })
  total = if turned == 6 { "{dealt.dice.sum()}" } else { "?" }
  expect screen.contains("{faces.join(" ")} = {total} ")
}

fn estimate(motive: Motive, dealt: Deal) -> F64 {
  List.filled_by(6, i => if motive.peek()[i] { F64(dealt.dice[i]) } else { 3.5 }).sum()
}

fn check_results(screen: Str, notes: [Note], dealt: Deal) {
  (shown, total) = (squeezed(screen), dealt.dice.sum())
  for kind in Kind.all {
    theirs = trades(of_kind(notes, kind, dealt))
    count = theirs.size.with_noun("trade", "trades")
    expect shown.contains("│ {kind.name} {count} {signed(profit(theirs, total))} │")
  }

  expect shown.contains("│ Your profit {signed(profit(notes, total))} │")

  // The ledger has no offers for this. It checks the figure in a round where it does accept them
  // all.
  expect shown.contains(" Accepting everything {signed(played(dealt, [true; 30]).profit())}\n")

  for seat, person in dealt.customers {
    own = trades(notes.filter(note => note.name == person.name))
    peek = person.motive.peek()
    seen = List.filled_by(6, i => if peek[i] { "{dealt.dice[i]}" } else { "·" }).join(" ")
    story = match person.motive {
      :insider(_) => "insider {seen} expected {estimate(person.motive, dealt)}"
      :forced(need) => "forced {seen} had to {need.side.name}"
      :follower => "follower {seen} copied the crowd"
    }

    earned = signed(profit(own, total))
    expect shown.contains("│ {seat + 1} {person.name} - {story} {own.size} {earned} │")
  }

  expect shown.contains("true total {total} ")
  check_dice(screen, 6, dealt)
  check_tape(screen, notes)
}

fn check_score(screen: Str, notes: [Note], judged: [Judgment], total: Int) {
  expected =
    List.filled_by(30, at => if notes[at].is_accepted { judged[at].worth } else { 0 }).sum()
  luck = 10 * profit(notes, total) - expected
  costs = judged.filter_map(it => it.cost)
  shown = squeezed(screen)
  expect shown.contains("│ Expected {signed_tenths(expected)} Luck {signed_tenths(luck)} │")
  if costs.is_empty() {
    expect shown.contains("│ No mistakes │")
  } else {
    mistakes = costs.size.with_noun("mistake", "mistakes")
    expect shown.contains("│ {mistakes} cost {tenths(costs.sum())} │")
  }
}

fn check_reason(screen: Str, earlier: [Note], latest: Note, motive: Motive, dealt: Deal) {
  reason = reason_on(screen)
  own = earlier.filter(note => note.name == latest.name)

  // Whoever the customer is, the replay mustn't contradict the sizes that the player saw.
  has_grown = own.last() is some(previous) and latest.bought.abs() > previous.bought.abs()
  expect has_grown or not reason.contains("wanted more")

  match motive {
    :insider(_) => {
      expected = estimate(motive, dealt)
      ending = if (expected - 21.0).abs() < 2.0 {
        "That was too near 21 to press."
      } else {
        match (own.last()?.is_accepted, trades(own).size) {
          (some(true), 1 | 2) if has_grown => "You had traded, so they wanted more."
          (some(true), 3 | 4) => "Past two trades, only moods move them."
          else => "That was worth paying to trade on."
        }
      }

      expect reason == "Saw the dice above, and expected {expected}. {ending}"
    }
    :forced(_) => {
      var passes = 0
      for note in own {
        passes = if note.is_accepted { 0 } else { passes + 1 }
      }

      expect reason.contains(if latest.bought > 0 { "had to sell" } else { "had to buy" })
      expect reason.ends_with(
        if passes == 0 { "the price." } else { "after {passes.with_noun("pass", "passes")}." }
      )
    }
    :follower => {
      lead = earlier.filter(note => note.name != latest.name).last_items(3).sum(note => note.bought)
      crowd = if latest.bought > 0 { "sellers" } else { "buyers" }
      lots = (lead * latest.bought.sign()).with_noun("lot", "lots")
      expect reason.ends_with(
        if lead == 0 { "a hunch." } else { "{crowd}, who led the others' latest offers by {lots}." }
      )
    }
  }
}

// `notes` ends with the offer that's being replayed.
fn check_replay(screen: Str, notes: [Note], judged: [Judgment], dealt: Deal) {
  (shown, total) = (squeezed(screen), dealt.dice.sum())
  latest = notes[notes.size - 1]
  margin = if latest.bought > 0 { "{total} - {latest.price}" } else { "{latest.price} - {total}" }
  answer = if latest.is_accepted { "You accepted" } else { "You passed up" }
  gain = signed(latest.gain(total))
  expect shown.contains("│ {answer}: {latest.bought.abs()} × ({margin}) = {gain} │")

  Judgment { odds, worth, cost } = judged[notes.size - 1]
  ruling = if cost is some(amount) { "✗ Mistake, cost {tenths(amount)}" } else { "Not a mistake" }
  fair_value = tenths(odds.fair_value.units)
  expect shown.contains("│ Fair value {fair_value} Insider chance {odds.insider_chance}% │")
  expect shown.contains("│ Worth {signed_tenths(worth)} {ruling} │")

  for seat, person in dealt.customers {
    (name, kind) = (person.name, person.motive.kind().name)
    own = notes.filter(note => note.name == name)
    made = signed(profit(own, total))
    check_replay_row(screen, seat, "{name} {kind}", judged_cells(name, notes, judged), made)
    expect shown.contains("│ {name}, {kind}: {latest.terms()} │") == (name == latest.name)
    if name == latest.name {
      check_reason(screen, notes[..notes.size - 1], latest, person.motive, dealt)
    }
  }

  by_kind = Kind.all.map(kind => "{kind.name} {signed(profit(of_kind(notes, kind, dealt), total))}")
  expect shown.contains("so far {by_kind.join(" ")} in all {signed(profit(notes, total))}\n")
  expect shown.contains("true total {total} ")
  check_tape(screen, notes)
}

// Starts and ends on the results.
fn check_mistake_key(edit player: Player, judged: [Judgment]) {
  mistakes = List
    .filled_by(30, at => judged[at].cost.map(cost => (-cost, at + 1)))
    .filter_map(it => it)
    .sorted()
  if mistakes.is_empty() { return }

  for (_, step) in mistakes + [mistakes[0]] {
    expect player.press("m").contains("Replay {step} of 30")
  }

  _ = player.press("r")
}

// Plays a round, checks every screen on the way, and returns the new bank.
fn check_round(
  edit player: Player,
  dealt: Deal,
  answers: Answers,
  round_number: Int,
  bank: Int,
) -> Int {
  var notes = List<Note>(), screen = player.press("")
  for is_accepted in answers {
    offer = read_offer(screen, is_accepted) else panic("there's no offer on {screen}")
    check_header(screen, held(notes), round_number, bank)
    check_trading(screen, notes, offer, dealt)
    notes.push(offer)
    screen = player.press(if is_accepted { "y" } else { "n" })
  }

  _ = player.press(space)
  for turned in 0..6 {
    check_header(screen, held(notes), round_number, bank)
    check_trading(screen, notes, none, dealt)
    check_dice(screen, turned, dealt)
    screen = player.wait_for_die()
  }

  new_bank = bank + profit(notes, dealt.dice.sum())
  header = "SELLING Round {round_number} Bank {signed(new_bank)}\n"
  expect squeezed(screen).contains(header)
  check_results(screen, notes, dealt)
  judged = judgments(notes, dealt)
  check_score(screen, notes, judged, dealt.dice.sum())
  for step, replayed in player.replay_screens() {
    expect squeezed(replayed).contains(header) and not replayed.contains("…")
    check_replay(replayed, notes[..step + 1], judged, dealt)
  }

  _ = player.press("r")
  check_mistake_key(edit player, judged)
  _ = player.press(enter)
  new_bank
}

// Plays a round for each set of answers.
fn check_sitting(seed: Int, rounds: [Answers], first_round: Int = 1) {
  var player = Player.new(seed, first_round), bank = 0
  for done, answers in rounds {
    round_number = first_round + done
    bank = check_round(edit player, Deal.new(seed, round_number), answers, round_number, bank)
  }
}

test "every figure agrees with the player's own ledger" (seed: Int) {
  set_time_limit(120s)  // A thorough run draws many thousands of frames.
  var rng = random.new(seed)
  check_sitting(seed, List.filled_by(3, _ => random_answers(edit rng)))
}

test "the figures agree when the player accepts everything, or nothing" {
  check_sitting(each(0..4), [[true; 30], [false; 30], [true; 30]])
}

test "the figures agree late in a sitting too" {
  check_sitting(7, [[true; 30], [false; 30], [true; 30]], first_round: each(4, 999))
}

// Raises the stakes as far as the dealer can, and then takes just the offers that win, or just
// those that lose. Returns the profit.
fn check_extreme_round(take dealt: Deal, is_high: Bool, is_winning: Bool) -> Int {
  dealt.dice = [if is_high { 6 } else { 1 }; 6]
  for seat in 0..6 {
    edit person = dealt.customers[seat]
    person.moods = [Mood { extra_eagerness: 1, extra_lots: 1 }; 5]
    if person.motive is :forced(_) {
      person.motive =
        :forced(Need { side: if is_high == is_winning { :sell } else { :buy }, lots: 3 })
    }
  }

  var answers = [false; 30], current = Round.new(dealt)
  for edit answer in answers {
    answer = (current.visit()?.offer.side == :sell) == (is_high == is_winning)
    current.answer(answer)
  }

  var player = Player.at_deal(dealt)
  check_round(edit player, dealt, answers, 1, 0)
}

test "the largest gains and losses fit, and every figure stands apart" (
  seed: Int,
  is_high: Bool,
  is_winning: Bool,
) {
  set_time_limit(120s)  // A thorough run draws many thousands of frames.
  _ = check_extreme_round(Deal.new(seed, 1), is_high, is_winning)
}

test "those gains and losses reach four digits" {
  expect check_extreme_round(low_deal(), is_high: true, is_winning: true) >= 1000
  expect check_extreme_round(low_deal(), is_high: true, is_winning: false) <= -1000
}
