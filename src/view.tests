// These tests play the whole game by its keys, with no terminal.
import ./deal { Deal }
import ./helpers { Answers, Player, keys_for, played, squeezed }
import ./keystrokes {
  accept_all, accept_all_but_last, accept_every_other, accept_second_and_fourth_hours, end, enter,
  escape, flawless_in_seed_32, home, left_arrow, page_down, pass_all, right_arrow, space,
  to_each_phase, to_next_round, to_replay, to_results, to_turning_dice,
}

test "y accepts, n passes, and the profit goes in the bank" (seed: Int, answers: Answers) {
  var player = Player.new(seed)
  screen = player.press(to_results(keys_for(answers)))
  expected = played(Deal.new(seed, 1), answers)
  expect player.app.round.book.entries == expected.book.entries
  expect screen.contains("= {expected.total()}")
  expect screen.contains("Bank {look.signed(expected.profit())}")
}

test "the keys and the board's marks are labeled with what they mean" {
  var player = Player.new()
  screen = player.press("")
  expect screen.contains("y accept  n pass") and screen.contains("✓ traded  · passed")
  expect squeezed(screen).ends_with("\ny accept n pass s score ? help q quit 1-6 guess who is who")
}

test "keys that run past the bell neither trade nor reveal" {
  var player = Player.new()
  screen = player.press(accept_all + "y".repeat(10) + "n" + enter)
  expect screen.contains("The closing bell") and screen.count("│ ? │") == 6
  expect screen.contains("Bank 0")
}

test "the dice can't be revealed or dealt again before the bell" {
  var player = Player.new()
  before = player.press(accept_all_but_last)
  expect player.press(space + space + enter + "r") == before
}

test "the dice turn one at a time" {
  var player = Player.new()
  _ = player.press(to_turning_dice(accept_all))
  for hidden in reverse 0..6 {
    screen = player.wait_for_die()
    expect screen.count("│ ? │") == hidden
    expect screen.contains("Your profit") == (hidden == 0)
  }
}

test "the next round has a new deal, and the bank counts each round once" {
  var player = Player.new()
  with_spare_spaces = to_results(accept_all) + space.repeat(3)
  expect player.press(with_spare_spaces + enter).contains("Round 2")
  _ = player.press(with_spare_spaces)
  expect player.app.scores.map(score => score.profit)
    == [1, 2].map(number => played(Deal.new(7, number), [true; 30]).profit())
}

test "at the bell, the bank on the screen has only the earlier rounds" {
  var loser = Player.new(2), winner = Player.new(6)
  expect loser.press(accept_all).contains("Bank 0\n")
  expect winner.press(to_next_round(accept_all) + accept_all).contains("Bank +207\n")
}

test "the results say how much was luck, and what the mistakes cost" {
  (seed, keys, profit, split, mistakes) = each(
    (2, accept_all, "-57", "Expected +14.5 Luck -71.5", "16 mistakes cost 92.0"),
    (2, pass_all, "0", "Expected 0.0 Luck 0.0", "13 mistakes cost 224.0"),
    (191, accept_all, "+320", "Expected -64.9 Luck +384.9", "20 mistakes cost 72.8"),
    (32, flawless_in_seed_32, "-29", "Expected +149.4 Luck -178.4", "No mistakes"),
    (7, accept_all, "+137", "Expected +60.6 Luck +76.4", "4 mistakes cost 6.8"),
  )

  var player = Player.new(seed)
  guesses = each("", "122333")  // They make no difference.
  shown = squeezed(player.press(guesses + to_results(keys)))
  expect shown.contains("│ Your profit {profit} │") and shown.contains("│ {split} │")
  expect shown.contains("│ {mistakes} │") and not shown.contains("winners")
}

fn check_no_measure(screen: Str) {
  for word in ["expected", "luck", "mistake", "fair value", "chance", "✗"] {
    expect not screen.lower_ascii().contains(word)
  }

  // Nothing else on these screens has a decimal.
  for digit in 0..=9 { expect not screen.contains(".{digit}") }
}

test "no measure shows until the last die has turned" {
  var player = Player.new(6), screens = List<Text>()
  screens.push(player.press(each("", to_next_round(accept_all))))
  for key in to_turning_dice(accept_all).chars { screens.push(player.press("{key}")) }
  for _ in 0..5 { screens.push(player.wait_for_die()) }

  for screen in screens { check_no_measure(screen) }
}

// A screen with its colors, less the dice and the list of keys.
fn all_but_dice_and_keys(edit player: Player) -> List<List<tui.Run>> {
  rows = player.frame().runs()
  rows[..1] + rows[4..23]
}

test "in any round, nothing but the dice changes from the bell to the last die" (
  seed: Int,
  earlier_rounds: u8,
  answers: Answers,
) {
  set_time_limit(120s)  // A thorough run draws many thousands of frames.
  round_number = Int(earlier_rounds) + 1
  var player = Player.at_deal(Deal.new(seed, round_number), round_number)
  _ = player.press(keys_for(answers))
  at_bell = all_but_dice_and_keys(edit player)
  _ = player.press(space)
  for hidden in reverse 1..=6 {
    expect player.press("").count("│ ? │") == hidden
    expect all_but_dice_and_keys(edit player) == at_bell
    _ = player.wait_for_die()
  }
}

test "a fifth round's measures wait for its last die" {
  var player = Player.new(2)
  _ = player.press(to_next_round(accept_all).repeat(4) + to_turning_dice(accept_all))
  for _ in 0..6 {
    screen = player.press("")
    expect screen.contains("Round 5   Bank -368\n")
    check_no_measure(screen)
    _ = player.wait_for_die()
  }

  shown = squeezed(player.press(""))
  expect shown.contains("│ Expected -8.5 Luck -14.5 │") and shown.contains("Bank -391\n")
  expect shown.contains("│ 17 mistakes cost 35.5 │")
}

test "the header of a late round has nothing more in it" {
  var player = Player.new(7)
  screen = squeezed(player.press(to_next_round(pass_all).repeat(4)))
  expect screen.contains("Edith wants to SELL 4 at 18")
  expect screen.lines()[0] == "WHY ARE THEY SELLING You are flat Round 5 Bank 0"
}

test "an answer in a late round stays on the board" {
  var player = Player.new(7)
  screen = squeezed(player.press(to_next_round(pass_all).repeat(4) + "y"))
  expect screen.contains("You are long 4 ") and screen.contains("Edith - ✓S4@18!!! -4 │")
  expect screen.contains("Offer 2 of 30") and screen.contains("Greta wants to SELL 3 at 19")
}

test "a number key steps through the guesses, even after the bell" {
  var player = Player.new()
  _ = player.press("1223334444" + pass_all + "6")
  expect player.app.guesses == [:insider, :forced, :follower, none, none, :insider]
}

test "guesses are fixed by the reveal, and cleared for the next round" {
  var player = Player.new()
  _ = player.press("1" + to_turning_dice(pass_all) + "1" + space + "1")
  expect player.app.guesses[0] == :insider
  _ = player.press(enter)
  expect player.app.guesses[0] is none
}

test "the replay steps both ways, stops at its ends, and changes nothing" {
  var player = Player.new()
  before = player.press(to_results(accept_every_other))
  expect player.press("r" + left_arrow).contains("Replay 1 of 30")
  expect player.press(right_arrow.repeat(3) + left_arrow + "yn1" + space).contains("Replay 3 of 30")
  expect player.press(end + right_arrow).contains("Replay 30 of 30")
  expect player.press(home).contains("Replay 1 of 30")
  expect player.press("r") == before
}

test "the replay shows the dice as each customer saw them" {
  var player = Player.new()
  _ = player.press(to_results(accept_all))
  (outcome, screens) = (player.app.outcome(), player.replay_screens())
  for step, entry in outcome.book.entries {
    faces =
      outcome.deal.glimpse(entry.seat).map(die => if die is some(face) { "{face}" } else { "?" })
    expect screens[step].contains(faces.join(" │ │ "))
  }
}

test "the replay judges each answer, and its board marks the mistakes so far" {
  var player = Player.new(2)
  _ = player.press(to_results(accept_all))
  screens = player.replay_screens().map(screen => squeezed(screen))
  steps = [
    ("Hugo, forced: BUY 3 at 23", "22.5", 42, "+1.5 Not a mistake"),
    ("Nils, forced: SELL 4 at 19", "20.3", 39, "+5.2 Not a mistake"),
    ("Keiko, insider: SELL 1 at 21", "20.2", 23, "-0.8 Not a mistake"),
    ("Ada, insider: SELL 3 at 18", "15.7", 100, "-6.9 ✗ Mistake, cost 6.9"),
    ("Odile, forced: BUY 1 at 22", "16.0", 17, "+6.0 Not a mistake"),
    ("Rosa, follower: SELL 2 at 21", "16.6", 28, "-8.8 ✗ Mistake, cost 8.8"),
    ("Nils, forced: SELL 4 at 20", "18.5", 0, "-6.0 ✗ Mistake, cost 6.0"),
  ]

  for step, (offer, fair_value, chance, worth) in steps {
    shown = screens[step]
    expect shown.contains("│ {offer} │") and shown.contains("│ Worth {worth} │")
    expect shown.contains("│ Fair value {fair_value} Insider chance {chance}% │")
  }

  marked = screens[steps.size - 1].words().filter(word => word.contains("@") and word.contains("✗"))
  expect marked == ["✓S2@21✗", "✓S3@18!!!✗", "✓S4@20!✗"]
}

test "m goes through the mistakes from the costliest, and round again" {
  var player = Player.new(2)
  results = player.press(to_results(accept_all))
  for step in [6, 21, 27, 4, 20, 15, 23, 30, 7, 11, 12, 22, 25, 26, 16, 13, 6] {
    expect player.press("m").contains("Replay {step} of 30")
  }

  expect player.press(left_arrow + "M").contains("Replay 6 of 30")
  expect player.press(right_arrow + "m").contains("Replay 11 of 30")
  expect player.press("r") == results
}

test "a pass can be the costliest mistake" {
  var player = Player.new(2)
  shown = squeezed(player.press(to_results(pass_all) + "m"))
  expect shown.contains("Replay 17 of 30") and shown.contains("Hugo, forced: BUY 4 at 25")
  expect shown.contains("│ Fair value 17.0 Insider chance 0% │")
  expect shown.contains("│ Worth +32.0 ✗ Mistake, cost 32.0 │")
}

test "equal costs go in the order of their offers, and a trade that won can be a mistake" {
  var player = Player.new(7)
  _ = player.press(to_results(accept_all))
  for (step, cost) in [(24, "2.0"), (26, "2.0"), (4, "1.8"), (25, "1.0")] {
    shown = squeezed(player.press("m"))
    expect shown.contains("Replay {step} of 30") and shown.contains("Mistake, cost {cost} │")
    if step == 4 { expect shown.contains(" = +15 │") }
  }

  shown = squeezed(player.press(left_arrow.repeat(7)))
  expect shown.contains("Replay 18 of 30") and shown.contains("│ Cleo, ")
  expect shown.contains("SELL 3 at 20 │") and shown.contains("│ Fair value 20.6 ")
  expect shown.contains("│ Worth +1.8 Not a mistake │")
}

test "m is listed with where it goes, and leaves room for the other keys" {
  var player = Player.new(7)
  expect player.press(to_results(accept_all))
    .ends_with("  r replay  m worst mistake  enter next round  s score  ? help  q quit")
  for (keys, label) in [("r", "worst"), ("m", "next"), ("mmm", "worst")] {
    expect player.press(keys)
      .ends_with("  ←/→ step  home/end jump  m {label} mistake  r back  s score  ? help  q quit")
  }
}

test "with no mistakes, and on other screens, m does nothing and isn't listed" {
  (seed, keys) = each(
    (32, to_results(flawless_in_seed_32) + each("", "r")),
    (6, to_results(accept_all) + each("?", "r?")),
    (
      6,
      each("", to_next_round(accept_all)) + each("", "yq", accept_all, to_turning_dice(accept_all)),
    ),
  )

  var player = Player.new(seed)
  (screen, before) = (player.press(keys), copy player.app)
  expect not screen.contains(" m ") and player.press("mM") == screen and player.app == before
}

test "the replay's tape doesn't show a pass as a trade" {
  var player = Player.new()  // Ada comes first, and bids 21.
  expect player.press(to_replay(pass_all)).contains("│21 a·")
}

test "the help fits, and no trade is made behind it" {
  var player = Player.new()
  before = player.press("yn")
  screen = player.press("?yn1")
  expect screen.contains("so look for patterns.") and not screen.contains("…")
  expect player.press(space) == before
}

test "the help explains fair value, mistakes and luck" {
  var player = Player.new()
  shown = squeezed(player.press("?"))
  expect shown.contains("│ Fair value is the total ") and shown.contains("│ Mistakes are answers ")
  expect shown.contains("│ Luck is your profit, less what your trades were worth at fair value. │")
}

test "on the board, a keen insider grows with the first two trades, whenever they come" {
  (keys, offers) = each(
    (accept_all, ["✓S3", "✓S4", "✓S6", "✓S6", "✓S5"]),
    (pass_all, ["·S3", "·S3", "·S4", "·S4", "·S3"]),
    (accept_second_and_fourth_hours, ["·S3", "✓S3", "·S5", "✓S5", "·S5"]),
  )

  var player = Player.new(4)
  row = player.press(keys).lines().last_where(it => it.contains(" Mabel "))
    else panic("Mabel isn't on the board")
  expect row.words().filter(word => word.contains("@")).map(cell => cell.cut('@').0) == offers
}

test "the help says that a follower leaves their own offer out" {
  var player = Player.new(4)
  expect player.press("n".repeat(19)).contains("Greta wants to SELL")

  // Buyers lead the last three offers by 5 lots, but one of those bids was Greta's.
  latest = player.app.round.book.entries.last_items(3)
  expect latest.sum(entry => entry.offer.side.sign * entry.offer.lots) == 5
  expect Deal.new(4, 1).customers.any(it => it.name == "Greta" and it.motive is :follower)
  expect player.press("?").contains("the others' last three offers")
}

test "quitting asks first, but only if there are trades to lose" {
  var player = Player.new()
  before = player.press("y")
  expect player.press("qyn").contains("unsettled?") and not player.session.has_quit()
  expect player.press(space) == before

  for keys in ["q", "nq", "yqq", "y?qq", to_results(accept_all) + "q"] {
    var leaver = Player.new()
    _ = leaver.press(keys)
    expect leaver.session.has_quit()
  }
}

test "quitting asks up to the last offer, and not at the bell or while the dice turn" {
  var player = Player.new()
  expect player.press(accept_all_but_last + "q").contains("unsettled?")
  expect not player.session.has_quit()

  _ = player.press(space + each("y", to_turning_dice("y")) + "q")
  expect player.session.has_quit()
}

test "the dice wait behind the help" {
  var player = Player.new()
  covered = player.press(to_turning_dice(accept_all) + "?")
  for _ in 0..6 { expect player.wait_for_die() == covered }

  _ = player.press(space)
  expect player.wait_for_die().count("│ ? │") == 5
}

// Covers the game with each overlay in turn, and then with a terminal that's too small.
fn cover_in_any_way(edit player: Player) {
  cover = each(0..=app.Overlay.all.size)
  if app.Overlay.all.get(cover) is some(overlay) {
    player.app.overlay = overlay
  } else {
    player.session.resize((79, 24))
  }
}

test "whatever covers the game, neither time nor a key moves it on" {
  var player = Player.new()
  _ = player.press(to_each_phase())
  cover_in_any_way(edit player)

  before = copy player.app
  for keys in ["", "y", "n", "1", "m", "r", right_arrow, end, ""] {
    _ = player.press(keys)
    expect player.app.phase == before.phase
    expect player.app == before
    player.session.advance(1h)
  }
}

test "s is listed in every phase, and closing its box does nothing else" {
  var player = Player.new()
  (screen, before) = (player.press(to_each_phase()), copy player.app)
  expect screen.contains("  s score  ")
  expect player.press("s").contains("Score so far")
  expect player.press(each("s", space, escape)) == screen and player.app == before
}

test "no other key does anything in the box, even one that's typed along with the s" {
  var player = Player.new()
  _ = player.press(to_each_phase())
  var looker = copy player
  opened = looker.press("s")
  for key in ["y", "n", "1", "m", "r", "?", enter, "\t", right_arrow, end, page_down] {
    var other = copy player
    expect other.press("s{key}") == opened and other.app == looker.app
  }
}

test "whatever else covers the game, s does nothing and isn't listed" {
  var player = Player.new()
  _ = player.press("yn")
  match each("?", "q", none) {
    some(key) => _ = player.press(key)
    none => player.session.resize((79, 24))
  }

  (screen, before) = (player.press(""), copy player.app)
  expect not screen.contains("s score") and player.press("s") == screen and player.app == before
}

test "the box waits, unseen, while the terminal is too small" {
  var player = Player.new()
  opened = player.press("ys")
  player.session.resize(each((79, 24), (80, 23)))
  screen = player.press(each("", "s", space, escape))
  expect screen.contains("at least 80 by 24") and not screen.contains("Score so far")
  player.session.resize((80, 24))
  expect player.press("") == opened
}

test "no key but y and n answers an offer" {
  var player = Player.new()
  _ = player.press("yn")
  for event in player.session.active_events() {
    var other = Player.new()
    _ = other.press("yn")
    other.session.send_event(event)
    _ = other.frame()
    expected: List<Bool> = match event {
      :key(:char('y' | 'Y'), _) => [true, false, true]
      :key(:char('n' | 'N'), _) => [true, false, false]
      else => [true, false]
    }

    expect other.app.round.book.entries.map(entry => entry.is_accepted) == expected
  }
}

test "a round can be played and replayed with Caps Lock on" {
  var player = Player.new(7)
  results = player.press(to_results(accept_all).upper_ascii())
  expect squeezed(results).contains("Your profit +137 ")
  expect player.press("R").contains("Replay 1 of 30")
  expect player.press("R") == results
}

test "Q asks before the bell, and only another Q answers" {
  var player = Player.new(6)
  asked = player.press(to_next_round(accept_all) + accept_all_but_last + "Q")
  expect asked.contains("Leave your trades unsettled?")
  expect player.press("Y") == asked and player.press("N") == asked
  expect not player.session.has_quit()
  _ = player.press("Q")
  expect player.session.has_quit()
}

test "on every screen, each capital does just what its small letter does" {
  var player = Player.new()
  _ = player.press(to_each_phase())
  if each(false, true) { cover_in_any_way(edit player) }

  for letter in "abcdefghijklmnopqrstuvwxyz".chars {
    var small = copy player, capital = copy player
    expect capital.press("{letter.upper_ascii()}") == small.press("{letter}")
    expect capital.app == small.app and capital.session.has_quit() == small.session.has_quit()
  }
}

test "a terminal that's too small pauses the game" {
  var player = Player.new()
  before = player.press("y")
  player.session.resize(each((79, 24), (80, 23)))
  expect player.press("yn").contains("at least 80 by 24")
  player.session.resize((80, 24))
  expect player.press("") == before
}

test "in a terminal that's too small, q still asks if there are trades to lose" {
  size = each((79, 24), (80, 23), (40, 5))
  var player = Player.new()
  _ = player.press("y")
  player.session.resize(size)
  expect player.press("q").contains("unsettled?") and not player.session.has_quit()
  expect not player.press(space).contains("unsettled?")
  _ = player.press("qq")
  expect player.session.has_quit()

  var idler = Player.new()
  idler.session.resize(size)
  _ = idler.press("q")
  expect idler.session.has_quit()
}

test "a screen of any size can be drawn" (columns: u8, rows: u8) {
  var player = Player.new()
  player.session.resize((Int(columns), Int(rows)))
  _ = player.press("")
}

test "whatever is pressed, nothing is cut off the screen" (
  seed: Int,
  head_start: u8,
  choices: List<u8>,
) {
  set_time_limit(120s)  // A thorough run draws many thousands of frames.
  var player = Player.new(seed)
  _ = player.press("y".repeat(head_start % 31))
  for choice in choices {
    events = player.session.active_events()
    player.send(events[choice % events.size])
    expect not player.press("").contains("…")
  }
}

test "every step of a replay fits on the screen" (seed: Int, answers: Answers) {
  var player = Player.new(seed)
  expect not player.press(to_results(keys_for(answers))).contains("…")
  for screen in player.replay_screens() { expect not screen.contains("…") }
}
