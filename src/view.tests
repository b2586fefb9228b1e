// These tests play the whole game by its keys, with no terminal.
import ./deal { Deal }
import ./helpers { Answers, Player, keys_for, played, squeezed }
import ./keystrokes {
  accept_all, accept_all_but_last, end, enter, pass_all, right_arrow, space, to_each_phase,
  to_next_round, to_results, to_turning_dice,
}

test "y accepts, n passes, and the profit goes in the bank" (seed: Int, answers: Answers) {
  var player = Player.new(seed)
  screen = player.press(to_results(keys_for(answers)))
  expected = played(Deal.new(seed, 1), answers)
  expect player.app.round.book.entries == expected.book.entries
  expect screen.contains("= {expected.total()}")
  expect screen.contains("Bank {look.signed(expected.profit())}")
}

test "the keys and the board's marks are labeled with what they mean" {
  var player = Player.new()
  screen = player.press("")
  expect screen.contains("y accept  n pass") and screen.contains("✓ traded  · passed")
  expect squeezed(screen).ends_with("\ny accept n pass s score ? help q quit 1-6 guess who is who")
}

test "keys that run past the bell neither trade nor reveal" {
  var player = Player.new()
  screen = player.press(accept_all + "y".repeat(10) + "n" + enter)
  expect screen.contains("The closing bell") and screen.count("│ ? │") == 6
  expect screen.contains("Bank 0")
}

test "the dice can't be revealed or dealt again before the bell" {
  var player = Player.new()
  before = player.press(accept_all_but_last)
  expect player.press(space + space + enter + "r") == before
}

test "the dice turn one at a time" {
  var player = Player.new()
  _ = player.press(to_turning_dice(accept_all))
  for hidden in reverse 0..6 {
    screen = player.wait_for_die()
    expect screen.count("│ ? │") == hidden
    expect screen.contains("Your profit") == (hidden == 0)
  }
}

test "the next round has a new deal, and the bank counts each round once" {
  var player = Player.new()
  with_spare_spaces = to_results(accept_all) + space.repeat(3)
  expect player.press(with_spare_spaces + enter).contains("Round 2")
  _ = player.press(with_spare_spaces)
  expect player.app.scores.map(score => score.profit)
    == [1, 2].map(number => played(Deal.new(7, number), [true; 30]).profit())
}

test "at the bell, the bank on the screen has only the earlier rounds" {
  var loser = Player.new(2), winner = Player.new(6)
  expect loser.press(accept_all).contains("Bank 0\n")
  expect winner.press(to_next_round(accept_all) + accept_all).contains("Bank +207\n")
}

fn check_no_measure(screen: Str) {
  for word in ["expected", "luck", "mistake", "fair value", "chance", "✗"] {
    expect not screen.lower_ascii().contains(word)
  }

  // Nothing else on these screens has a decimal.
  for digit in 0..=9 { expect not screen.contains(".{digit}") }
}

test "no measure shows until the last die has turned" {
  var player = Player.new(6), screens = List<Text>()
  screens.push(player.press(each("", to_next_round(accept_all))))
  for key in to_turning_dice(accept_all).chars { screens.push(player.press("{key}")) }
  for _ in 0..5 { screens.push(player.wait_for_die()) }

  for screen in screens { check_no_measure(screen) }
}

// A screen with its colors, less the dice and the list of keys.
fn all_but_dice_and_keys(edit player: Player) -> List<List<tui.Run>> {
  rows = player.frame().runs()
  rows[..1] + rows[4..23]
}

test "in any round, nothing but the dice changes from the bell to the last die" (
  seed: Int,
  earlier_rounds: u8,
  answers: Answers,
) {
  set_time_limit(120s)  // A thorough run draws many thousands of frames.
  round_number = Int(earlier_rounds) + 1
  var player = Player.at_deal(Deal.new(seed, round_number), round_number)
  _ = player.press(keys_for(answers))
  at_bell = all_but_dice_and_keys(edit player)
  _ = player.press(space)
  for hidden in reverse 1..=6 {
    expect player.press("").count("│ ? │") == hidden
    expect all_but_dice_and_keys(edit player) == at_bell
    _ = player.wait_for_die()
  }
}

test "a fifth round's measures wait for its last die" {
  var player = Player.new(2)
  _ = player.press(to_next_round(accept_all).repeat(4) + to_turning_dice(accept_all))
  for _ in 0..6 {
    screen = player.press("")
    expect screen.contains("Round 5   Bank -368\n")
    check_no_measure(screen)
    _ = player.wait_for_die()
  }

  shown = squeezed(player.press(""))
  expect shown.contains("│ Expected -8.5 Luck -14.5 │") and shown.contains("Bank -391\n")
  expect shown.contains("│ 17 mistakes cost 35.5 │")
}

test "the header of a late round has nothing more in it" {
  var player = Player.new(7)
  screen = squeezed(player.press(to_next_round(pass_all).repeat(4)))
  expect screen.contains("Edith wants to SELL 4 at 18")
  expect screen.lines()[0] == "WHY ARE THEY SELLING You are flat Round 5 Bank 0"
}

test "an answer in a late round stays on the board" {
  var player = Player.new(7)
  screen = squeezed(player.press(to_next_round(pass_all).repeat(4) + "y"))
  expect screen.contains("You are long 4 ") and screen.contains("Edith - ✓S4@18!!! -4 │")
  expect screen.contains("Offer 2 of 30") and screen.contains("Greta wants to SELL 3 at 19")
}

test "a number key steps through the guesses, even after the bell" {
  var player = Player.new()
  _ = player.press("1223334444" + pass_all + "6")
  expect player.app.guesses == [:insider, :forced, :follower, none, none, :insider]
}

test "guesses are fixed by the reveal, and cleared for the next round" {
  var player = Player.new()
  _ = player.press("1" + to_turning_dice(pass_all) + "1" + space + "1")
  expect player.app.guesses[0] == :insider
  _ = player.press(enter)
  expect player.app.guesses[0] is none
}

test "quitting asks first, but only if there are trades to lose" {
  var player = Player.new()
  before = player.press("y")
  expect player.press("qyn").contains("unsettled?") and not player.session.has_quit()
  expect player.press(space) == before

  for keys in ["q", "nq", "yqq", "y?qq", to_results(accept_all) + "q"] {
    var leaver = Player.new()
    _ = leaver.press(keys)
    expect leaver.session.has_quit()
  }
}

test "quitting asks up to the last offer, and not at the bell or while the dice turn" {
  var player = Player.new()
  expect player.press(accept_all_but_last + "q").contains("unsettled?")
  expect not player.session.has_quit()

  _ = player.press(space + each("y", to_turning_dice("y")) + "q")
  expect player.session.has_quit()
}

// Covers the game with each overlay in turn, and then with a terminal that's too small.
fn cover_in_any_way(edit player: Player) {
  cover = each(0..=app.Overlay.all.size)
  if app.Overlay.all.get(cover) is some(overlay) {
    player.app.overlay = overlay
  } else {
    player.session.resize((79, 24))
  }
}

test "whatever covers the game, neither time nor a key moves it on" {
  var player = Player.new()
  _ = player.press(to_each_phase())
  cover_in_any_way(edit player)

  before = copy player.app
  for keys in ["", "y", "n", "1", "m", "r", right_arrow, end, ""] {
    _ = player.press(keys)
    expect player.app.phase == before.phase
    expect player.app == before
    player.session.advance(1h)
  }
}

test "no key but y and n answers an offer" {
  var player = Player.new()
  _ = player.press("yn")
  for event in player.session.active_events() {
    var other = Player.new()
    _ = other.press("yn")
    other.session.send_event(event)
    _ = other.frame()
    expected: List<Bool> = match event {
      :key(:char('y' | 'Y'), _) => [true, false, true]
      :key(:char('n' | 'N'), _) => [true, false, false]
      else => [true, false]
    }

    expect other.app.round.book.entries.map(entry => entry.is_accepted) == expected
  }
}

test "a round can be played and replayed with Caps Lock on" {
  var player = Player.new(7)
  results = player.press(to_results(accept_all).upper_ascii())
  expect squeezed(results).contains("Your profit +137 ")
  expect player.press("R").contains("Replay 1 of 30")
  expect player.press("R") == results
}

test "Q asks before the bell, and only another Q answers" {
  var player = Player.new(6)
  asked = player.press(to_next_round(accept_all) + accept_all_but_last + "Q")
  expect asked.contains("Leave your trades unsettled?")
  expect player.press("Y") == asked and player.press("N") == asked
  expect not player.session.has_quit()
  _ = player.press("Q")
  expect player.session.has_quit()
}

test "on every screen, each capital does just what its small letter does" {
  var player = Player.new()
  _ = player.press(to_each_phase())
  if each(false, true) { cover_in_any_way(edit player) }

  for letter in "abcdefghijklmnopqrstuvwxyz".chars {
    var small = copy player, capital = copy player
    expect capital.press("{letter.upper_ascii()}") == small.press("{letter}")
    expect capital.app == small.app and capital.session.has_quit() == small.session.has_quit()
  }
}

test "a terminal that's too small pauses the game" {
  var player = Player.new()
  before = player.press("y")
  player.session.resize(each((79, 24), (80, 23)))
  expect player.press("yn").contains("at least 80 by 24")
  player.session.resize((80, 24))
  expect player.press("") == before
}

test "in a terminal that's too small, q still asks if there are trades to lose" {
  size = each((79, 24), (80, 23), (40, 5))
  var player = Player.new()
  _ = player.press("y")
  player.session.resize(size)
  expect player.press("q").contains("unsettled?") and not player.session.has_quit()
  expect not player.press(space).contains("unsettled?")
  _ = player.press("qq")
  expect player.session.has_quit()

  var idler = Player.new()
  idler.session.resize(size)
  _ = idler.press("q")
  expect idler.session.has_quit()
}

test "a screen of any size can be drawn" (columns: u8, rows: u8) {
  var player = Player.new()
  player.session.resize((Int(columns), Int(rows)))
  _ = player.press("")
}

test "whatever is pressed, nothing is cut off the screen" (
  seed: Int,
  head_start: u8,
  choices: List<u8>,
) {
  set_time_limit(120s)  // A thorough run draws many thousands of frames.
  var player = Player.new(seed)
  _ = player.press("y".repeat(head_start % 31))
  for choice in choices {
    events = player.session.active_events()
    player.send(events[choice % events.size])
    expect not player.press("").contains("…")
  }
}

test "every step of a replay fits on the screen" (seed: Int, answers: Answers) {
  var player = Player.new(seed)
  expect not player.press(to_results(keys_for(answers))).contains("…")
  for screen in player.replay_screens() { expect not screen.contains("…") }
}
