// The reveal and the bank, in the whole game, and what has to wait for the last die.
import extra/tui
import ./deal { Deal }
import ./helpers { Answers, Player, keys_for, played, squeezed }
import ./keystrokes {
  accept_all, accept_all_but_last, enter, pass_all, space, to_next_round, to_results,
  to_turning_dice,
}

test "the dice can't be revealed or dealt again before the bell" {
  var player = Player.new()
  before = player.press(accept_all_but_last)
  expect player.press(space + space + enter + "r") == before
}

test "the desk closes at the bell, and Space is listed with what it does next" {
  var player = Player.new(2)
  at_bell = player.press(accept_all)
  expect at_bell.contains("╭ 16:00 · Closed ─") and at_bell.contains("\n  space reveal the dice  ")
  expect player.press(space).contains("\n  space turn them all  ")
}

test "a negative seed has dice of its own" {
  var player = Player.new(-5)
  expect player.press(to_results(accept_all)).contains("│ 2 │ │ 6 │ │ 2 │ │ 6 │ │ 5 │ │ 3 │ = 24 ")
}

test "the dice turn one at a time" {
  var player = Player.new()
  _ = player.press(to_turning_dice(accept_all))
  for hidden in reverse 0..6 {
    screen = player.wait_for_die()
    expect screen.count("│ ? │") == hidden
    expect screen.contains("Your profit") == (hidden == 0)
  }
}

test "the next round has a new deal, and the bank counts each round once" {
  var player = Player.new()
  with_spare_spaces = to_results(accept_all) + space.repeat(3)
  expect player.press(with_spare_spaces + enter).contains("Round 2")
  _ = player.press(with_spare_spaces)
  expect player.app.scores.map(score => score.profit)
    == [1, 2].map(number => played(Deal.new(7, number), [true; 30]).profit())
}

test "at the bell, the bank on the screen has only the earlier rounds" {
  var loser = Player.new(2), winner = Player.new(6)
  expect loser.press(accept_all).contains("Bank 0\n")
  expect winner.press(to_next_round(accept_all) + accept_all).contains("Bank +207\n")
}

fn check_no_measure(screen: Str) {
  for word in ["expected", "luck", "mistake", "fair value", "chance", "✗"] {
    expect not screen.lower_ascii().contains(word)
  }

  // Nothing else on these screens has a decimal.
  for digit in 0..=9 { expect not screen.contains(".{digit}") }
}

test "no measure shows until the last die has turned" {
  var player = Player.new(6), screens = List<Text>()
  screens.push(player.press(each("", to_next_round(accept_all))))
  for key in to_turning_dice(accept_all).chars { screens.push(player.press("{key}")) }
  for _ in 0..5 { screens.push(player.wait_for_die()) }

  for screen in screens { check_no_measure(screen) }
}

// A screen with its colors, less the dice and the list of keys.
fn all_but_dice_and_keys(edit player: Player) -> List<List<tui.Run>> {
  rows = player.frame().runs()
  rows[..1] + rows[4..23]
}

test "in any round, nothing but the dice changes from the bell to the last die" (
  seed: Int,
  earlier_rounds: u8,
  answers: Answers,
) {
  set_time_limit(120s)  // A thorough run draws many thousands of frames.
  round_number = Int(earlier_rounds) + 1
  var player = Player.at_deal(Deal.new(seed, round_number), round_number)
  _ = player.press(keys_for(answers))
  at_bell = all_but_dice_and_keys(edit player)
  _ = player.press(space)
  for hidden in reverse 1..=6 {
    expect player.press("").count("│ ? │") == hidden
    expect all_but_dice_and_keys(edit player) == at_bell
    _ = player.wait_for_die()
  }
}

test "a fifth round's measures wait for its last die" {
  var player = Player.new(2)
  _ = player.press(to_next_round(accept_all).repeat(4) + to_turning_dice(accept_all))
  for _ in 0..6 {
    screen = player.press("")
    expect screen.contains("Round 5   Bank -368\n")
    check_no_measure(screen)
    _ = player.wait_for_die()
  }

  shown = squeezed(player.press(""))
  expect shown.contains("│ Expected -8.5 Luck -14.5 │") and shown.contains("Bank -391\n")
  expect shown.contains("│ 17 mistakes cost 35.5 │")
}

test "the header of a late round has nothing more in it" {
  var player = Player.new(7)
  screen = squeezed(player.press(to_next_round(pass_all).repeat(4)))
  expect screen.contains("Edith wants to SELL 4 at 18")
  expect screen.lines()[0] == "WHY ARE THEY SELLING You are flat Round 5 Bank 0"
}
