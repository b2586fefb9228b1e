// The keys that answer an offer or note a guess, in the whole game.
import ./deal { Deal }
import ./helpers { Answers, Player, keys_for, played, squeezed }
import ./keystrokes {
  accept_all, enter, pass_all, space, to_next_round, to_results, to_turning_dice,
}
import ./look

test "y accepts, n passes, and the profit goes in the bank" (seed: Int, answers: Answers) {
  var player = Player.new(seed)
  screen = player.press(to_results(keys_for(answers)))
  expected = played(Deal.new(seed, 1), answers)
  expect player.app.round.book.entries == expected.book.entries
  expect screen.contains("= {expected.total()}")
  expect screen.contains("Bank {look.signed(expected.profit())}")
}

test "no key but y and n answers an offer" {
  var player = Player.new()
  _ = player.press("yn")
  for event in player.session.active_events() {
    var other = Player.new()
    _ = other.press("yn")
    other.session.send_event(event)
    _ = other.frame()
    expected: List<Bool> = match event {
      :key(:char('y' | 'Y'), _) => [true, false, true]
      :key(:char('n' | 'N'), _) => [true, false, false]
      else => [true, false]
    }

    expect other.app.round.book.entries.map(entry => entry.is_accepted) == expected
  }
}

test "the keys and the board's marks are labeled with what they mean" {
  var player = Player.new()
  screen = player.press("")
  expect screen.contains("y accept  n pass") and screen.contains("✓ traded  · passed")
  expect squeezed(screen).ends_with("\ny accept n pass s score ? help q quit 1-6 guess who is who")
}

test "keys that run past the bell neither trade nor reveal" {
  var player = Player.new()
  screen = player.press(accept_all + "y".repeat(10) + "n" + enter)
  expect screen.contains("The closing bell") and screen.count("│ ? │") == 6
  expect screen.contains("Bank 0")
}

test "an answer in a late round stays on the board" {
  var player = Player.new(7)
  screen = squeezed(player.press(to_next_round(pass_all).repeat(4) + "y"))
  expect screen.contains("You are long 4 ") and screen.contains("Edith - ✓S4@18!!! -4 │")
  expect screen.contains("Offer 2 of 30") and screen.contains("Greta wants to SELL 3 at 19")
}

test "a number key steps through the guesses, even after the bell" {
  var player = Player.new()
  _ = player.press("1223334444" + pass_all + "6")
  expect player.app.guesses == [:insider, :forced, :follower, none, none, :insider]
}

test "guesses are fixed by the reveal, and cleared for the next round" {
  var player = Player.new()
  _ = player.press("1" + to_turning_dice(pass_all) + "1" + space + "1")
  expect player.app.guesses[0] == :insider
  _ = player.press(enter)
  expect player.app.guesses[0] is none
}
