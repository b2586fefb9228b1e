import ./helpers { Player, drawn, first_hour_outcome, squeezed }
import ./keystrokes { accept_all, flawless_in_seed_32, pass_all, to_results }
import ./verdict { judge }

fn results(guesses: Guesses) -> Text {
  outcome = first_hour_outcome()
  drawn((edit provider) => with ui.View = edit provider {
    summary(outcome, Score.new(outcome.profit(), judge(outcome.book.entries)))
    who_knew_what(outcome, guesses)
  })
}

test "the profit is split by kind of customer" {
  shown = results([none; 6])
  expect shown.contains("insider 2 trades -4 ") and shown.contains("forced 3 trades +26 ")
  expect shown.contains("follower 1 trade -5 ") and shown.contains("Your profit +17 ")
}

test "each customer's dice and motive are shown beside the guess" {
  shown = results([:insider, :insider, none, none, :forced, none])
  expect shown.contains("1 Ada insider ✓ insider 1 2 2 · · · expected 15.5 1 -9 ")
  expect shown.contains("2 Boris insider ✗ forced · · · · · · had to buy 1 +12 ")
  expect shown.contains("3 Cleo - follower · · · · · · copied the crowd 1 -5 ")
  expect shown.contains("4 Dev - insider · · · 6 4 1 expected 21.5 1 +5 ")
  expect shown.contains("You read 2 of 6")
}

test "each guess is marked, and the right ones are counted" (guesses: Guesses) {
  kinds = [Kind.insider, :forced, :follower, :insider, :forced, :forced]
  shown = results(guesses)
  var right = 0
  for seat, name in ["Ada", "Boris", "Cleo", "Dev", "Edith", "Vera"] {
    guess = guesses[seat] else continue
    if guess == kinds[seat] { right += 1 }
    mark = if guess == kinds[seat] { "✓" } else { "✗" }
    expect shown.contains("{name} {guess.name} {mark} {kinds[seat].name} ")
  }

  expect shown.contains("You read {right} of 6")
}

test "the results say how much was luck, and what the mistakes cost" {
  (seed, keys, profit, split, mistakes) = each(
    (2, accept_all, "-57", "Expected +14.5 Luck -71.5", "16 mistakes cost 92.0"),
    (2, pass_all, "0", "Expected 0.0 Luck 0.0", "13 mistakes cost 224.0"),
    (191, accept_all, "+320", "Expected -64.9 Luck +384.9", "20 mistakes cost 72.8"),
    (32, flawless_in_seed_32, "-29", "Expected +149.4 Luck -178.4", "No mistakes"),
    (7, accept_all, "+137", "Expected +60.6 Luck +76.4", "4 mistakes cost 6.8"),
  )

  var player = Player.new(seed)
  guesses = each("", "122333")  // They make no difference.
  shown = squeezed(player.press(guesses + to_results(keys)))
  expect shown.contains("│ Your profit {profit} │") and shown.contains("│ {split} │")
  expect shown.contains("│ {mistakes} │") and not shown.contains("winners")
}
