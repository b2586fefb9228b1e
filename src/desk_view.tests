import ./helpers { Player, drawn, low_round, squeezed }
import ./keystrokes { to_results }

fn desk_after(answers: Str) -> Text {
  drawn((edit provider) => with ui.View = edit provider { show(low_round(answers)) })
}

test "the desk shows the offer, and the round's profit either way" {
  desk = desk_after("y")  // The player has bought 3 at 19.
  expect desk.contains("11:10 · Offer 2 of 30") and desk.contains("Boris wants to BUY 2 at 22 ! ")
  expect desk.contains("If total is 13 17 21 25 29")
  expect desk.contains("Accept 0 +4 +8 +12 +16")
  expect desk.contains("Pass -18 -6 +6 +18 +30")
}

test "the desk says how a customer's offer has changed" {
  expect desk_after("").contains("First visit.")
  expect desk_after("ynnnnn").contains("Since you traded: 1 bigger.")
  expect desk_after("nnnnnn").contains("Since you passed: no change.")
  expect desk_after("nnnnnnn").contains("Since you passed: 1 bigger, 1 keener.")
  expect desk_after("nnnnnnnn").contains("Since you passed: changed sides.")
  expect desk_after("nnnnnnnynnnnn").contains("Since you traded: 1 smaller, 1 cooler.")
}

test "a customer sounds as eager as their price" {
  expect desk_after("n").contains("I could find room for a few.")         // Boris bids 22.
  expect desk_after("n".repeat(13)).contains("that's a handsome price.")  // He bids 24.
  expect desk_after("nnnn").contains("Just tidying up my books.")         // Edith asks 20.
}

test "an insider who expects 21 asks for better than that, and has no mark of eagerness" {
  var player = Player.new(1)
  desk = squeezed(player.press("n".repeat(5)))
  expect desk.contains("│ Samir wants to SELL 1 at 22 │") and desk.contains("“Only if you insist.”")
  expect desk.contains("│ Accept -9 -5 -1 +3 +7 │")

  results = squeezed(player.press(to_results("n".repeat(25))))
  row = results.lines().first_where(it => it.contains(" Samir - insider ")) else panic("no row")
  expect row.replace("· ", "").contains(" insider 2 6 1 5 expected 21 ")
}

const desk_in_readme: Text = """
  ╭ 11:30 · Offer 4 of 30 ────────────────────╮
  │ Ada wants to SELL 3 at 18 !!!             │
  │ “I'm practically giving them away.”       │
  │ First visit.                              │
  │                                           │
  │ If total is    13    17    21    25    29 │
  │ Accept        -17    +3   +23   +43   +63 │
  │ Pass           -2    +6   +14   +22   +30 │
  ╰───────────────────────────────────────────╯
  """

test "the example in README.md has the desk that it shows, and Ada's dice" {
  var player = Player.new(2)
  rows = player.press("yyy").lines()
  for at, row in desk_in_readme.lines() { expect rows[4 + at].starts_with(row) }

  results = squeezed(player.press(to_results("y".repeat(27))))
  expect results.contains(" = 16 ") and results.contains(" Ada - insider 4 1 · · · 1 ")
}
