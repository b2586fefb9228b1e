import ./app { App }
import ./helpers { Player, squeezed }

// What a player sees before they press any key.
fn first_screen() -> Text {
  var player = Player { app: App.new(4), session: ui.Session.new((80, 24)) }
  squeezed(player.press(""))
}

const insider_entry: Text = """
  │ insider Two or three have seen 3 or 4 dice, and only offer what they │
  │ expect to win on. A lukewarm one saw middling dice. A keen one │
  │ grows after each of the first two TRADES, and shrugs off a pass. │
  """

test "the first screen gives an insider's tell in three lines, and ends with luck" {
  shown = first_screen()
  expect shown.contains("\n{insider_entry}\n│ forced ")
  expect shown.lines().last_where(row => row.starts_with("│ ") and row != "│ │")
    == "│ Luck is your profit, less what your trades were worth at fair value. │"
}

test "the help gives the same tell at the bell, and Space goes back to the board" {
  var player = Player.new(4)
  board = player.press("y".repeat(30))
  expect squeezed(player.press("?")).contains(insider_entry)
  expect player.press(" ") == board
}
