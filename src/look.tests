import extra/tui
import ./helpers { Player }
import ./keystrokes { accept_all, pass_all, to_results }

// The color of `text`, in the first row of the screen that has both it and `label`.
fn color_of(edit player: Player, text: Str, label: Str) -> tui.Color {
  frame = player.frame()
  row = frame.text().lines().find_where(it => it.contains(label) and it.contains(text))
    else panic("no row has {label} and {text}")
  run = frame.runs()[row].first_where(it => it.text.contains(text))
  run?.style.color else panic("{text} has several styles")
}

test "a buyer's terms are cyan, and a seller's are yellow" {
  var player = Player.new(2)
  expect color_of(edit player, "BUY 3 at 23", "wants to") == :cyan
  _ = player.press("y")
  expect color_of(edit player, "SELL 4 at 19", "wants to") == :yellow
}

test "gains are green, losses are red, and zero has no color" {
  var player = Player.new(2), passer = Player.new(2)
  _ = player.press(to_results(accept_all))
  expect color_of(edit player, "+92", "forced") == :green
  expect color_of(edit player, "+14.5", "Expected") == :green
  expect color_of(edit player, "-97", "insider") == :red
  expect color_of(edit player, "-71.5", "Luck") == :red

  _ = passer.press(to_results(pass_all))
  expect color_of(edit passer, "0.0", "Expected") == :usual
}
