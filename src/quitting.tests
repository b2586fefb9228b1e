// When q asks first, and what answers it. main.tests has what's printed afterward.
import ./helpers { Player }
import ./keystrokes {
  accept_all, accept_all_but_last, enter, escape, space, to_next_round, to_results, to_turning_dice,
}

test "quitting asks first, but only if there are trades to lose" {
  var player = Player.new()
  before = player.press("y")
  expect player.press("qyn").contains("unsettled?") and not player.session.has_quit()
  expect player.press(space) == before

  for keys in ["q", "nq", "yqq", "y?qq", to_results(accept_all) + "q"] {
    var leaver = Player.new()
    _ = leaver.press(keys)
    expect leaver.session.has_quit()
  }
}

test "quitting asks up to the last offer, and not at the bell or while the dice turn" {
  var player = Player.new()
  expect player.press(accept_all_but_last + "q").contains("unsettled?")
  expect not player.session.has_quit()

  _ = player.press(space + each("y", to_turning_dice("y")) + "q")
  expect player.session.has_quit()
}

test "Enter does nothing at the question, and Esc goes back to the desk" {
  var player = Player.new(2)
  desk = player.press("y")
  expect desk.contains("Offer 2 of 30") and desk.contains("You are short 3")
  asked = player.press("q")
  expect asked.contains("Leave your trades unsettled?") and player.press(enter) == asked
  expect player.press(escape) == desk and not player.session.has_quit()
}

test "Q asks before the bell, and only another Q answers" {
  var player = Player.new(6)
  asked = player.press(to_next_round(accept_all) + accept_all_but_last + "Q")
  expect asked.contains("Leave your trades unsettled?")
  expect player.press("Y") == asked and player.press("N") == asked
  expect not player.session.has_quit()
  _ = player.press("Q")
  expect player.session.has_quit()
}

test "in a terminal that's too small, q still asks if there are trades to lose" {
  size = each((79, 24), (80, 23), (40, 5))
  var player = Player.new()
  _ = player.press("y")
  player.session.resize(size)
  expect player.press("q").contains("unsettled?") and not player.session.has_quit()
  expect not player.press(space).contains("unsettled?")
  _ = player.press("qq")
  expect player.session.has_quit()

  var idler = Player.new()
  idler.session.resize(size)
  _ = idler.press("q")
  expect idler.session.has_quit()
}
