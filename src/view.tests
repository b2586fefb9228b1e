// What holds on every screen: it waits while it's covered, it ignores Caps Lock, and it fits.
import ./helpers { Player, squeezed }
import ./keystrokes { accept_all, end, right_arrow, to_each_phase, to_results }

// Covers the game with each overlay in turn, and then with a terminal that's too small.
fn cover_in_any_way(edit player: Player) {
  cover = each(0..=app.Overlay.all.size)
  if app.Overlay.all.get(cover) is some(overlay) {
    player.app.overlay = overlay
  } else {
    player.session.resize((79, 24))
  }
}

test "whatever covers the game, neither time nor a key moves it on" {
  var player = Player.new()
  _ = player.press(to_each_phase())
  cover_in_any_way(edit player)

  before = copy player.app
  for keys in ["", "y", "n", "1", "m", "r", right_arrow, end, ""] {
    _ = player.press(keys)
    expect player.app.phase == before.phase
    expect player.app == before
    player.session.advance(1h)
  }
}

test "a terminal that's too small pauses the game" {
  var player = Player.new()
  before = player.press("y")
  player.session.resize(each((79, 24), (80, 23)))
  expect player.press("yn").contains("at least 80 by 24")
  player.session.resize((80, 24))
  expect player.press("") == before
}

test "a round can be played and replayed with Caps Lock on" {
  var player = Player.new(7)
  results = player.press(to_results(accept_all).upper_ascii())
  expect squeezed(results).contains("Your profit +137 ")
  expect player.press("R").contains("Replay 1 of 30")
  expect player.press("R") == results
}

test "on every screen, each capital does just what its small letter does" {
  var player = Player.new()
  _ = player.press(to_each_phase())
  if each(false, true) { cover_in_any_way(edit player) }

  for letter in "abcdefghijklmnopqrstuvwxyz".chars {
    var small = copy player, capital = copy player
    expect capital.press("{letter.upper_ascii()}") == small.press("{letter}")
    expect capital.app == small.app and capital.session.has_quit() == small.session.has_quit()
  }
}

test "a larger terminal has the same screen in its middle, and nothing around it" {
  var player = Player.new(2)
  moved = player.press("").lines().map(row => " ".repeat(10) + row)
  player.session.resize((100, 30))
  expect player.press("").trim_end() == "\n".repeat(3) + moved.join("\n")
}

test "a screen of any size can be drawn" (columns: u8, rows: u8) {
  var player = Player.new()
  player.session.resize((Int(columns), Int(rows)))
  _ = player.press("")
}

test "whatever is pressed, nothing is cut off the screen" (
  seed: Int,
  head_start: u8,
  choices: List<u8>,
) {
  set_time_limit(120s)  // A thorough run draws many thousands of frames.
  var player = Player.new(seed)
  _ = player.press("y".repeat(head_start % 31))
  for choice in choices {
    events = player.session.active_events()
    player.send(events[choice % events.size])
    expect not player.press("").contains("…")
  }
}
