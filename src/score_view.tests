// These tests open the box by its key, in the whole game.
import ./helpers { Answers, Player, keys_for }
import ./keystrokes {
  accept_all, accept_all_but_last, accept_every_other, end, enter, escape, flawless_in_seed_32,
  page_down, right_arrow, space, to_each_phase, to_next_round, to_results,
}

const pending_note: Text = "This round is added after the reveal."

// The lines above the box's keys, or none if it isn't open. It's 50 columns wide, and centered.
fn box_lines(screen: Str) -> List<Text>? {
  rows = screen.lines()
  top = try rows.find_where(row => row.contains("╭ Score so far ─"))
  inside = rows[top + 1..top + 7].map(row => row.char_list()[17..63].map(it => "{it}").join(""))
  keys_row = try inside.find_where(row => row.trim() == "space close  q quit")
  inside[..keys_row - 1].map(row => Text(row.trim()))
}

fn check_box(screen: Str, expected: List<Text>) { expect box_lines(screen) == expected }

test "before any round counts, the box says so" {
  var player = Player.new(2)
  desk = player.press("")
  expect desk.contains("Offer 1 of 30") and desk.contains("Hugo wants to BUY 3 at 23")
  opened = player.press("s")
  check_box(opened, ["No rounds yet."])
  expect player.press("yn1?") == opened
  expect player.press(escape) == desk

  help = player.press("?")
  expect player.press("s") == help and help.contains("How to play")
}

test "the box opens over the results and the replay, and closes to just where it was" {
  var player = Player.new(2)
  lines: List<Text> = [
    "-57 after 1 round.",
    "Expected +14.5, luck -71.5.",
    "16 mistakes cost 92.0.",
  ]
  results = player.press(to_results(accept_all))
  over_results = player.press("s")
  check_box(over_results, lines)
  expect player.press(enter + "rm") == over_results
  expect player.press("s") == results

  replay = player.press("m")
  expect replay.contains("Replay 6 of 30")
  over_replay = player.press("S")
  check_box(over_replay, lines)
  expect player.press(right_arrow) == over_replay
  expect player.press(space) == replay
  expect player.press("m").contains("Replay 21 of 30")
}

test "q in the box asks about unsettled trades, and quits at once if there are none" {
  var player = Player.new(6)
  desk = player.press(to_next_round(accept_all) + "yyy")
  expect desk.contains("Offer 4 of 30") and desk.contains("Nils wants to BUY 2 at 22")
  check_box(player.press("s"), [
    "+207 after 1 round.",
    "Expected +134.1, luck +72.9.",
    "14 mistakes cost 159.2.",
  ])

  asked = player.press("q")
  expect asked.contains("unsettled?") and not asked.contains("Score so far")
  expect player.press("s") == asked
  expect player.press(space) == desk and not player.session.has_quit()

  check_box(player.press(to_results("y".repeat(27)) + "s"), [
    "-8 after 2 rounds.",
    "Expected -11.2, luck +3.2.",
    "39 mistakes cost 305.5.",
  ])
  _ = player.press("q")
  expect player.session.has_quit()
}

test "the box says so if there were no mistakes" {
  var player = Player.new(32)
  check_box(player.press(to_next_round(flawless_in_seed_32) + "s"), [
    "-29 after 1 round.",
    "Expected +149.4, luck -178.4.",
    "No mistakes.",
  ])
}

test "the box adds up a hundred rounds" {
  set_time_limit(120s)  // It draws thousands of frames.
  var player = Player.new(5)
  check_box(player.press(to_next_round(accept_every_other).repeat(100) + "s"), [
    "+537 after 100 rounds.",
    "Expected +93.6, luck +443.4.",
    "1236 mistakes cost 10032.4.",
  ])
}

test "from the bell to the last die, the box has only the earlier rounds, and says so" {
  var player = Player.new(6)
  earlier_rounds = each(0, 1)
  _ = player.press(to_next_round(accept_all).repeat(earlier_rounds) + accept_all_but_last)
  before = box_lines(player.press("s")) else panic("the box is open")
  check_box(player.press("sys"), before + [pending_note])

  _ = player.press("s" + space)
  for hidden in reverse 1..=6 {
    screen = player.press("s")
    expect screen.count("│ ? │") == hidden
    check_box(screen, before + [pending_note])
    _ = player.press("s")
    _ = player.wait_for_die()
  }

  screen = player.press("s")
  expect screen.contains(["+207 after 1 round.", "-8 after 2 rounds."][earlier_rounds])
  expect not screen.contains(pending_note)
}

// The number that follows these words on the screen, in tenths.
fn figure_after(screen: Str, words: Str) -> Int {
  word = screen.cut_text(words).1?.words().first() else panic("{words} isn't on {screen}")
  figure = word.trim_suffix(",").trim_suffix(".")
  digits = if figure.contains(".") { figure.replace(".", "") } else { "{figure}0" }
  digits.to_int() else panic("{figure} isn't a number")
}

test "the box adds up each round's results, and its Expected and luck make its profit" (
  seed: Int,
  rounds: [Answers; 2],
) {
  set_time_limit(120s)  // A thorough run draws many thousands of frames.
  var player = Player.new(seed), profit = 0, expected = 0
  for answers in rounds {
    results = player.press(to_results(keys_for(answers)))
    profit += figure_after(results, "Your profit")
    expected += figure_after(results, "Expected")

    shown = box_lines(player.press("s"))?.join(" ") else panic("the box is open")
    expect figure_after("Profit {shown}", "Profit") == profit
    expect figure_after(shown, "Expected") == expected
    expect figure_after(shown, "Expected") + figure_after(shown, "luck") == profit
    _ = player.press("s" + enter)
  }
}

test "s is listed in every phase, and closing its box does nothing else" {
  var player = Player.new()
  (screen, before) = (player.press(to_each_phase()), copy player.app)
  expect screen.contains("  s score  ")
  expect player.press("s").contains("Score so far")
  expect player.press(each("s", space, escape)) == screen and player.app == before
}

test "no other key does anything in the box, even one that's typed along with the s" {
  var player = Player.new()
  _ = player.press(to_each_phase())
  var looker = copy player
  opened = looker.press("s")
  for key in ["y", "n", "1", "m", "r", "?", enter, "\t", right_arrow, end, page_down] {
    var other = copy player
    expect other.press("s{key}") == opened and other.app == looker.app
  }
}

test "whatever else covers the game, s does nothing and isn't listed" {
  var player = Player.new()
  _ = player.press("yn")
  match each("?", "q", none) {
    some(key) => _ = player.press(key)
    none => player.session.resize((79, 24))
  }

  (screen, before) = (player.press(""), copy player.app)
  expect not screen.contains("s score") and player.press("s") == screen and player.app == before
}

test "the box waits, unseen, while the terminal is too small" {
  var player = Player.new()
  opened = player.press("ys")
  player.session.resize(each((79, 24), (80, 23)))
  screen = player.press(each("", "s", space, escape))
  expect screen.contains("at least 80 by 24") and not screen.contains("Score so far")
  player.session.resize((80, 24))
  expect player.press("") == opened
}
