// These tests run the real main on a fake terminal. Time is simulated, so waiting takes no time.
import random
import sockets { FakeSignals }
import system { FakeEnv, FakeLog, FakeStdin, FakeStdout }
import unix { FakeTerminal }
import ./deal { Deal }
import ./helpers { keys_for, played }
import ./look { signed }
import ./odds { odds_at }
import ./round { Round }

with Env = FakeEnv.new(),
  Log = FakeLog.new(),
  Signals = FakeSignals.new(),
  Stdin = FakeStdin { input: [], stays_open: true },
  Stdout, Console = FakeStdout.new(),
  Terminal = FakeTerminal.new()

// What was printed after the game left the alternate screen.
fn closing_lines() -> Text {
  output = Stdout.out.utf8_lossy()
  output.split_text("\x1b[?1049l").last() else panic("a split has at least one part")
}

// The second closing line, if each round gets these keys. Only the odds are the game's own.
fn luck_line(seed: Int, rounds: Int, keys: Str) -> Text {
  if rounds == 0 { return "" }

  var profit = 0, expected = 0, costs = List<Int>()  // All are in tenths.
  for number in 1..=rounds {
    dealt = Deal.new(seed, number)
    var current = Round.new(dealt)
    for key in keys.chars {
      visit = current.visit() else panic("there's an offer for each key")
      fair_value = odds_at(current.book.entries, visit.seat, visit.offer).fair_value
      bought = if visit.offer.side is :sell { visit.offer.lots } else { -visit.offer.lots }
      worth = bought * (fair_value.units - 10 * visit.offer.price)
      if key == 'y' {
        expected += worth
        profit += 10 * bought * (dealt.dice.sum() - visit.offer.price)
      }

      if (key == 'y' and worth <= -10) or (key == 'n' and worth >= 10) { costs.push(worth.abs()) }
      current.answer(key == 'y')
    }
  }

  amounts =
    [expected, profit - expected].map(it => if it > 0 { "+{tenths(it)}" } else { tenths(it) })
  mistakes = match costs.size {
    0 => "No mistakes"
    1 => "1 mistake cost {tenths(costs[0])}"
    else => "{costs.size} mistakes cost {tenths(costs.sum())}"
  }

  "Expected {amounts[0]}, luck {amounts[1]}. {mistakes}.\n"
}

fn tenths(count: Int) -> Text { (F64(count) / 10.0).to_fixed(1) }

test "q quits, and the terminal is put back" {
  // If the q were lost, the program would rightly keep running.
  run_as_written()
  Stdin.after(1s, " n")
  Stdin.after(2s, "q")
  expect main() == 0 and Terminal.mode is :normal
  expect Stdout.out.contains("wants to") and Stdout.out.contains("0 after 0 rounds.")
}

test "Ctrl-C isn't a success" {
  run_as_written()
  Stdin.after(1s, "\x03")
  expect main() == 130
}

test "the terminal is put back after SIGTERM" {
  run_as_written()  // If the signal were lost, the program would rightly keep running.
  Signals.after(1s, :term)
  _ = main()
  expect Terminal.mode is :normal and Signals.exit_signal == :term
}

test "it says so if there's no terminal" {
  Terminal.attached = false
  expect main() == 1 and Log.lines.any(line => line.contains("can't use the terminal"))
}

test "a seed gives the same round each time, and the score is printed at the end" {
  run_as_written()
  Env.arguments = ["--seed", "7"]
  keys = "ynynnynnyynnynnnynynnnyynnynyn"
  Stdin.after(1s, " {keys} ")
  Stdin.after(10s, "q")
  expect main() == 0
  expect closing_lines()
    == "+98 after 1 round. For the same deals: --seed 7\n" + luck_line(7, 1, keys)
}

test "the score at the end adds up the finished rounds, and leaves out one that was abandoned" {
  run_as_written()
  Env.arguments = ["--seed", "7"]
  Stdin.after(1s, " " + "{"y".repeat(30)}  \r".repeat(2) + "yyyqq")
  expect main() == 0
  bank = [1, 2].sum(number => played(Deal.new(7, number), [true; 30]).profit())
  expect closing_lines()
    == "{signed(bank)} after 2 rounds. For the same deals: --seed 7\n"
      + luck_line(7, 2, "y".repeat(30))
}

fn narrow_after(time: Duration) {
  Terminal.after(time, 79, 24)
  Signals.after(time, :winch)
}

test "a loss still counts if the player sees it coming and quits" {
  run_as_written()
  Env.arguments = ["--seed", "2"]
  Stdin.after(1s, " {"y".repeat(30)} ")
  Stdin.after(3500ms, each("q", "qq"))  // Five dice have turned.
  expect main() == 0 and not Stdout.out.contains("Results")
  expect closing_lines()
    == "-57 after 1 round. For the same deals: --seed 2\n"
      + "Expected +14.5, luck -71.5. 16 mistakes cost 92.0.\n"
}

test "from the bell on, one q quits, and the round counts once" {
  run_as_written()
  Env.arguments = ["--seed", "2"]
  Stdin.after(1s, " {"y".repeat(30)}" + each("", "?", "  ", "  r", "  \r"))
  is_narrow = each(false, true)
  if is_narrow { narrow_after(2s) }
  Stdin.after(3s, "q")
  expect main() == 0 and Stdout.out.contains("terminal") == is_narrow
  expect closing_lines()
    == "-57 after 1 round. For the same deals: --seed 2\n"
      + "Expected +14.5, luck -71.5. 16 mistakes cost 92.0.\n"
}

test "Ctrl-C or SIGTERM at the second bell counts both rounds" {
  run_as_written()
  Env.arguments = ["--seed", "6"]
  is_signal = each(false, true)
  Stdin.after(1s, " {"y".repeat(30)}  \r{"y".repeat(30)}" + if is_signal { "" } else { "\x03" })
  if is_signal { Signals.after(2s, :term) }
  expect main() == 130 and (Signals.exit_signal == :term) == is_signal
  expect closing_lines()
    == "-8 after 2 rounds. For the same deals: --seed 6\n"
      + "Expected -11.2, luck +3.2. 39 mistakes cost 305.5.\n"
}

test "a round that's left one offer before the bell doesn't count" {
  run_as_written()
  Env.arguments = ["--seed", "6"]
  Stdin.after(1s, " {"y".repeat(30)}  \r{"y".repeat(29)}QYNQ")
  expect main() == 0
  expect closing_lines()
    == "+207 after 1 round. For the same deals: --seed 6\n"
      + "Expected +134.1, luck +72.9. 14 mistakes cost 159.2.\n"
}

test "a round with no trades counts from its thirtieth answer" {
  run_as_written()
  Env.arguments = ["--seed", "2"]
  (passes, rounds, second_line) =
    each((30, "1 round", "Expected 0.0, luck 0.0. 13 mistakes cost 224.0.\n"), (29, "0 rounds", ""))
  Stdin.after(1s, " {"N".repeat(passes)}q")
  expect main() == 0
  expect closing_lines() == "0 after {rounds}. For the same deals: --seed 2\n{second_line}"
}

test "leaving from the replay prints the round's score" {
  run_as_written()
  Env.arguments = ["--seed", "4"]
  Stdin.after(1s, " {"y".repeat(30)}  rq")
  expect main() == 0
  expect closing_lines()
    == "+56 after 1 round. For the same deals: --seed 4\n"
      + "Expected +19.1, luck +36.9. 17 mistakes cost 178.1.\n"
}

test "q at the bell prints the score of a round with no trades, or with two hours of them" {
  run_as_written()
  Env.arguments = ["--seed", "4"]
  (keys, profit, second_line) = each(
    ("n".repeat(30), "0", "Expected 0.0, luck 0.0. 12 mistakes cost 316.7."),
    ("nnnnnnyyyyyynnnnnnyyyyyynnnnnn", "+71", "Expected +71.0, luck 0.0. 16 mistakes cost 173.0."),
  )

  Stdin.after(1s, " {keys}q")
  expect main() == 0
  expect closing_lines() == "{profit} after 1 round. For the same deals: --seed 4\n{second_line}\n"
}

test "a loss with no mistakes is put down to luck" {
  run_as_written()
  Env.arguments = ["--seed", "32"]
  Stdin.after(1s, " nnyyyynnnynyynynnyyynnynnynynn  mq")
  expect main() == 0
  expect closing_lines()
    == "-29 after 1 round. For the same deals: --seed 32\n"
      + "Expected +149.4, luck -178.4. No mistakes.\n"
}

test "q in the score box quits at once, and prints the box's figures" {
  run_as_written()
  Env.arguments = ["--seed", "6"]
  Stdin.after(1s, " {"y".repeat(30)}  \ryyysqs {"y".repeat(27)}  s")
  Stdin.after(2s, "q")
  expect main() == 0 and Stdout.out.contains("Expected -11.2, luck +3.2.   ")
  expect closing_lines()
    == "-8 after 2 rounds. For the same deals: --seed 6\n"
      + "Expected -11.2, luck +3.2. 39 mistakes cost 305.5.\n"
}

test "Ctrl-C in the score box exits with 130, and prints the box's figures" {
  run_as_written()
  Env.arguments = ["--seed", "32"]
  Stdin.after(1s, " nnyyyynnnynyynynnyyynnynnynynn  \rs")
  Stdin.after(2s, "\x03")
  expect main() == 130 and Stdout.out.contains("Expected +149.4, luck -178.4.   ")
  expect closing_lines()
    == "-29 after 1 round. For the same deals: --seed 32\n"
      + "Expected +149.4, luck -178.4. No mistakes.\n"
}

test "looking at the score after every key changes nothing that's printed" {
  run_as_written()
  Env.arguments = ["--seed", "6"]
  look = "s" + each("s", " ", "\x1b")
  keys = " {"y".repeat(30)}  mr\r{"y".repeat(30)}" + each("", " ", "  ")
  Stdin.after(1s, keys.char_list().map(key => "{key}{look}").join(""))
  Stdin.after(2s, "q")
  expect main() == 0
  expect closing_lines()
    == "-8 after 2 rounds. For the same deals: --seed 6\n"
      + "Expected -11.2, luck +3.2. 39 mistakes cost 305.5.\n"
}

test "a hundred rounds add up" {
  set_time_limit(120s)  // It draws thousands of frames.
  run_as_written()
  Env.arguments = ["--seed", "7"]
  keys = "yn".repeat(15)
  Stdin.after(1s, " " + "{keys}  \r".repeat(100) + "q")
  expect main() == 0 and closing_lines().ends_with("--seed 7\n" + luck_line(7, 100, keys))
}

// Where a player may be in a round, and the keys that follow their answers to get there.
table Place     | answered: Size | keys: Str {
  start         | 0              | ""
  last_offer    | 29             | ""
  bell          | 30             | ""
  turning       | 30             | " "
  results       | 30             | "  "
  replay        | 30             | "  r"
  results_again | 30             | "  rr"
}

type Cover = uncovered | help | score_box | small_terminal
type WayOut = q | ctrl_c | term | int | hup | quit

fn leave_after(time: Duration, way_out: WayOut) {
  match way_out {
    :q => Stdin.after(time, "qq")
    :ctrl_c => Stdin.after(time, "\x03")
    :term => Signals.after(time, :term)
    :int => Signals.after(time, :int)
    :hup => Signals.after(time, :hup)
    :quit => Signals.after(time, :quit)
  }
}

test "however the player leaves, the score is that of every round whose bell has rung" {
  set_time_limit(120s)  // It draws many thousands of frames.
  run_as_written()
  (earlier_rounds, place) = (each(0, 2), each(Place.all))
  (cover, way_out) = (each(Cover.all), each(WayOut.all))
  seed = Int(way_out)
  var rng = random.new(seed), answers = [false; 30]
  for edit answer in answers { answer = rng.chance(0.5) }

  Env.arguments = ["--seed", "{seed}"]
  Stdin.after(1s, " " + "{keys_for(answers)}  \r".repeat(earlier_rounds))
  Stdin.after(2s, keys_for(answers[..place.answered]) + place.keys)
  if cover == :help { Stdin.after(3s, "?") }
  if cover == :score_box { Stdin.after(3s, "s") }
  if cover == :small_terminal { narrow_after(3s) }
  leave_after(4s, way_out)
  expect main() == if way_out is :q { 0 } else { 130 }

  bells = earlier_rounds + place.answered / 30
  score = List.filled_by(bells, done => played(Deal.new(seed, done + 1), answers).profit()).sum()
  rounds = bells.with_noun("round", "rounds")
  expect closing_lines()
    == "{signed(score)} after {rounds}. For the same deals: --seed {seed}\n"
      + luck_line(seed, bells, keys_for(answers))
}

// Plays one round, accepting everything, and returns the seed that's printed at the end.
fn seed_of_a_sitting() -> Int {
  Stdin.after(1s, " {"y".repeat(30)}  q")
  expect main() == 0
  seed = closing_lines().lines()[0].words().last()?.to_int() else panic("no seed was printed")
  profit = played(Deal.new(seed, 1), [true; 30]).profit()
  expect closing_lines()
    == "{signed(profit)} after 1 round. For the same deals: --seed {seed}\n"
      + luck_line(seed, 1, "y".repeat(30))
  seed
}

test "without a seed, each sitting gets a new one, and prints the one that it played" {
  run_as_written()
  first = seed_of_a_sitting()
  expect seed_of_a_sitting() != first
}

test "a seed has to be a number" {
  Env.arguments = ["--seed", "lucky"]
  expect main() == 2
}
