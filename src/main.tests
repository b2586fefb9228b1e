// These tests run the real main on a fake terminal. Time is simulated, so waiting takes no time.
import random
import sockets { FakeSignals }
import system { FakeEnv, FakeLog, FakeStdin, FakeStdout }
import unix { FakeTerminal }
import ./deal { Deal }
import ./helpers { keys_for, played, random_answers }
import ./keystrokes {
  accept_all, accept_all_but_last, accept_every_other, accept_second_and_fourth_hours, ctrl_c,
  enter, escape, flawless_in_seed_32, pass_all, space, to_next_round, to_replay, to_results,
  to_turning_dice,
}
import ./look { signed }
import ./odds { odds_at }
import ./round { Round }

with Env = FakeEnv.new(),
  Log = FakeLog.new(),
  Signals = FakeSignals.new(),
  Stdin = FakeStdin { input: [], stays_open: true },
  Stdout, Console = FakeStdout.new(),
  Terminal = FakeTerminal.new()

// Gives main this seed. A second after it starts, the player closes the help and types these keys.
fn sit_down(seed: Int, keys: Str) {
  Env.arguments = ["--seed", "{seed}"]
  Stdin.after(1s, space + keys)
}

// What was printed after the game left the alternate screen.
fn closing_lines() -> Text {
  output = Stdout.out.utf8_lossy()
  output.split_text("\x1b[?1049l").last() else panic("a split has at least one part")
}

// The second closing line, if each round gets these keys. Only the odds are the game's own.
fn luck_line(seed: Int, rounds: Int, keys: Str) -> Text {
  if rounds == 0 { return "" }

  var profit = 0, expected = 0, costs = List<Int>()  // All are in tenths.
  for number in 1..=rounds {
    dealt = Deal.new(seed, number)
    var current = Round.new(dealt)
    for key in keys.chars {
      visit = current.visit() else panic("there's an offer for each key")
      fair_value = odds_at(current.book.entries, visit).fair_value
      bought = if visit.offer.side is :sell { visit.offer.lots } else { -visit.offer.lots }
      worth = bought * (fair_value.units - 10 * visit.offer.price)
      if key == 'y' {
        expected += worth
        profit += 10 * bought * (dealt.dice.sum() - visit.offer.price)
      }

      if (key == 'y' and worth <= -10) or (key == 'n' and worth >= 10) { costs.push(worth.abs()) }
      current.answer(key == 'y')
    }
  }

  amounts =
    [expected, profit - expected].map(it => if it > 0 { "+{tenths(it)}" } else { tenths(it) })
  mistakes = match costs.size {
    0 => "No mistakes"
    1 => "1 mistake cost {tenths(costs[0])}"
    else => "{costs.size} mistakes cost {tenths(costs.sum())}"
  }

  "Expected {amounts[0]}, luck {amounts[1]}. {mistakes}.\n"
}

fn tenths(count: Int) -> Text { (F64(count) / 10.0).to_fixed(1) }

test "q quits, and the terminal is put back" {
  // If the q were lost, the program would rightly keep running.
  run_as_written()
  Stdin.after(1s, space + "n")
  Stdin.after(2s, "q")
  expect main() == 0 and Terminal.mode is :normal
  expect Stdout.out.contains("wants to") and Stdout.out.contains("0 after 0 rounds.")
}

test "Ctrl-C isn't a success" {
  run_as_written()
  Stdin.after(1s, ctrl_c)
  expect main() == 130
}

test "the terminal is put back after SIGTERM" {
  run_as_written()  // If the signal were lost, the program would rightly keep running.
  Signals.after(1s, :term)
  _ = main()
  expect Terminal.mode is :normal and Signals.exit_signal == :term
}

test "it says so if there's no terminal" {
  Terminal.attached = false
  expect main() == 1 and Log.lines.any(line => line.contains("can't use the terminal"))
}

test "a seed gives the same round each time, and the score is printed at the end" {
  run_as_written()
  keys = "ynynnynnyynnynnnynynnnyynnynyn"
  sit_down(7, to_turning_dice(keys))
  Stdin.after(10s, "q")
  expect main() == 0
  expect closing_lines()
    == "+98 after 1 round. For the same deals: --seed 7\n" + luck_line(7, 1, keys)
}

test "the score at the end adds up the finished rounds, and leaves out one that was abandoned" {
  run_as_written()
  sit_down(7, to_next_round(accept_all).repeat(2) + "yyyqq")
  expect main() == 0
  bank = [1, 2].sum(number => played(Deal.new(7, number), [true; 30]).profit())
  expect closing_lines()
    == "{signed(bank)} after 2 rounds. For the same deals: --seed 7\n" + luck_line(7, 2, accept_all)
}

fn narrow_after(time: Duration) {
  Terminal.after(time, 79, 24)
  Signals.after(time, :winch)
}

test "a loss still counts if the player sees it coming and quits" {
  run_as_written()
  sit_down(2, to_turning_dice(accept_all))
  Stdin.after(3500ms, each("q", "qq"))  // Five dice have turned.
  expect main() == 0 and not Stdout.out.contains("Results")
  expect closing_lines()
    == "-57 after 1 round. For the same deals: --seed 2\n"
      + "Expected +14.5, luck -71.5. 16 mistakes cost 92.0.\n"
}

test "from the bell on, one q quits, and the round counts once" {
  run_as_written()
  keys = each(
    accept_all,
    accept_all + "?",
    to_results(accept_all),
    to_replay(accept_all),
    to_next_round(accept_all),
  )
  sit_down(2, keys)
  is_narrow = each(false, true)
  if is_narrow { narrow_after(2s) }
  Stdin.after(3s, "q")
  expect main() == 0 and Stdout.out.contains("terminal") == is_narrow
  expect closing_lines()
    == "-57 after 1 round. For the same deals: --seed 2\n"
      + "Expected +14.5, luck -71.5. 16 mistakes cost 92.0.\n"
}

test "Ctrl-C or SIGTERM at the second bell counts both rounds" {
  run_as_written()
  is_signal = each(false, true)
  sit_down(6, to_next_round(accept_all) + accept_all + if is_signal { "" } else { ctrl_c })
  if is_signal { Signals.after(2s, :term) }
  expect main() == 130 and (Signals.exit_signal == :term) == is_signal
  expect closing_lines()
    == "-8 after 2 rounds. For the same deals: --seed 6\n"
      + "Expected -11.2, luck +3.2. 39 mistakes cost 305.5.\n"
}

test "a round that's left one offer before the bell doesn't count" {
  run_as_written()
  sit_down(6, to_next_round(accept_all) + accept_all_but_last + "QYNQ")
  expect main() == 0
  expect closing_lines()
    == "+207 after 1 round. For the same deals: --seed 6\n"
      + "Expected +134.1, luck +72.9. 14 mistakes cost 159.2.\n"
}

test "leaving the first round's trades unsettled prints just one line" {
  run_as_written()
  sit_down(2, "yq" + enter + escape)
  Stdin.after(2s, "qq")
  expect main() == 0 and closing_lines() == "0 after 0 rounds. For the same deals: --seed 2\n"
}

test "a round with no trades counts from its thirtieth answer" {
  run_as_written()
  (passes, rounds, second_line) =
    each((30, "1 round", "Expected 0.0, luck 0.0. 13 mistakes cost 224.0.\n"), (29, "0 rounds", ""))
  sit_down(2, "N".repeat(passes) + "q")
  expect main() == 0
  expect closing_lines() == "0 after {rounds}. For the same deals: --seed 2\n{second_line}"
}

test "leaving from the replay prints the round's score" {
  run_as_written()
  sit_down(4, to_replay(accept_all) + "q")
  expect main() == 0
  expect closing_lines()
    == "+56 after 1 round. For the same deals: --seed 4\n"
      + "Expected +19.1, luck +36.9. 17 mistakes cost 178.1.\n"
}

test "q at the bell prints the score of a round with no trades, or with two hours of them" {
  run_as_written()
  (keys, profit, second_line) = each(
    (pass_all, "0", "Expected 0.0, luck 0.0. 12 mistakes cost 316.7."),
    (accept_second_and_fourth_hours, "+71", "Expected +71.0, luck 0.0. 16 mistakes cost 173.0."),
  )

  sit_down(4, keys + "q")
  expect main() == 0
  expect closing_lines() == "{profit} after 1 round. For the same deals: --seed 4\n{second_line}\n"
}

test "a loss with no mistakes is put down to luck" {
  run_as_written()
  sit_down(32, to_results(flawless_in_seed_32) + "mq")
  expect main() == 0
  expect closing_lines()
    == "-29 after 1 round. For the same deals: --seed 32\n"
      + "Expected +149.4, luck -178.4. No mistakes.\n"
}

test "q in the score box quits at once, and prints the box's figures" {
  run_as_written()
  nearly_quit = "sqs" + space  // The second s does nothing, and Space declines.
  second_round = "yyy" + nearly_quit + to_results("y".repeat(27))
  sit_down(6, to_next_round(accept_all) + second_round + "s")
  Stdin.after(2s, "q")
  expect main() == 0 and Stdout.out.contains("Expected -11.2, luck +3.2.   ")
  expect closing_lines()
    == "-8 after 2 rounds. For the same deals: --seed 6\n"
      + "Expected -11.2, luck +3.2. 39 mistakes cost 305.5.\n"
}

test "Ctrl-C in the score box exits with 130, and prints the box's figures" {
  run_as_written()
  sit_down(32, to_next_round(flawless_in_seed_32) + "s")
  Stdin.after(2s, ctrl_c)
  expect main() == 130 and Stdout.out.contains("Expected +149.4, luck -178.4.   ")
  expect closing_lines()
    == "-29 after 1 round. For the same deals: --seed 32\n"
      + "Expected +149.4, luck -178.4. No mistakes.\n"
}

test "looking at the score after every key changes nothing that's printed" {
  run_as_written()
  look = "s" + each("s", space, escape)
  first_round = to_results(accept_all) + "mr" + enter
  keys = first_round + each(accept_all, to_turning_dice(accept_all), to_results(accept_all))
  sit_down(6, look + keys.char_list().map(key => "{key}{look}").join(""))
  Stdin.after(2s, "q")
  expect main() == 0
  expect closing_lines()
    == "-8 after 2 rounds. For the same deals: --seed 6\n"
      + "Expected -11.2, luck +3.2. 39 mistakes cost 305.5.\n"
}

test "a hundred rounds add up" {
  set_time_limit(120s)  // It draws thousands of frames.
  run_as_written()
  sit_down(7, to_next_round(accept_every_other).repeat(100) + "q")
  expect main() == 0
    and closing_lines().ends_with("--seed 7\n" + luck_line(7, 100, accept_every_other))
}

// Where a player may be in a round.
type Place = start | last_offer | bell | turning | results | replay | results_again

fn to_place(place: Place, answers: Str) -> Text {
  match place {
    :start => ""
    :last_offer => answers[..29]
    :bell => answers
    :turning => to_turning_dice(answers)
    :results => to_results(answers)
    :replay => to_replay(answers)
    :results_again => to_replay(answers) + "r"
  }
}

type Cover = uncovered | help | score_box | small_terminal
type WayOut = q | ctrl_c | term | int | hup | quit

fn leave_after(time: Duration, way_out: WayOut) {
  match way_out {
    :q => Stdin.after(time, "qq")
    :ctrl_c => Stdin.after(time, ctrl_c)
    :term => Signals.after(time, :term)
    :int => Signals.after(time, :int)
    :hup => Signals.after(time, :hup)
    :quit => Signals.after(time, :quit)
  }
}

test "however the player leaves, the score is that of every round whose bell has rung" {
  set_time_limit(120s)  // It draws many thousands of frames.
  run_as_written()
  (earlier_rounds, place) = (each(0, 2), each(Place.all))
  (cover, way_out) = (each(Cover.all), each(WayOut.all))
  seed = Int(way_out)
  var rng = random.new(seed)
  answers = random_answers(edit rng)

  sit_down(seed, to_next_round(keys_for(answers)).repeat(earlier_rounds))
  Stdin.after(2s, to_place(place, keys_for(answers)))
  if cover == :help { Stdin.after(3s, "?") }
  if cover == :score_box { Stdin.after(3s, "s") }
  if cover == :small_terminal { narrow_after(3s) }
  leave_after(4s, way_out)
  expect main() == if way_out is :q { 0 } else { 130 }

  bells = earlier_rounds + if place is :start | :last_offer { 0 } else { 1 }
  score = List.filled_by(bells, done => played(Deal.new(seed, done + 1), answers).profit()).sum()
  rounds = bells.with_noun("round", "rounds")
  expect closing_lines()
    == "{signed(score)} after {rounds}. For the same deals: --seed {seed}\n"
      + luck_line(seed, bells, keys_for(answers))
}

// Plays one round, accepting everything, and returns the seed that's printed at the end.
fn seed_of_a_sitting() -> Int {
  Stdin.after(1s, space + to_results(accept_all) + "q")
  expect main() == 0
  seed = closing_lines().lines()[0].words().last()?.to_int() else panic("no seed was printed")
  profit = played(Deal.new(seed, 1), [true; 30]).profit()
  expect closing_lines()
    == "{signed(profit)} after 1 round. For the same deals: --seed {seed}\n"
      + luck_line(seed, 1, accept_all)
  seed
}

test "without a seed, each sitting gets a new one, and prints the one that it played" {
  run_as_written()
  first = seed_of_a_sitting()
  expect seed_of_a_sitting() != first
}

test "a seed can be negative" {
  run_as_written()
  sit_down(-5, to_results(accept_all))
  Stdin.after(2s, "q")
  expect main() == 0
  expect closing_lines()
    == "+179 after 1 round. For the same deals: --seed -5\n"
      + "Expected +93.2, luck +85.8. No mistakes.\n"
}

test "the example in README.md prints the closing lines that it shows" {
  run_as_written()
  sit_down(2, "yyy")
  Stdin.after(2s, to_results("y".repeat(27)))
  Stdin.after(3s, "q")
  expect main() == 0
  expect closing_lines()
    == "-57 after 1 round. For the same deals: --seed 2\n"
      + "Expected +14.5, luck -71.5. 16 mistakes cost 92.0.\n"
}

test "a seed has to be a number" {
  Env.arguments = ["--seed", "lucky"]
  expect main() == 2
}
