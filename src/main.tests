// These tests run the real main on a fake terminal. Time is simulated, so waiting takes no time.
import sockets { FakeSignals }
import system { FakeEnv, FakeLog, FakeStdin, FakeStdout }
import unix { FakeTerminal }
import ./deal { Deal }
import ./helpers { played }

with Env = FakeEnv.new(),
  Log = FakeLog.new(),
  Signals = FakeSignals.new(),
  Stdin = FakeStdin { input: [], stays_open: true },
  Stdout, Console = FakeStdout.new(),
  Terminal = FakeTerminal.new()

// What was printed after the game left the alternate screen.
fn closing_line() -> Text {
  output = Stdout.out.utf8_lossy()
  output.split_text("\x1b[?1049l").last() else panic("a split has at least one part")
}

test "q quits, and the terminal is put back" {
  // If the q were lost, the program would rightly keep running.
  run_as_written()
  Stdin.after(1s, " n")
  Stdin.after(2s, "q")
  expect main() == 0 and Terminal.mode is :normal
  expect Stdout.out.contains("wants to") and Stdout.out.contains("0 after 0 rounds.")
}

test "Ctrl-C isn't a success" {
  run_as_written()
  Stdin.after(1s, "\x03")
  expect main() == 130
}

test "the terminal is put back after SIGTERM" {
  run_as_written()  // If the signal were lost, the program would rightly keep running.
  Signals.after(1s, :term)
  _ = main()
  expect Terminal.mode is :normal and Signals.exit_signal == :term
}

test "it says so if there's no terminal" {
  Terminal.attached = false
  expect main() == 1 and Log.lines.any(line => line.contains("can't use the terminal"))
}

test "a seed gives the same round each time, and the score is printed at the end" {
  run_as_written()
  Env.arguments = ["--seed", "7"]
  Stdin.after(1s, " ynynnynnyynnynnnynynnnyynnynyn ")
  Stdin.after(10s, "q")
  expect main() == 0
  expect Stdout.out.ends_with("+98 after 1 round. For the same deals: --seed 7\n")
}

test "the score at the end adds up the finished rounds, and leaves out one that was abandoned" {
  run_as_written()
  Env.arguments = ["--seed", "7"]
  Stdin.after(1s, " " + "{"y".repeat(30)}  \r".repeat(2) + "yyyqq")
  expect main() == 0
  bank = [1, 2].sum(number => played(Deal.new(7, number), [true; 30]).profit())
  expect Stdout.out.ends_with("{signed(bank)} after 2 rounds. For the same deals: --seed 7\n")
}

test "a loss still counts if the player sees it coming and quits" {
  run_as_written()
  Env.arguments = ["--seed", "2"]
  Stdin.after(1s, " {"y".repeat(30)} ")
  Stdin.after(3500ms, "qq")  // Five dice have turned.
  expect main() == 0 and not Stdout.out.contains("Your profit")
  expect closing_line() == "-57 after 1 round. For the same deals: --seed 2\n"
}

// Plays one round, accepting everything, and returns the seed that's printed at the end.
fn seed_of_a_sitting() -> Int {
  Stdin.after(1s, " {"y".repeat(30)}  q")
  expect main() == 0
  seed = Stdout.out.words().last()?.to_int() else panic("no seed was printed")
  profit = played(Deal.new(seed, 1), [true; 30]).profit()
  expect Stdout.out.ends_with("{signed(profit)} after 1 round. For the same deals: --seed {seed}\n")
  seed
}

test "without a seed, each sitting gets a new one, and prints the one that it played" {
  run_as_written()
  first = seed_of_a_sitting()
  expect seed_of_a_sitting() != first
}

test "a seed has to be a number" {
  Env.arguments = ["--seed", "lucky"]
  expect main() == 2
}
