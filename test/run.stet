// Types into the built program, PROGRAM, on a terminal of its own, and checks what it draws.
import exec
import net
import settings
import tasks
import extra/tui

// A script can't import the tests' names for these.
const space: Text = " "
const enter: Text = "\r"
const right_arrow: Text = "\x1b[C"
const accept_every_other = "yn".repeat(15)
const to_next_round = accept_every_other + space + space + enter

// Plays the program's output on `screen`, which is a terminal emulator, until that shows `text`.
fn wait_for(terminal: net.Conn, edit screen: tui.Pane, text: Str) {
  while not screen.frame(0).text().contains(text) {
    output = tasks.limit_waits(10s, () => terminal.next()) catch _ { none }
    _ = screen.push(output else panic("it didn't show {text}, but {screen.frame(0).text()}"))
  }
}

fn main() {
  program = settings.program("PROGRAM") else panic("PROGRAM isn't set")
  options = exec.Start {
    input: :terminal,
    output: :terminal,
    rows: 24,
    columns: 80,
    input_permit: exec.any_input(),
  }

  :started(child) = exec.start(program, options) else panic("it didn't start")
  terminal = Exec.stream(child, :input) else panic("it has no terminal")
  var screen = tui.Pane.new(80, 24, 0)
  wait_for(terminal, edit screen, "How to play")
  terminal.add(space.bytes)
  wait_for(terminal, edit screen, "Offer 1 of 30")
  terminal.add(accept_every_other.bytes)
  wait_for(terminal, edit screen, "The closing bell")
  terminal.add(space.bytes)
  wait_for(terminal, edit screen, "Your profit")
  terminal.add("r{right_arrow}".bytes)
  wait_for(terminal, edit screen, "Replay 2 of 30")
  terminal.add("r{enter}".bytes)
  wait_for(terminal, edit screen, "Round 2")
  for round_number in 3..=101 {
    terminal.add(to_next_round.bytes)
    wait_for(terminal, edit screen, "Round {round_number}")
  }

  terminal.add("s".bytes)
  wait_for(terminal, edit screen, "Score so far")
  wait_for(terminal, edit screen, "after 100 rounds")

  terminal.add("q".bytes)
  wait_for(terminal, edit screen, "after 100 rounds. For the same deals")
  wait_for(terminal, edit screen, "mistakes cost")

  // Read to the end, since it can't end while the terminal's buffer is full.
  while tasks.limit_waits(10s, () => terminal.next()) is not none {}
  if not exec.wait_for_end(child) is :exited(0) { panic("it didn't end cleanly") }
}
