// why-selling [--seed N]
//
// Plays Why Are They Selling on the terminal until the player quits.
import cli
import io
import screen_io { ScreenIo }
import terminal
import extra/term_ui as ui
import ./app { App }
import ./odds
import ./verdict { Score, add_up }
import ./view
import ./score_text { luck_text, mistakes_text, profit_text }

// Why Are They Selling: accept or pass on offers to trade the total of six hidden dice.
data Options {
  seed: Int?,  // deal the same rounds as any other game with this seed
}

Options is cli.Cli { seed as "--seed N" }

// A fresh seed is short enough to pass on to a friend.
const fresh_seeds = 1_000_000_000

// How long the program has to finish after a signal such as SIGTERM.
const time_to_stop = 5s

// The game reads single keys, so Esc and a quick second key mustn't be taken for Alt.
const ui_options = ui.Options { uses_mouse: false, uses_alt: false }

// Takes over the terminal, runs the view until it ends, and then puts the terminal back.
fn run_on_screen(edit app: App) -> ui.Ending {
  // While the game is on the screen, only the view gets the odds, so the closing score has to wait.
  claim never uses odds.odds_at except [view.show]

  (ending, received) = terminal.full_screen(time_to_stop, screen => with ScreenIo = screen.io() {
    ui.run(edit app, ui_options, (edit draft, edit provider) => {
      // The game goes on from just where the screen left it.
      claim every view.show(shown) returned _ { identical(draft, shown) }
      claim draft.continues(old draft)

      with ui.View = edit provider { view.show(edit draft) }
    })
  })

  // If a signal stopped the program, it exits by that signal once main has returned.
  if received is some(signal) { Signals.exit_with_signal(signal) }
  ending
}

fn print_closing_lines(scores: [Score], seed: Int) {
  score = add_up(scores)
  Console.print("{profit_text(score.profit, scores.size)}. For the same deals: --seed {seed}")
  if not scores.is_empty() { Console.print("{luck_text(score)}. {mistakes_text(score)}.") }
}

fn main() -> u8 {
  options = cli.read<Options>("why-selling") catch e { return cli.report(e) }
  seed = options.seed else Random.below(fresh_seeds)
  var app = App.new(seed)
  ending = run_on_screen(edit app) catch e {
    return io.report(1, "why-selling: can't use the terminal: {e}")
  }

  print_closing_lines(app.closing_scores(), seed)

  match ending {
    :quit => 0
    :interrupted => 130  // as a shell reports Ctrl-C
  }
}
