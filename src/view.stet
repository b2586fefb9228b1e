// How each phase's screen is laid out, and what each key does.
import arrays
import extra/term_ui as ui
import ./app { App }
import ./desk_view
import ./dice { Glimpse, dice_count, glimpse_of }
import ./dice_view
import ./look { bold, box, dim, line, money, plain }

const screen_columns = 80
const screen_rows = 24
const time_per_die = 450ms

// This runs again after every key or timer, so the state changes only inside a handler.
pub fn show(edit app: App) {
  centered(() => {
    header(app)
    match app.phase {
      :trading => trading(edit app)
      :revealing(turned) => revealing(edit app, turned)
      :results => results(edit app)
    }

    if ui.is_pressed(:char('q'), help: "quit") { ui.quit() }
    ui.row(padding: (1, 0), () => ui.key_help())
  })
}

fn centered(children: fn()) {
  ui.spacer()
  ui.row(height: :fixed(screen_rows), () => {
    ui.spacer()
    ui.column(width: :fixed(screen_columns), children)
    ui.spacer()
  })

  ui.spacer()
}

fn header(app: App) {
  position = app.round.book.position
  holding = if position > 0 {
    "long {position}"
  } else if position < 0 {
    "short {-position}"
  } else {
    "flat"
  }

  ui.row(gap: 3, padding: (1, 0), () => {
    line([bold("WHY ARE THEY SELLING")])
    ui.spacer()
    line([dim("You are "), bold(holding)])
    line([dim("Round "), plain("{app.round_number}")])
    line([dim("Bank "), money(app.profits.sum())])
  })
}

fn trading_floor(app: App, glimpse: Glimpse) {
  dice_view.show(glimpse)
  desk_view.show(app.round)
}

fn trading(edit app: App) {
  trading_floor(app, [none; dice_count])
  if app.round.visit() is none {
    if ui.is_pressed(:char(' '), help: "reveal the dice") { app.begin_reveal() }
  } else {
    if ui.is_pressed(:char('y'), help: "accept") { app.answer(true) }
    if ui.is_pressed(:char('n'), help: "pass") { app.answer(false) }
  }
}

fn revealing(edit app: App, turned: Size) {
  trading_floor(app, glimpse_of(app.outcome().deal.dice, arrays.filled_by(i => i < turned)))
  if ui.every("turn a die", time_per_die) { app.turn_die() }
  if ui.is_pressed(:char(' '), help: "turn them all") { app.finish_reveal() }
}

fn results(edit app: App) {
  outcome = app.outcome()
  dice_view.show(glimpse_of(outcome.deal.dice, [true; dice_count]))
  box("Results", () => line([bold("Your profit "), money(outcome.profit())]))
  if ui.is_pressed(:enter, help: "next round") { app.next_round() }
}
