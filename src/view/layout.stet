// Which panels each phase has, and where they go. Nothing here can change the game.
part of view

const screen_columns = 80
const screen_rows = 24

fn too_small_notice() {
  ui.text(
    "Make the terminal at least {screen_columns} by {screen_rows} to play, or press q to quit."
  )
}

fn centered(children: fn()) {
  ui.spacer()
  ui.row(height: :fixed(screen_rows), () => {
    ui.spacer()
    ui.column(width: :fixed(screen_columns), children)
    ui.spacer()
  })

  ui.spacer()
}

fn game_panels(app: App) {
  match app.phase {
    :trading => trading_floor(app, [none; dice_count])
    :revealing(turned) => revealing_panels(app, turned)
    :results => results_panels(app)
    :replay(step) => replay_panels(app, step)
  }
}

// The top half of each screen: the dice over a panel, with the tape beside them.
fn side_by_side(glimpse: Glimpse, panel: fn(), tape: fn()) {
  ui.row(height: :fill, () => {
    ui.column(width: :fill, () => {
      dice_view.show(glimpse)
      panel()
    })

    tape()
  })
}

fn trading_floor(app: App, glimpse: Glimpse) {
  waiting = app.round.visit().map(visit => tape_view.Latest.waiting(visit))
  side_by_side(
    glimpse,
    () => desk_view.show(app.round),
    () => tape_view.show(app.round, app.round.book.entries, waiting, none),
  )
  board_view.show(app.round, app.guesses)
  board_view.legend()
}

fn revealing_panels(app: App, turned: Size) {
  var is_turned = [false; dice_count]
  for i in 0..turned { is_turned[i] = true }
  trading_floor(app, glimpse_of(app.outcome().deal.dice, is_turned))
}

fn results_panels(app: App) {
  outcome = app.outcome()
  every_die = glimpse_of(outcome.deal.dice, [true; dice_count])
  side_by_side(
    every_die,
    () => results_view.summary(outcome, app.scores[app.round_number - 1]),
    () => tape_view.show(app.round, outcome.book.entries, none, outcome.total()),
  )
  results_view.who_knew_what(outcome, app.guesses)
}

fn replay_panels(app: App, step: Step) {
  outcome = app.outcome()
  entry = outcome.book.entries[step]
  side_by_side(
    outcome.deal.glimpse(entry.seat),
    () => replay_view.show(outcome, step, app.verdicts[step]),
    () => tape_view.show(
      app.round,
      outcome.book.entries[..step],
      :answered(entry),
      outcome.total(),
    ),
  )
  board_view.show_replay(outcome, step, app.verdicts)
  replay_view.running_totals(outcome, step)
}
