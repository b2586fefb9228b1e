// What each key does, and the row that lists them. Keys are listed in the order they're asked for.
part of view

const seat_keys: [Char; book.seat_count] = ['1', '2', '3', '4', '5', '6']
const time_per_die = 450ms

// A small letter stands for its capital too, which isn't listed among the keys.
fn is_pressed(key: tui.Key, help: Str = "") -> Bool {
  if ui.is_pressed(key, help: help) { return true }
  key is :char(letter) and letter is 'a'..='z' and ui.is_pressed(:char(letter.upper_ascii()))
}

fn quit_key(edit app: App) {
  if is_pressed(:char('q'), help: "quit") {
    if app.has_open_trades() { app.overlay = :quit_question } else { ui.quit() }
  }
}

fn help_keys(edit app: App) {
  if is_pressed(:char(' '), help: "play") { app.overlay = none }
  if is_pressed(:enter) or is_pressed(:escape) or is_pressed(:char('?')) { app.overlay = none }
}

fn game_keys(edit app: App) {
  match app.phase {
    :trading => trading_keys(edit app)
    :revealing(_) => revealing_keys(edit app)
    :results => results_keys(edit app)
    :replay(step) => replay_keys(edit app, step)
  }

  score_key(edit app)
  if is_pressed(:char('?'), help: "help") { app.overlay = :help }
}

fn trading_keys(edit app: App) {
  // A key answers one offer.
  claim App.answer(_, true).calls.size <= 1 and App.answer(_, false).calls.size <= 1

  if app.round.visit() is none {
    if is_pressed(:char(' '), help: "reveal the dice") { app.begin_reveal() }
  } else {
    if is_pressed(:char('y'), help: "accept") { app.answer(true) }
    if is_pressed(:char('n'), help: "pass") { app.answer(false) }
  }

  for seat, key in seat_keys {
    if is_pressed(:char(key)) { app.change_guess(seat) }
  }
}

fn revealing_keys(edit app: App) {
  // A dialog takes the keys, but it doesn't stop timers.
  if app.overlay is none and ui.every("turn a die", time_per_die) { app.turn_die() }
  if is_pressed(:char(' '), help: "turn them all") { app.finish_reveal() }
}

fn results_keys(edit app: App) {
  if is_pressed(:char('r'), help: "replay") { app.replay(0) }
  mistake_key(edit app)
  if is_pressed(:enter, help: "next round") { app.next_round() }
}

fn replay_keys(edit app: App, step: Step) {
  if is_pressed(:right) and Step.of(step + 1) is some(next) { app.replay(next) }
  if is_pressed(:left) and Step.of(step - 1) is some(back) { app.replay(back) }
  if is_pressed(:home) { app.replay(0) }
  if is_pressed(:end) { app.replay(visit_count - 1) }
  mistake_key(edit app)
  if is_pressed(:char('r'), help: "back") or is_pressed(:escape) { app.leave_replay() }
}

fn mistake_key(edit app: App) {
  worst = worst_mistake(app.verdicts) else return
  next = if app.phase is :replay(step) { mistake_after(app.verdicts, step) } else { none }
  if is_pressed(:char('m'), help: if next is none { "worst mistake" } else { "next mistake" }) {
    app.replay(next else worst)
  }
}

fn score_key(edit app: App) {
  claim app.is_same_game(old app)

  if is_pressed(:char('s'), help: "score") { app.overlay = :score }
}

fn key_help(app: App) {
  ui.row(gap: 2, padding: (2, 0), () => {
    // The library's list would give each arrow a label of its own, and the row wouldn't fit.
    if app.phase is :replay(_) and app.overlay is none {
      line([plain("←/→"), dim(" step  "), plain("home/end"), dim(" jump")])
    }

    ui.key_help()
    ui.spacer()
    if app.phase is :trading and app.overlay is none {
      line([bold("1-6"), dim(" guess who is who")])
    }
  })
}
