// How each phase's screen is laid out, and what each key does.
part view/dialogs, view/header

import extra/term_ui as ui
import extra/tui
import ./app { App }
import ./board_view
import ./book { Entry }
import ./deal { Step, visit_count }
import ./desk_view
import ./dice { Glimpse, dice_count, glimpse_of }
import ./dice_view
import ./help_view
import ./hidden { Hidden }
import ./look { bold, dim, line, money, plain }
import ./odds
import ./replay_view
import ./results_view
import ./round { Round }
import ./score_view
import ./tape_view
import ./verdict { mistake_after, worst_mistake }

const screen_columns = 80
const screen_rows = 24
const seat_keys: [Char; book.seat_count] = ['1', '2', '3', '4', '5', '6']
const time_per_die = 450ms

// This runs again after every key or timer, so the state changes only inside a handler.
pub fn show(edit app: App) {
  // No screen drops unsettled trades without having asked.
  claim before ui.quit() {
    old app.overlay == :quit_question or last App.has_open_trades returned false
  }

  // Only y accepts, only n passes and only Space reveals, even in a copy of the game. So no screen
  // can play ahead by itself to see what's coming.
  claim before App.answer(_, is_accepted) {
    last ui.is_pressed(key) returned true
      and if is_accepted { key is :char('y' | 'Y') } else { key is :char('n' | 'N') }
  }

  claim never uses App.answer except [trading]
  claim before App.begin_reveal(_) { last ui.is_pressed(key) returned true and key == :char(' ') }

  // Each y or n that a screen takes is answered, and no screen puts back an earlier copy of the
  // game. So the board keeps the new answer as well as the old ones.
  claim after is_pressed(key, _) returned true {
    if key is :char('y' | 'n') { App.answer(_, key == :char('y')) called }
  }

  claim every App.answer(answered, _) returned _ { app.continues(answered) }
  claim app.continues(old app)

  // No screen reaches the seed or the deal, however indirectly, except by these. The claims of each
  // say exactly what it lets out.
  claim never uses Hidden.open except [Round.name, Round.visit, App.outcome, App.next_round]

  // No screen works out the odds for itself. It gets them only by turning the last die.
  claim never uses odds.odds_at except [App.finish_reveal]

  // That has to be this game's last die, and not a copy's, and only a key or the clock turns it.
  claim odds.odds_at never called or (old app.phase is :revealing(_) and app.phase is :results)
  claim before App.finish_reveal(_) { ui.is_pressed returned true or ui.every returned true }

  // No screen has a key that stops working with Caps Lock on. A dialog's own keys just scroll it.
  claim never uses ui.is_pressed except [is_pressed, ui.dialog]

  is_asking = app.overlay == :quit_question
  is_showing_score = app.overlay == :score
  ui.with_size((columns, rows) => {
    if columns < screen_columns or rows < screen_rows { return too_small(edit app) }

    centered(() => {
      header(app)
      if app.overlay == :help { help(edit app) } else { game(edit app) }
      quit_key(edit app)
      key_help(app)
    })

    if is_showing_score { score_box(edit app) }
  })

  if is_asking { quit_question(edit app) }
}

// A small letter stands for its capital too, which isn't listed among the keys.
fn is_pressed(key: tui.Key, help: Str = "") -> Bool {
  if ui.is_pressed(key, help: help) { return true }
  key is :char(letter) and letter is 'a'..='z' and ui.is_pressed(:char(letter.upper_ascii()))
}

// The game's keys are off, so that nobody accepts an offer that they can't see.
fn too_small(edit app: App) {
  ui.text(
    "Make the terminal at least {screen_columns} by {screen_rows} to play, or press q to quit."
  )
  quit_key(edit app)
}

fn quit_key(edit app: App) {
  if is_pressed(:char('q'), help: "quit") {
    if app.has_open_trades() { app.overlay = :quit_question } else { ui.quit() }
  }
}

fn help(edit app: App) {
  help_view.show()
  if is_pressed(:char(' '), help: "play") { app.overlay = none }
  if is_pressed(:enter) or is_pressed(:escape) or is_pressed(:char('?')) { app.overlay = none }
}

fn score_key(edit app: App) {
  claim app.is_same_game(old app)

  if is_pressed(:char('s'), help: "score") { app.overlay = :score }
}

fn game(edit app: App) {
  match app.phase {
    :trading => trading(edit app)
    :revealing(turned) => revealing(edit app, turned)
    :results => results(edit app)
    :replay(step) => replay(edit app, step)
  }

  score_key(edit app)
  if is_pressed(:char('?'), help: "help") { app.overlay = :help }
}

fn centered(children: fn()) {
  ui.spacer()
  ui.row(height: :fixed(screen_rows), () => {
    ui.spacer()
    ui.column(width: :fixed(screen_columns), children)
    ui.spacer()
  })

  ui.spacer()
}

fn key_help(app: App) {
  ui.row(gap: 2, padding: (2, 0), () => {
    // The library's list would give each arrow a label of its own, and the row wouldn't fit.
    if app.phase is :replay(_) and app.overlay is none {
      line([plain("←/→"), dim(" step  "), plain("home/end"), dim(" jump")])
    }

    ui.key_help()
    ui.spacer()
    if app.phase is :trading and app.overlay is none {
      line([bold("1-6"), dim(" guess who is who")])
    }
  })
}

// The top half of each screen: the dice over a panel, with the tape beside them.
fn side_by_side(glimpse: Glimpse, panel: fn(), tape: fn()) {
  ui.row(height: :fill, () => {
    ui.column(width: :fill, () => {
      dice_view.show(glimpse)
      panel()
    })

    tape()
  })
}

fn trading_floor(app: App, glimpse: Glimpse) {
  waiting =
    app.round.visit().map(it => Entry { seat: it.seat, offer: it.offer, is_accepted: false })
  side_by_side(
    glimpse,
    () => desk_view.show(app.round),
    () => tape_view.show(app.round, app.round.book.entries, waiting, none),
  )
  board_view.show(app.round, app.guesses)
  board_view.legend()
}

fn trading(edit app: App) {
  // A key answers one offer.
  claim App.answer(_, true).calls.size <= 1 and App.answer(_, false).calls.size <= 1

  trading_floor(app, [none; dice_count])
  if app.round.visit() is none {
    if is_pressed(:char(' '), help: "reveal the dice") { app.begin_reveal() }
  } else {
    if is_pressed(:char('y'), help: "accept") { app.answer(true) }
    if is_pressed(:char('n'), help: "pass") { app.answer(false) }
  }

  for seat, key in seat_keys {
    if is_pressed(:char(key)) { app.change_guess(seat) }
  }
}

fn revealing(edit app: App, turned: Size) {
  var is_turned = [false; dice_count]
  for i in 0..turned { is_turned[i] = true }
  trading_floor(app, glimpse_of(app.outcome().deal.dice, is_turned))

  // A dialog takes the keys, but it doesn't stop timers.
  if app.overlay is none and ui.every("turn a die", time_per_die) { app.turn_die() }
  if is_pressed(:char(' '), help: "turn them all") { app.finish_reveal() }
}

fn results(edit app: App) {
  outcome = app.outcome()
  every_die = glimpse_of(outcome.deal.dice, [true; dice_count])
  side_by_side(
    every_die,
    () => results_view.summary(outcome, app.scores[app.round_number - 1]),
    () => tape_view.show(app.round, outcome.book.entries, none, outcome.total()),
  )
  results_view.who_knew_what(outcome, app.guesses)

  if is_pressed(:char('r'), help: "replay") { app.replay(0) }
  mistake_key(edit app)
  if is_pressed(:enter, help: "next round") { app.next_round() }
}

fn replay(edit app: App, step: Step) {
  outcome = app.outcome()
  entry = outcome.book.entries[step]
  side_by_side(
    outcome.deal.glimpse(entry.seat),
    () => replay_view.show(outcome, step, app.verdicts[step]),
    () => tape_view.show(app.round, outcome.book.entries[..step], entry, outcome.total()),
  )
  board_view.show_replay(outcome, step, app.verdicts)
  replay_view.running_totals(outcome, step)

  if is_pressed(:right) and Step.of(step + 1) is some(next) { app.replay(next) }
  if is_pressed(:left) and Step.of(step - 1) is some(back) { app.replay(back) }
  if is_pressed(:home) { app.replay(0) }
  if is_pressed(:end) { app.replay(visit_count - 1) }
  mistake_key(edit app)
  if is_pressed(:char('r'), help: "back") or is_pressed(:escape) { app.leave_replay() }
}

fn mistake_key(edit app: App) {
  worst = worst_mistake(app.verdicts) else return
  next = if app.phase is :replay(step) { mistake_after(app.verdicts, step) } else { none }
  if is_pressed(:char('m'), help: if next is none { "worst mistake" } else { "next mistake" }) {
    app.replay(next else worst)
  }
}
