// The two boxes that open over the game. Each takes every key while it's open.
part of view

// It isn't answered by y or n, which the player may be pressing quickly.
fn quit_question(edit app: App) {
  ui.dialog("quit", "Leave your trades unsettled?", () => {
    if is_pressed(:char('q'), help: "quit") { ui.quit() }
    if is_pressed(:char(' '), help: "keep playing") or is_pressed(:escape) { app.overlay = none }

    ui.key_help()
  })
}

// It shows the bank, since the closing score would give this round away before its dice turn.
fn score_box(edit app: App) {
  // None of its keys changes anything but what covers the game.
  claim app.is_same_game(old app)

  // It has every round in the bank. Until the last die turns, those are the earlier rounds alone.
  claim before score_view.show(scores, is_round_pending) {
    scores == old app.scores
      and is_round_pending == (old app).is_round_pending()
      and if not (old app).phase.has_last_die_turned() { scores.size == old app.round_number - 1 }
  }

  ui.dialog("score", "Score so far", gap: 1, () => {
    ui.column(() => score_view.show(app.scores, app.is_round_pending()))
    if is_pressed(:char(' '), help: "close") or is_pressed(:char('s')) or is_pressed(:escape) {
      app.overlay = none
    }

    quit_key(edit app)
    ui.key_help()
  })
}
