// The whole screen, and the rules that every screen has to keep.
part view/dialogs, view/header, view/keys, view/layout

import extra/term_ui as ui
import extra/tui
import ./app { App }
import ./board_view
import ./book { Entry }
import ./deal { Step, visit_count }
import ./desk_view
import ./dice { Glimpse, dice_count, glimpse_of }
import ./dice_view
import ./help_view
import ./hidden { Hidden }
import ./look { bold, dim, line, money, plain }
import ./odds
import ./replay_view
import ./results_view
import ./round { Round }
import ./score_view
import ./tape_view
import ./verdict { mistake_after, worst_mistake }

// This runs again after every key or timer, so the state changes only inside a handler.
pub fn show(edit app: App) {
  // No screen drops unsettled trades without having asked.
  claim before ui.quit() {
    old app.overlay == :quit_question or last App.has_open_trades returned false
  }

  // Only y accepts, only n passes and only Space reveals, even in a copy of the game. So no screen
  // can play ahead by itself to see what's coming.
  claim before App.answer(_, is_accepted) {
    last ui.is_pressed(key) returned true
      and if is_accepted { key is :char('y' | 'Y') } else { key is :char('n' | 'N') }
  }

  claim never uses App.answer except [trading_keys]
  claim before App.begin_reveal(_) { last ui.is_pressed(key) returned true and key == :char(' ') }

  // Each y or n that a screen takes is answered, and no screen puts back an earlier copy of the
  // game. So the board keeps the new answer as well as the old ones.
  claim after is_pressed(key, _) returned true {
    if key is :char('y' | 'n') { App.answer(_, key == :char('y')) called }
  }

  claim every App.answer(answered, _) returned _ { app.continues(answered) }
  claim app.continues(old app)

  // No screen reaches the seed or the deal, however indirectly, except by these. The claims of each
  // say exactly what it lets out.
  claim never uses Hidden.open except [Round.name, Round.visit, App.outcome, App.next_round]

  // No screen works out the odds for itself. It gets them only by turning the last die.
  claim never uses odds.odds_at except [App.finish_reveal]

  // That has to be this game's last die, and not a copy's, and only a key or the clock turns it.
  claim odds.odds_at never called or (old app.phase is :revealing(_) and app.phase is :results)
  claim before App.finish_reveal(_) { ui.is_pressed returned true or ui.every returned true }

  // No screen has a key that stops working with Caps Lock on. A dialog's own keys just scroll it.
  claim never uses ui.is_pressed except [is_pressed, ui.dialog]

  is_asking = app.overlay == :quit_question
  is_showing_score = app.overlay == :score
  ui.with_size((columns, rows) => {
    if columns < screen_columns or rows < screen_rows {
      // The game's keys are off, so that nobody accepts an offer that they can't see.
      too_small_notice()
      return quit_key(edit app)
    }

    centered(() => {
      header(app)
      if app.overlay == :help {
        help_view.show()
        help_keys(edit app)
      } else {
        game_panels(app)
        game_keys(edit app)
      }

      quit_key(edit app)
      key_help(app)
    })

    if is_showing_score { score_box(edit app) }
  })

  if is_asking { quit_question(edit app) }
}
