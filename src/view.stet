// The whole screen, and the rules that every screen has to keep.
part view/dialogs, view/header, view/keys, view/layout

import extra/term_ui as ui
import extra/tui
import ./app { App }
import ./board_view
import ./book
import ./deal { Step, visit_count }
import ./desk_view
import ./dice { Glimpse, dice_count, glimpse_of }
import ./dice_view
import ./help_view
import ./hidden { Hidden }
import ./look { bold, dim, line, money, plain }
import ./odds
import ./replay_view
import ./results_view
import ./round { Round }
import ./score_view
import ./tape_view
import ./verdict { mistake_after, worst_mistake }

// This runs again after every key or timer, so the state changes only inside a handler.
//
// Its claims are here because they have to cover every screen, including any that's added later.
// Each group starts with the rule that it serves, under the name that NOTES.md gives it.
pub fn show(edit app: App) {
  // ANSWERS. Only y accepts and only n passes, and only at the desk. Each y or n is answered.
  claim before App.answer(_, is_accepted) {
    last ui.is_pressed(key) returned true
      and if is_accepted { key is :char('y' | 'Y') } else { key is :char('n' | 'N') }
  }

  claim never uses App.answer except [trading_keys]
  claim after is_pressed(key, _) returned true {
    if key is :char('y' | 'n') { App.answer(_, key == :char('y')) called }
  }

  // No screen puts back an earlier copy of the game, so the board keeps the new answer and the old.
  claim every App.answer(answered, _) returned _ { app.continues(answered) }
  claim app.continues(old app)

  // SECRETS. No screen reaches the seed or the deal, however indirectly, except by these. The
  // claims of each say exactly what it lets out.
  claim never uses Hidden.open except [Round.name, Round.visit, App.outcome, App.next_round]

  // Only Space reveals. Like the claims on answers, this covers a copy of the game too, so no
  // screen can play ahead by itself to see what's coming.
  claim before App.begin_reveal(_) { last ui.is_pressed(key) returned true and key == :char(' ') }

  // THE LAST DIE. No screen works out the odds for itself. It gets them only by turning that die.
  claim never uses odds.odds_at except [App.finish_reveal]

  // That has to be this game's last die, and not a copy's, and only a key or the clock turns it.
  claim odds.odds_at never called or (old app.phase is :revealing(_) and app.phase is :results)
  claim before App.finish_reveal(_) { ui.is_pressed returned true or ui.every returned true }

  // CAPS LOCK. No screen has a key that ignores its capital. A dialog's own keys just scroll it.
  claim never uses ui.is_pressed except [is_pressed, ui.dialog]

  // QUITTING. No screen drops unsettled trades without having asked.
  claim before ui.quit() {
    old app.overlay == :quit_question or last App.has_open_trades returned false
  }

  // The keys below can change the overlay, so this keeps the one that the player was looking at. A
  // dialog then takes keys only if it was open before this run. The claim on quitting needs that,
  // to know that the q which answers the question isn't the one that raised it.
  overlay = app.overlay
  ui.with_size((columns, rows) => {
    if columns < screen_columns or rows < screen_rows {
      // The game's keys are off, so that nobody accepts an offer that they can't see.
      too_small_notice()
      return quit_key(edit app)
    }

    centered(() => {
      header(app)
      if overlay == :help {
        help_view.show()
        help_keys(edit app)
      } else {
        game_panels(app)
        game_keys(edit app)
      }

      quit_key(edit app)
      key_help(app)
    })

    if overlay == :score { score_box(edit app) }
  })

  if overlay == :quit_question { quit_question(edit app) }
}
