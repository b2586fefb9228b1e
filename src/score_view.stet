// The sitting's score so far, in the words of the closing lines.
import extra/term_ui as ui
import ./look { faint, luck_text, mistakes_text, profit_text, strong }
import ./verdict { Score, add_up }

// `is_round_pending` says that one more round counts already, but is still a secret.
pub fn show(scores: [Score], is_round_pending: Bool) {
  if scores.is_empty() {
    ui.text("No rounds yet.")
  } else {
    score = add_up(scores)
    ui.text("{profit_text(score.profit, scores.size)}.", style: strong)
    ui.text("{luck_text(score)}.")
    ui.text("{mistakes_text(score)}.")
  }

  if is_round_pending {
    ui.text("This round is added after the reveal.", style: faint)
  }
}
