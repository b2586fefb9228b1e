// The sitting's score so far, in the words of the closing lines.
import extra/term_ui as ui
import ./look { faint, strong }
import ./verdict { Score, add_up }
import ./score_text { luck_text, mistakes_text, profit_text }

// `is_round_pending` says that one more round counts already, but is still a secret.
pub fn show(scores: [Score], is_round_pending: Bool) {
  // Every line is about the same rounds, so Expected and luck add up to the profit above them.
  claim before profit_text(profit, rounds) {
    profit == scores.sum(it => it.profit) and rounds == scores.size
  }

  claim before luck_text(total) {
    total.expected == scores.sum(it => it.expected)
      and if total.luck() returns luck {
        total.expected.units + luck.units == 10 * scores.sum(it => it.profit)
      }
  }

  claim before mistakes_text(total) {
    total.mistakes == scores.sum(it => it.mistakes) and total.cost == scores.sum(it => it.cost)
  }

  if scores.is_empty() {
    ui.text("No rounds yet.")
  } else {
    score = add_up(scores)
    ui.text("{profit_text(score.profit, scores.size)}.", style: strong)
    ui.text("{luck_text(score)}.")
    ui.text("{mistakes_text(score)}.")
  }

  if is_round_pending {
    ui.text("This round is added after the reveal.", style: faint)
  }
}
