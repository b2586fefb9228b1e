// The top row: the position, the round and the Bank.
part of view

fn header(app: App) {
  // Until the last die turns, the Bank is that of the earlier rounds alone.
  claim before money(amount) {
    if not app.phase.has_last_die_turned() {
      amount == app.scores.first_items(app.round_number - 1).sum(score => score.profit)
    }
  }

  claim never uses Hidden.open

  position = app.round.book.position
  holding = if position > 0 {
    "long {position}"
  } else if position < 0 {
    "short {-position}"
  } else {
    "flat"
  }

  ui.row(gap: 3, padding: (1, 0), () => {
    line([bold("WHY ARE THEY SELLING")])
    ui.spacer()
    if not app.phase.has_last_die_turned() { line([dim("You are "), bold(holding)]) }
    line([dim("Round "), plain("{app.round_number}")])
    line([dim("Bank "), money(app.scores.sum(score => score.profit))])
  })
}
