import ./helpers { Answers, Player, drawn, low_round, played }
import ./keystrokes { pass_all, to_replay }

fn tape(current: Round, total: Total?) -> Text {
  waiting = current.visit().map(visit => Latest.waiting(visit))
  drawn((edit provider) => with ui.View = edit provider {
    show(current, current.book.entries, waiting, total)
  })
}

test "each offer is at its price, with a capital only if it was traded" {
  shown = tape(low_round("ynny"), none)
  expect shown.contains("│19 A │") and shown.contains("│22 b │") and shown.contains("│21 ··cD·")
  expect shown.contains("│20 e │")
}

test "the total is a line, or an arrow if it's off the tape" {
  expect tape(low_round(""), 24).contains("│24 ───")
  expect tape(low_round(""), 16).contains("true total 16 ↓")
  expect tape(low_round(""), 16).contains("11:00 12:00")
  expect tape(low_round(""), 26).contains("true total 26 ↑")
}

test "every offer that's dealt is on the tape" (seed: Int, answers: Answers) {
  outcome = played(deal.Deal.new(seed, 1), answers)
  expect outcome.book.entries.all(entry => bottom_price <= entry.offer.price <= top_price)
  expect Set.of(outcome.deal.customers.map(person => person.name[0])).size == 6
}

test "the replay's tape doesn't show a pass as a trade" {
  var player = Player.new()  // Ada comes first, and bids 21.
  expect player.press(to_replay(pass_all)).contains("│21 a·")
}
