// The results: who knew what, and what each kind of customer paid.
import extra/term_ui as ui
import extra/tui { Run }
import ./app { Guesses }
import ./board_view
import ./book { Seat, seat_count }
import ./customer { Kind }
import ./deal { visit_count }
import ./dice { lean_of }
import ./dice_view { die_names }
import ./look {
  bold, box, dim, estimate, guess_label, kind_label, line, money, money_in_tenths, plain,
}
import ./outcome { Outcome }
import ./verdict { Score }
import ./score_text { mistakes_text }

pub fn summary(outcome: Outcome, score: Score) {
  box("Results", () => {
    for kind in Kind.all {
      trades = outcome.book.entries.count(
        entry => entry.is_accepted and outcome.kind_at(entry.seat) == kind
      )
      count = dim(trades.with_noun("trade", "trades").pad_end(23))
      line([kind_label(kind, 11), count, money(outcome.earned_from_kind(kind, visit_count), 7)])
    }

    line([bold("Your profit".pad_end(34)), money(outcome.profit(), 7)])
    ui.separator()
    (expected, luck) = (money_in_tenths(score.expected), money_in_tenths(score.luck()))
    line([plain("Expected "), expected, plain("   Luck "), luck])
    ui.label(mistakes_text(score))
  })
}

pub fn who_knew_what(outcome: Outcome, guesses: Guesses) {
  box("Who knew what", height: :fixed(board_view.height), () => {
    line([
      dim("  Who   Guess       Was       {die_names.join(" ")}   Motive           Trades  Earned"),
    ])
    for seat, person in outcome.deal.customers {
      kind = person.motive.kind()
      seen = outcome.deal.glimpse(seat)
        .map(die => if die is some(face) { bold("{face} ") } else { dim("· ") })
      trades = outcome.book.entries.count(entry => entry.is_accepted and entry.seat == seat)

      var runs: List<Run> = [plain("{seat + 1} {person.name}".pad_end(8))]
      runs.extend([
        guess_label(guesses[seat]),
        guess_mark(guesses[seat], kind),
        kind_label(kind, 10),
      ])
      runs.extend(seen)
      runs.push(plain("  {motive_text(outcome, seat).pad_end(17)}{"{trades}".pad_start(6)}"))
      runs.push(money(outcome.earned_from_seat(seat, visit_count), 8))
      line(runs)
    }
  })

  right = List.filled_by(seat_count, seat => guesses[seat] == outcome.kind_at(seat)).count(it => it)
  ui.row(padding: (2, 0), () => {
    line([dim("You read {right} of {seat_count} customers right.")])
    ui.spacer()
    line([dim("Accepting everything "), money(outcome.profit_from_accepting_all())])
  })
}

fn guess_mark(guess: Kind?, kind: Kind) -> Run {
  plain(if guess is none { "    " } else if guess == kind { " ✓  " } else { " ✗  " })
}

fn motive_text(outcome: Outcome, seat: Seat) -> Text {
  match outcome.deal.customers[seat].motive {
    :insider(_) => "expected {estimate(lean_of(outcome.deal.glimpse(seat)))}"
    :forced(need) => "had to {need.side.name}"
    :follower => "copied the crowd"
  }
}
