// The board: a row for each customer, with every offer that they've made.
import extra/term_ui as ui
import extra/tui { Run, Style }
import ./app { Guesses }
import ./book { Entry, Seat, seat_count }
import ./deal { Step, hour_count }
import ./look {
  box, dim, eagerness_marks, guess_label, kind_label, line, mistake_mark, money, plain, side_style,
  signed, time_of_visit,
}
import ./outcome { Outcome }
import ./round { Round }
import ./verdict { Verdict }

// A heading, the customers and the border.
pub const height = seat_count + 3

// A cell has room for the longest offer and a space. In the replay, it has a mistake's mark too.
const cell_width = 11
const replay_cell_width = cell_width + 1

data Cell { offer: Run, is_mistake: Bool = false }

pub fn show(current: Round, guesses: Guesses) {
  record = current.book.entries
  waiting = current.visit()
  box("Board", height: :fixed(height), () => {
    heading("  Who", "Guess", "Net", cell_width)
    for seat in 0..seat_count {
      own = record.filter(entry => entry.seat == seat)
      var cells = own.map(entry => Cell { offer: answered_offer(entry) })
      if waiting is some(visit) and visit.seat == seat {
        cells.push(Cell { offer: marked_offer("?", visit.offer, Style { reverse: true }) })
      }

      net = own
        .filter(entry => entry.is_accepted)
        .sum(entry => entry.offer.side.sign * entry.offer.lots)
      who = name_label("{seat + 1} {current.name(seat)}".pad_end(8), waiting?.seat == seat)
      row(who, guess_label(guesses[seat]), cells, plain(signed(net).pad_start(4)), cell_width)
    }
  })
}

// The board as it stood just after this step, with what the player couldn't see then. Its wider
// cells take the room of the box's sides and the seats' numbers.
pub fn show_replay(outcome: Outcome, step: Step, verdicts: [Verdict]) {
  latest = outcome.book.entries[step]
  between_rules("Board · {mistake_mark.text} marks a mistake", () => {
    heading(" Who", "Was", "Made", replay_cell_width)
    for seat, person in outcome.deal.customers {
      earlier = verdicts[..step].filter(verdict => verdict.entry.seat == seat)
      var cells = earlier.map(verdict => judged_cell(verdict))
      if latest.seat == seat {
        cells.push(judged_cell(verdicts[step], is_highlighted: true))
      }

      who = name_label(" {person.name}".pad_end(7), latest.seat == seat)
      earned = money(outcome.earned_from_seat(seat, step + 1), 4)
      row(who, kind_label(person.motive.kind()), cells, earned, replay_cell_width)
    }
  })
}

pub fn legend() {
  line([dim("  S3@19 sell 3 at 19  B buy  ! eagerness  ✓ traded  · passed  Net their lots")])
}

fn between_rules(title: Str, children: fn()) {
  ui.column(height: :fixed(height), () => {
    ui.row(() => {
      line([dim("─"), plain(" {title} ")])
      ui.column(width: :fill, () => ui.separator())
    })

    children()
    ui.separator()
  })
}

fn heading(who: Str, kind: Str, last: Str, width: Size) {
  hours = List.filled_by(hour_count, hour => " {time_of_visit(hour * seat_count)}".pad_end(width))
  line([dim("{who}   {kind.pad_end(8)} {hours.join("")}{last.pad_start(4)}")])
}

fn name_label(text: Str, is_at_desk: Bool) -> Run {
  Run { text, style: Style { bold: is_at_desk } }
}

fn row(who: Run, kind: Run, cells: [Cell], last: Run, width: Size) {
  var runs: List<Run> = [who, kind, plain(" ")]
  for cell in cells {
    mark = if cell.is_mistake { mistake_mark } else { plain("") }
    padding = " ".repeat(width - 1 - cell.offer.text.char_count() - mark.text.char_count())
    runs.extend([cell.offer, mark, plain(" {padding}")])
  }

  line(runs + [plain(" ".repeat((hour_count - cells.size) * width)), last])
}

fn judged_cell(verdict: Verdict, is_highlighted: Bool = false) -> Cell {
  Cell { offer: answered_offer(verdict.entry, is_highlighted), is_mistake: verdict.is_mistake() }
}

fn answered_offer(entry: Entry, is_highlighted: Bool = false) -> Run {
  mark = if entry.is_accepted { "✓" } else { "·" }
  marked_offer(mark, entry.offer, Style { bold: entry.is_accepted, reverse: is_highlighted })
}

fn marked_offer(mark: Str, offer: book.Offer, style: Style) -> Run {
  side = if offer.side is :buy { "B" } else { "S" }
  text = "{mark}{side}{offer.lots}@{offer.price}{eagerness_marks(offer)}"
  Run { text, style: Style { ..style, color: side_style(offer.side).color } }
}
