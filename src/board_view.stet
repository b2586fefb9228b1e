// The board: a row for each customer, with every offer that they've made.
import extra/term_ui as ui
import extra/tui { Run, Style }
import ./app { Guesses }
import ./book { Entry, Seat, seat_count }
import ./deal { Step, hour_count }
import ./look {
  box, dim, eagerness_marks, guess_label, kind_label, kind_width, line, mistake_mark, money, plain,
  side_style, signed, time_of_visit,
}
import ./outcome { Outcome }
import ./round { Round }
import ./verdict { Verdict }

// A heading, the customers and the border.
pub const height = seat_count + 3

// A cell has room for the longest offer and a space. In the replay, it has a mistake's mark too.
table Board | has_seat_numbers: Bool | kind_title: Str | cell_width: Size | sum_title: Str {
  trading   | true                   | "Guess"         | 11               | "Net"
  replay    | false                  | "Was"           | 12               | "Made"
}

const name_width = 6
const sum_width = 4

data Cell { offer: Run, is_mistake: Bool = false }

// What a board says of one customer. The board puts each part in its column.
data Row { seat: Seat, name: Str, is_at_desk: Bool, kind: Run, cells: List<Cell>, sum: Int }

pub fn show(current: Round, guesses: Guesses) {
  record = current.book.entries
  waiting = current.visit()
  box("Board", height: :fixed(height), () => {
    Board.trading.heading()
    for seat in 0..seat_count {
      own = record.filter(entry => entry.seat == seat)
      var cells = own.map(entry => Cell { offer: answered_offer(entry) })
      if waiting is some(visit) and visit.seat == seat {
        cells.push(Cell { offer: marked_offer("?", visit.offer, Style { reverse: true }) })
      }

      net = own
        .filter(entry => entry.is_accepted)
        .sum(entry => entry.offer.side.sign * entry.offer.lots)
      Board.trading.row(Row {
        seat,
        name: current.name(seat),
        is_at_desk: waiting?.seat == seat,
        kind: guess_label(guesses[seat]),
        cells,
        sum: net,
      })
    }
  })
}

// The board as it stood just after this step, with what the player couldn't see then. Its wider
// cells take the room of the box's sides and the seats' numbers.
pub fn show_replay(outcome: Outcome, step: Step, verdicts: [Verdict]) {
  latest = outcome.book.entries[step]
  between_rules("Board · {mistake_mark.text} marks a mistake", () => {
    Board.replay.heading()
    for seat, person in outcome.deal.customers {
      earlier = verdicts[..step].filter(verdict => verdict.entry.seat == seat)
      var cells = earlier.map(verdict => judged_cell(verdict))
      if latest.seat == seat {
        cells.push(judged_cell(verdicts[step], is_highlighted: true))
      }

      Board.replay.row(Row {
        seat,
        name: person.name,
        is_at_desk: latest.seat == seat,
        kind: kind_label(person.motive.kind()),
        cells,
        sum: outcome.earned_from_seat(seat, step + 1),
      })
    }
  })
}

pub fn legend() {
  line([dim("  S3@19 sell 3 at 19  B buy  ! eagerness  ✓ traded  · passed  Net their lots")])
}

fn between_rules(title: Str, children: fn()) {
  ui.column(height: :fixed(height), () => {
    ui.row(() => {
      line([dim("─"), plain(" {title} ")])
      ui.column(width: :fill, () => ui.separator())
    })

    children()
    ui.separator()
  })
}

fn Board.heading(self) {
  who = @name_column(" ", "Who")
  hours = List
    .filled_by(hour_count, hour => " {time_of_visit(hour * seat_count)}".pad_end(@cell_width))
    .join("")
  line([dim("{who}{@kind_title.pad_end(kind_width)} {hours}{@sum_title.pad_start(sum_width)}")])
}

fn Board.row(self, row: Row) {
  who = Run {
    text: @name_column("{row.seat + 1}", row.name),
    style: Style { bold: row.is_at_desk },
  }

  var runs: List<Run> = [who, row.kind, plain(" ")]
  for cell in row.cells {
    mark = if cell.is_mistake { mistake_mark } else { plain("") }
    padding = " ".repeat(@cell_width - 1 - cell.offer.text.char_count() - mark.text.char_count())
    runs.extend([cell.offer, mark, plain(" {padding}")])
  }

  later_hours = plain(" ".repeat((hour_count - row.cells.size) * @cell_width))
  line(runs + [later_hours, @sum_column(row.sum)])
}

fn Board.name_column(self, seat_number: Str, name: Str) -> Text {
  "{if @has_seat_numbers { seat_number } else { "" }} {name.pad_end(name_width)}"
}

// While trading, the sum is of lots. In the replay it's of money, and so has a color.
fn Board.sum_column(self, sum: Int) -> Run {
  match self {
    :trading => plain(signed(sum).pad_start(sum_width))
    :replay => money(sum, sum_width)
  }
}

fn judged_cell(verdict: Verdict, is_highlighted: Bool = false) -> Cell {
  Cell { offer: answered_offer(verdict.entry, is_highlighted), is_mistake: verdict.is_mistake() }
}

fn answered_offer(entry: Entry, is_highlighted: Bool = false) -> Run {
  mark = if entry.is_accepted { "✓" } else { "·" }
  marked_offer(mark, entry.offer, Style { bold: entry.is_accepted, reverse: is_highlighted })
}

fn marked_offer(mark: Str, offer: book.Offer, style: Style) -> Run {
  side = if offer.side is :buy { "B" } else { "S" }
  text = "{mark}{side}{offer.lots}@{offer.price}{eagerness_marks(offer)}"
  Run { text, style: Style { ..style, color: side_style(offer.side).color } }
}
