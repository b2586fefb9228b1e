// The tape: every offer in the order it came, drawn at its price by the customer's initial.
import extra/term_ui as ui
import extra/tui { Frame, Style }
import ./book { Entry, Offer, Seat, Visit, seat_count }
import ./deal { visit_count }
import ./dice { Total, par }
import ./look { faint, side_style, time_of_visit }
import ./round { Round }

// Nobody in a deal gives up more than four points.
const top_price = par + 4
const bottom_price = par - 4

const axis_width = 3
pub const width = axis_width + visit_count + 2

const total_style = Style { color: :green }

// The offer that's at the desk, or the one that's being replayed.
pub type Latest = waiting(Visit) | answered(Entry)

// `latest` is drawn after `record`, and highlighted. `total` is none until it has been revealed.
pub fn show(current: Round, record: [Entry], latest: Latest?, total: Total?) {
  ui.panel(title(total), width: :fixed(width), height: :fill, border_style: faint, () => {
    ui.canvas((edit frame) => {
      draw_axes(edit frame)
      if total is some(price) and bottom_price <= price <= top_price {
        frame.put(0, top_price - price, "{price} {"─".repeat(visit_count)}", total_style)
      }

      for at, entry in record {
        style = Style { bold: entry.is_accepted }
        draw_mark(edit frame, at, answered_mark(current, entry), entry.offer, style)
      }

      (mark, offer) = match latest {
        some(:waiting(visit)) => (initial(current, visit.seat).lower_ascii(), visit.offer)
        some(:answered(entry)) => (answered_mark(current, entry), entry.offer)
        none => return
      }

      draw_mark(edit frame, record.size, mark, offer, Style { reverse: true })
    })
  })
}

fn title(total: Total?) -> Text {
  price = total else return "Tape · capitals traded"
  arrow = if price > top_price { " ↑" } else if price < bottom_price { " ↓" } else { "" }
  "Tape · true total {price}{arrow}"
}

fn draw_axes(edit frame: Frame) {
  for price in bottom_price..=top_price { frame.put(0, top_price - price, "{price}", faint) }
  frame.put(axis_width, top_price - par, "·".repeat(visit_count), faint)
  for visit in 0..visit_count by seat_count {
    frame.put(axis_width + visit, top_price - bottom_price + 1, time_of_visit(visit), faint)
  }
}

fn initial(current: Round, seat: Seat) -> Str { current.name(seat).first_bytes(1) }

// Only a trade is a capital.
fn answered_mark(current: Round, entry: Entry) -> Text {
  capital = initial(current, entry.seat)
  if entry.is_accepted { capital } else { capital.lower_ascii() }
}

fn draw_mark(edit frame: Frame, at: Size, mark: Str, offer: Offer, style: Style) {
  colored = Style { ..style, color: side_style(offer.side).color }
  frame.put(axis_width + at, top_price - offer.price, mark, colored)
}
