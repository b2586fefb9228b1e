// The tape: every offer in the order it came, drawn at its price by the customer's initial.
import extra/term_ui as ui
import extra/tui { Frame, Style }
import ./book { Entry, seat_count }
import ./deal { visit_count }
import ./dice { Total, par }
import ./look { faint, side_style, time_of_visit }
import ./round { Round }

// Nobody in a deal gives up more than four points.
const top_price = par + 4
const bottom_price = par - 4

const axis_width = 3
pub const width = axis_width + visit_count + 2

const total_style = Style { color: :green }

// `latest` is drawn after `record`, and highlighted. `total` is none until it has been revealed.
pub fn show(current: Round, record: [Entry], latest: Entry?, total: Total?) {
  ui.panel(title(total), width: :fixed(width), height: :fill, border_style: faint, () => {
    ui.canvas((edit frame) => {
      draw_axes(edit frame)
      if total is some(price) and bottom_price <= price <= top_price {
        frame.put(0, top_price - price, "{price} {"─".repeat(visit_count)}", total_style)
      }

      for at, entry in record {
        draw_entry(edit frame, current, at, entry, Style { bold: entry.is_accepted })
      }

      if latest is some(entry) {
        draw_entry(edit frame, current, record.size, entry, Style { reverse: true })
      }
    })
  })
}

fn title(total: Total?) -> Text {
  price = total else return "Tape · capitals traded"
  arrow = if price > top_price { " ↑" } else if price < bottom_price { " ↓" } else { "" }
  "Tape · true total {price}{arrow}"
}

fn draw_axes(edit frame: Frame) {
  for price in bottom_price..=top_price { frame.put(0, top_price - price, "{price}", faint) }
  frame.put(axis_width, top_price - par, "·".repeat(visit_count), faint)
  for visit in 0..visit_count by seat_count {
    frame.put(axis_width + visit, top_price - bottom_price + 1, time_of_visit(visit), faint)
  }
}

fn draw_entry(edit frame: Frame, current: Round, at: Size, entry: Entry, style: Style) {
  initial = current.name(entry.seat).first_bytes(1)
  mark: Text = if entry.is_accepted { initial } else { initial.lower_ascii() }
  colored = Style { ..style, color: side_style(entry.offer.side).color }
  frame.put(axis_width + at, top_price - entry.offer.price, mark, colored)
}
