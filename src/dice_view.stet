// The row of dice at the top of the screen.
import extra/term_ui as ui
import extra/tui { Style }
import ./dice { Glimpse, dice_count }
import ./look { faint, strong }

pub const die_names = ["A", "B", "C", "D", "E", "F"]

const die_width = 6

pub fn show(glimpse: Glimpse) {
  ui.canvas(height: :fixed(3), (edit frame) => {
    for i, die in glimpse {
      left = 1 + i * die_width
      style = if die is none { faint } else { strong }
      for row, part in ["╭─{die_names[i]}─╮", "│ ? │", "╰───╯"] {
        frame.put(left, row, part, style)
      }

      if die is some(face) {
        frame.put(left + 1, 1, " {face} ", Style { bold: true, reverse: true })
      }
    }

    faces = glimpse.filter_map(die => die)
    total = if faces.size == dice_count { "= {faces.sum()}" } else { "= ?" }
    frame.put(1 + dice_count * die_width, 1, total, strong)
  })
}
