// The colors and bits of text that the screens share.
import extra/term_ui as ui
import extra/tui { Run, Style }
import ./book { Offer, Side }
import ./customer { Kind }
import ./dice { Lean, par }
import ./odds { Tenths }

pub const faint = Style { dim: true }
pub const strong = Style { bold: true }
pub const mistake_mark = Run { text: "✗", style: strong }

// Green and red are kept for gains and losses.
pub table side_style(side: Side) -> Style {
  :buy  => Style { color: :cyan }
  :sell => Style { color: :yellow }
}

pub table kind_style(kind: Kind) -> Style {
  :insider  => Style { color: :magenta, bold: true }
  :forced   => Style { color: :numbered(33), bold: true }
  :follower => Style { color: :numbered(208), bold: true }
}

pub fn plain(text: Str) -> Run { Run { text } }
pub fn dim(text: Str) -> Run { Run { text, style: faint } }
pub fn bold(text: Str) -> Run { Run { text, style: strong } }

pub fn signed(number: Int) -> Text {
  if number > 0 { "+{number}" } else { "{number}" }
}

pub fn signed_tenths(amount: Tenths) -> Text {
  if amount > 0.0 { "+{amount}" } else { "{amount}" }
}

pub fn money(amount: Int, width: Size = 0) -> Run {
  Run { text: signed(amount).pad_start(width), style: gain_style(amount) }
}

pub fn money_in_tenths(amount: Tenths, width: Size = 0) -> Run {
  Run { text: signed_tenths(amount).pad_start(width), style: gain_style(amount.units) }
}

fn gain_style(gain: Int) -> Style {
  Style { color: if gain > 0 { :green } else if gain < 0 { :red } else { :usual } }
}

// Room for the longest name of a kind.
pub const kind_width = 8

pub fn kind_label(kind: Kind, width: Size = kind_width) -> Run {
  Run { text: kind.name.pad_end(width), style: kind_style(kind) }
}

pub fn guess_label(guess: Kind?) -> Run {
  if guess is some(kind) { kind_label(kind) } else { dim("-".pad_end(kind_width)) }
}

// The total that someone expects, such as "15.5".
pub fn estimate(lean: Lean) -> Text { "{F64(par) + F64(lean) / 2.0}" }

// Such as "SELL 3 at 19".
pub fn terms(offer: Offer) -> Run {
  text = "{offer.side.name.upper_ascii()} {offer.lots} at {offer.price}"
  Run { text, style: Style { ..side_style(offer.side), bold: true } }
}

// One mark for each point that the customer gives up.
pub fn eagerness_marks(offer: Offer) -> Text { "!".repeat(max(offer.eagerness(), 0)) }

pub fn line(take runs: List<Run>) { ui.styled_text(runs, wraps: false) }

pub fn box(title: Str, width: ui.Length = :fill, height: ui.Length = :fill, children: fn()) {
  ui.panel(title, width: width, height: height, padding: (1, 0), border_style: faint, children)
}

// The desk opens at 11:00, and a customer comes every ten minutes.
pub fn time_of_visit(visit: Size) -> Text { "{11 + visit / 6}:{visit % 6}0" }

expect [signed_tenths(0.1), signed_tenths(0.0), signed_tenths(-0.8)] == ["+0.1", "0.0", "-0.8"]
