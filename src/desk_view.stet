// The desk: the offer that's waiting, and what's at stake.
import extra/term_ui as ui
import extra/tui { Run, Style }
import ./book { Entry, Side, Visit }
import ./deal { visit_count }
import ./dice { Total, par }
import ./look { bold, box, dim, eagerness_marks, line, money, plain, signed, terms, time_of_visit }
import ./round { Round }

const sample_totals: List<Total> = [13, 17, 21, 25, 29]

// What a customer says follows from their offer alone, so that it gives nothing else away.
table patter(side: Side, eagerness: Int) -> Str {
  :buy  | 0 => "Got any going at the usual price?"
  :buy  | 1 => "I could find room for a few."
  :buy  | 2 => "I'll make it worth your while."
  :buy  | 3 => "Come on, that's a handsome price."
  :buy  | 4 => "I have to have them. Now."
  :sell | 0 => "Fair's fair. Want them?"
  :sell | 1 => "Just tidying up my books."
  :sell | 2 => "A little bargain, just for you."
  :sell | 3 => "I'm practically giving them away."
  :sell | 4 => "Take them. Please. Don't ask."
  _     | _ => "Only if you insist."
}

pub fn show(current: Round) {
  done = current.book.entries.size
  visit = current.visit() else return show_bell(current)
  box("{time_of_visit(done)} · Offer {done + 1} of {visit_count}", () => {
    offer = visit.offer
    marks = bold(" {eagerness_marks(offer)}")
    line([bold(current.name(visit.seat)), plain(" wants to "), terms(offer), marks])
    ui.label("“{patter(offer.side, offer.eagerness())}”", style: Style { italic: true })
    ui.label(change_since_last_visit(visit, current.book.entries))
    ui.spacer()
    totals_heading()
    payoffs("Accept", total => current.book.profit(total) + offer.gain(total))
    payoffs("Pass", total => current.book.profit(total))
  })
}

fn show_bell(current: Round) {
  box("{time_of_visit(visit_count)} · Closed", () => {
    line([bold("The closing bell rings.")])
    ui.spacer()
    totals_heading()
    payoffs("You make", total => current.book.profit(total))
  })
}

fn change_since_last_visit(visit: Visit, record: [Entry]) -> Text {
  last = record.last_where(entry => entry.seat == visit.seat) else return "First visit."
  since = if last.is_accepted { "Since you traded" } else { "Since you passed" }
  if last.offer.side != visit.offer.side { return "{since}: changed sides." }

  lots = visit.offer.lots - last.offer.lots
  points = visit.offer.eagerness() - last.offer.eagerness()
  var changes = List<Text>()
  if lots != 0 {
    changes.push("{lots.abs()} {if lots > 0 { "bigger" } else { "smaller" }}")
  }

  if points != 0 {
    changes.push("{points.abs()} {if points > 0 { "keener" } else { "cooler" }}")
  }

  if changes.is_empty() { "{since}: no change." } else { "{since}: {changes.join(", ")}." }
}

fn totals_heading() {
  line([dim("If total is")] + sample_totals.map(total => dim("{total}".pad_start(6))))
}

fn payoffs(title: Str, profit_at: fn(Total) -> Int) {
  line([plain(title.pad_end(11))] + sample_totals.map(total => money(profit_at(total), 6)))
}
