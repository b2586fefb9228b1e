// One step of the replay: an offer, why it was made, what came of it, and what the odds were.
import extra/term_ui as ui
import extra/tui { Run }
import ./customer { Kind, Reason, is_strong }
import ./deal { Step, visit_count }
import ./look {
  bold, box, dim, estimate, kind_label, line, mistake_mark, money, money_in_tenths, plain, terms,
  time_of_visit,
}
import ./outcome { Outcome }
import ./verdict { Verdict }

pub fn show(outcome: Outcome, step: Step, verdict: Verdict) {
  entry = outcome.book.entries[step]
  box("{time_of_visit(step)} · Replay {step + 1} of {visit_count}", () => {
    name = bold(outcome.deal.customers[entry.seat].name)
    line([
      name,
      plain(", "),
      kind_label(outcome.kind_at(entry.seat), 0),
      plain(": "),
      terms(entry.offer),
    ])
    ui.text(explanation(outcome.deal.next_reason(outcome.book.entries[..step])))
    ui.spacer()

    offer = entry.offer
    total = outcome.total()
    margin = if offer.side is :buy { "{offer.price} - {total}" } else { "{total} - {offer.price}" }
    answer = if entry.is_accepted { "You accepted" } else { "You passed up" }
    line([plain("{answer}: {offer.lots} × ({margin}) = "), money(offer.gain(total))])
    ui.separator()
    show_verdict(verdict)
  })
}

fn show_verdict(verdict: Verdict) {
  (fair_value, chance) = (bold("{verdict.odds.fair_value}"), bold("{verdict.odds.insider_chance}%"))
  line([plain("Fair value "), fair_value, plain("   Insider chance "), chance])

  ruling: List<Run> = if verdict.is_mistake() {
    [mistake_mark, bold(" Mistake, cost {verdict.cost()}")]
  } else {
    [dim("Not a mistake")]
  }

  line([plain("Worth"), money_in_tenths(verdict.worth(), 10), plain("   ")] + ruling)
}

pub fn running_totals(outcome: Outcome, step: Step) {
  var runs: List<Run> = [dim("  Earned so far")], sum = 0
  for kind in Kind.all {
    earned = outcome.earned_from_kind(kind, step + 1)
    sum += earned
    runs.extend([plain("    "), kind_label(kind, 0), money(earned, 5)])
  }

  line(runs + [bold("    in all"), money(sum, 5)])
}

// Each has to fit on two lines of the panel.
fn explanation(reason: Reason) -> Text {
  match reason {
    :knows(lean, trades) => {
      plan = if not is_strong(lean) {
        "That was too near 21 to press."
      } else if trades > 0 {
        "You had traded, so they wanted more."
      } else {
        "That was worth paying to trade on."
      }

      "Saw the dice above, and expected {estimate(lean)}. {plan}"
    }
    :must(need, passes) => {
      pressure = if passes == 0 {
        ""
      } else {
        " Pushed hard after {passes.with_noun("pass", "passes")}."
      }

      "Saw no dice, and had to {need.side.name} whatever the price.{pressure}"
    }
    :follows(0) => "Saw no dice, and no lead to follow, so went by a hunch."
    :follows(net_lots_bid) => {
      crowd = if net_lots_bid > 0 { "buyers" } else { "sellers" }
      lead = net_lots_bid.abs().with_noun("lot", "lots")
      "Saw no dice, and joined the {crowd}, who led the others' latest offers by {lead}."
    }
  }
}
