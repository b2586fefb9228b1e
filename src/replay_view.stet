// One step of the replay: an offer, why it was made, and what came of it.
import extra/term_ui as ui
import extra/tui { Run }
import ./customer { Kind, Reason, is_strong }
import ./deal { Step, visit_count }
import ./look { bold, box, dim, estimate, kind_label, line, money, plain, terms, time_of_visit }
import ./outcome { Outcome }

pub fn show(outcome: Outcome, step: Step) {
  entry = outcome.book.entries[step]
  box("{time_of_visit(step)} · Replay {step + 1} of {visit_count}", () => {
    name = bold(outcome.deal.customers[entry.seat].name)
    line([
      name,
      plain(", "),
      kind_label(outcome.kind_at(entry.seat), 0),
      plain(": "),
      terms(entry.offer),
    ])
    ui.text(explanation(outcome.deal.next_reason(outcome.book.entries[..step])))
    ui.spacer()

    offer = entry.offer
    total = outcome.total()
    margin = if offer.side is :buy { "{offer.price} - {total}" } else { "{total} - {offer.price}" }
    ui.label(
      if entry.is_accepted { "You accepted, and made" } else { "You passed. It would have made" }
    )
    line([plain("{offer.lots} × ({margin}) = "), money(offer.gain(total))])
  })
}

pub fn running_totals(outcome: Outcome, step: Step) {
  var runs: List<Run> = [dim("  Earned so far")], sum = 0
  for kind in Kind.all {
    earned = outcome.earned_from_kind(kind, step + 1)
    sum += earned
    runs.extend([plain("    "), kind_label(kind, 0), money(earned, 5)])
  }

  line(runs + [bold("    in all"), money(sum, 5)])
}

fn explanation(reason: Reason) -> Text {
  match reason {
    :knows(lean, trades) => {
      plan = if not is_strong(lean) {
        "That was too near 21 to press."
      } else if trades > 0 {
        "You had traded with them, so they came back for more."
      } else {
        "That was worth paying to trade on."
      }

      "Saw the dice above, and expected a total of {estimate(lean)}. {plan}"
    }
    :must(need, passes) => {
      pressure = if passes == 0 {
        ""
      } else {
        " Pushed hard after {passes.with_noun("pass", "passes")}."
      }

      "Saw no dice, and had to {need.side.name} whatever the price.{pressure}"
    }
    :follows(0) => "Saw no dice, and no lead to follow, so went by a hunch."
    :follows(net_lots_bid) => {
      crowd = if net_lots_bid > 0 { "buyers" } else { "sellers" }
      lead = net_lots_bid.abs().with_noun("lot", "lots")
      "Saw no dice, and joined the {crowd}, who led by {lead} in the others' latest offers."
    }
  }
}
