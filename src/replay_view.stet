// One step of the replay: an offer, why it was made, what came of it, and what the odds were.
import extra/term_ui as ui
import extra/tui { Run }
import ./book { Entry }
import ./customer { Kind, Reason, growing_trades, is_keen }
import ./deal { Step, visit_count }
import ./dice { Lean }
import ./look {
  bold, box, dim, estimate, kind_label, line, mistake_mark, money, money_in_tenths, plain, terms,
  time_of_visit,
}
import ./outcome { Outcome }
import ./verdict { Verdict }

pub fn show(outcome: Outcome, step: Step, verdict: Verdict) {
  (earlier, entry) = (outcome.book.entries[..step], outcome.book.entries[step])
  box("{time_of_visit(step)} · Replay {step + 1} of {visit_count}", () => {
    name = bold(outcome.deal.customers[entry.seat].name)
    line([
      name,
      plain(", "),
      kind_label(outcome.kind_at(entry.seat), 0),
      plain(": "),
      terms(entry.offer),
    ])
    ui.text(explanation(outcome.deal.next_reason(earlier), earlier, entry))
    ui.spacer()

    offer = entry.offer
    total = outcome.total()
    margin = if offer.side is :buy { "{offer.price} - {total}" } else { "{total} - {offer.price}" }
    answer = if entry.is_accepted { "You accepted" } else { "You passed up" }
    line([plain("{answer}: {offer.lots} × ({margin}) = "), money(offer.gain(total))])
    ui.separator()
    show_verdict(verdict)
  })
}

fn show_verdict(verdict: Verdict) {
  (fair_value, chance) = (bold("{verdict.odds.fair_value}"), bold("{verdict.odds.insider_chance}%"))
  line([plain("Fair value "), fair_value, plain("   Insider chance "), chance])

  ruling: List<Run> = if verdict.is_mistake() {
    [mistake_mark, bold(" Mistake, cost {verdict.cost()}")]
  } else {
    [dim("Not a mistake")]
  }

  line([plain("Worth"), money_in_tenths(verdict.worth(), 10), plain("   ")] + ruling)
}

// No round gains or loses more than four digits, and the row has room for those and their signs.
pub fn running_totals(outcome: Outcome, step: Step) {
  var runs: List<Run> = [dim("  Earned so far")], sum = 0
  for kind in Kind.all {
    earned = outcome.earned_from_kind(kind, step + 1)
    sum += earned
    runs.extend([plain("   "), kind_label(kind, 0), plain(" "), money(earned, 5)])
  }

  line(runs + [bold("   in all "), money(sum, 5)])
}

// Each has to fit on two lines of the panel.
fn explanation(reason: Reason, earlier: [Entry], entry: Entry) -> Text {
  match reason {
    :knows(lean, trades) => {
      plan = insider_plan(lean, trades, earlier, entry)
      "Saw the dice above, and expected {estimate(lean)}. {plan.words}"
    }
    :must(need, passes) => {
      pressure = if passes == 0 {
        ""
      } else {
        " Pushed hard after {passes.with_noun("pass", "passes")}."
      }

      "Saw no dice, and had to {need.side.name} whatever the price.{pressure}"
    }
    :follows(0) => "Saw no dice, and no lead to follow, so went by a hunch."
    :follows(net_lots_bid) => {
      crowd = if net_lots_bid > 0 { "buyers" } else { "sellers" }
      lead = net_lots_bid.abs().with_noun("lot", "lots")
      "Saw no dice, and joined the {crowd}, who led the others' latest offers by {lead}."
    }
  }
}

table Plan     | words: Str {
  too_near     | "That was too near 21 to press."
  wanted_more  | "You had traded, so they wanted more."
  done_growing | "Past two trades, only moods move them."
  worth_paying | "That was worth paying to trade on."
}

fn insider_plan(lean: Lean, trades: Size, earlier: [Entry], entry: Entry) -> Plan {
  // Nobody is said to want more unless the player took their last offer, and this one is bigger.
  claim if result is :wanted_more {
    earlier.filter(it => it.seat == entry.seat).last() is some(last)
      and last.is_accepted
      and entry.offer.lots > last.offer.lots
  }

  if not is_keen(lean) { return :too_near }
  previous = earlier.last_where(it => it.seat == entry.seat) else return :worth_paying
  if not previous.is_accepted { return :worth_paying }
  if trades > growing_trades { return :done_growing }

  // A change of mood can cancel the lot that a trade adds.
  if entry.offer.lots > previous.offer.lots { :wanted_more } else { :worth_paying }
}
