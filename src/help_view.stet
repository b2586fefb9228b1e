// How to play. It's the first thing that a player sees.
import extra/term_ui as ui
import ./customer { Kind }
import ./look { bold, box, kind_label, line, plain }

fn tells(kind: Kind) -> Text {
  match kind {
    :insider => "Two or three have seen 3 or 4 dice, and only offer what they expect to win on. "
      + "A lukewarm one saw middling dice. A keen one grows after each of the first "
      + "two TRADES, and shrugs off a pass."
    :forced => "Two or three must buy, or must sell, whatever the price. They come back bigger "
      + "and keener after you PASS, and calm down after a trade. They know nothing, so "
      + "they pay your wages."
    :follower => "One or two copy the heavier side of the others' last three offers. They look "
      + "like a second opinion, and they aren't one."
  }
}

pub fn show() {
  box("How to play", () => ui.column(gap: 1, () => {
    ui.text(
      "Six dice are hidden. At the closing bell, each lot is worth their total, which "
        + "is 21 on average. Six customers each come five times, offering to buy from you "
        + "or sell to you. You accept or pass, and you may go short."
    )
    ui.text(
      "Someone selling at 19 looks like a gift. But why are they selling? Each point "
        + "that they give up against 21 is marked with a ! of eagerness."
    )

    ui.column(() => customers())
    ui.column(() => measures())
  }))
}

fn customers() {
  for kind in Kind.all {
    ui.row(() => {
      ui.styled_text([kind_label(kind)], width: :fixed(10))
      ui.text(tells(kind), width: :fill)
    })
  }

  line([bold("Moods can add one lot and one point to any offer, so look for patterns.")])
}

fn measures() {
  line([
    bold("Fair value"),
    plain(" is the total to expect, given only the offers and answers so far."),
  ])
  line([
    bold("Mistakes"),
    plain(" are answers that give up 1.0 or more at fair value, win or lose."),
  ])
  line([bold("Luck"), plain(" is your profit, less what your trades were worth at fair value.")])
}
