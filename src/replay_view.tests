import ./board_view
import ./helpers { Answers, Player, drawn, first_hour_outcome, keys_for, reason_on, squeezed }
import ./keystrokes {
  accept_all, accept_every_other, accept_first_hour, accept_second_and_fourth_hours, end, enter,
  escape, flawless_in_seed_32, home, left_arrow, pass_all, right_arrow, space, to_next_round,
  to_results, to_turning_dice,
}
import ./verdict { judge }

fn replay_at(step: Step) -> Text {
  outcome = first_hour_outcome()
  verdicts = judge(outcome.book.entries)
  drawn((edit provider) => with ui.View = edit provider {
    show(outcome, step, verdicts[step])
    board_view.show_replay(outcome, step, verdicts)
    running_totals(outcome, step)
  })
}

test "a trade is explained, with its sum" {
  shown = replay_at(0)
  expect shown.contains("Ada, insider: SELL 3 at 19") and shown.contains("expected 15.5")
  expect shown.contains("You accepted") and shown.contains("3 × (16 - 19) = -9")
  expect replay_at(2).contains("joined the sellers, who led the others' latest offers by 1 ")
  expect replay_at(3).contains("too near 21")
  expect replay_at(6).contains("You had traded")
}

fn bid(lots: book.Lots, is_accepted: Bool = true) -> Entry {
  Entry { seat: 0, offer: book.Offer { side: :buy, lots, price: 22 }, is_accepted }
}

test "each of the other reasons is put into words" {
  expect replay_at(0).contains("worth paying")
  expect replay_at(8).contains("joined the buyers, who")
  expect replay_at(4).contains("had to sell") and not replay_at(4).contains("Pushed")
  expect explanation(:follows(0), [], bid(1)).contains("went by a hunch")
}

test "the longest explanations fit on two lines" {
  reason: Reason = each(
    :knows(each(-19, 3, 19), each(0, 2, 4)),
    :must(customer.Need { side: each(:buy, :sell), lots: 3 }, 4),
    :follows(each(-27, 0, 27)),
  )

  words = explanation(reason, [bid(1, is_accepted: each(true, false))], bid(2))
  shown = drawn((edit provider) => with ui.View = edit provider {
    ui.row(() => ui.text(words, width: :fixed(41)))
  })

  expect shown.trim().lines().size == 2
}

test "a pass shows what it would have made, and earns nothing" {
  shown = replay_at(13)
  expect shown.contains("had to buy whatever the price. Pushed hard after 1 pass.")
  expect shown.contains("You passed") and shown.contains("3 × (23 - 16) = +21")
  expect shown.contains("insider -4 forced +26 follower -5 in all +17")
}

test "the board and the earnings stop at the step that's shown" {
  shown = replay_at(1)
  expect shown.contains("\nBoris forced ✓B2@22! +12\n") and shown.contains("\nCleo follower 0\n")
  expect shown.contains("insider -9 forced +12 follower 0 in all +3")
}

// Each step's screen, in the whole game.
fn replay_screens(seed: Int, answers: Str) -> List<Text> {
  var player = Player.new(seed)
  _ = player.press(to_results(answers))
  player.replay_screens()
}

const wanted_more: Text = "You had traded, so they wanted more."
const past_two: Text = "Past two trades, only moods move them."
const worth_paying: Text = "That was worth paying to trade on."

// Each offer has its step, counted from 1, its lots and the end of its reason.
fn check_insider(screens: [Text], name: Str, offers: [(Int, Int, Text)]) {
  for (step, lots, ending) in offers {
    screen = screens[step - 1]
    expect ["BUY", "SELL"].any(side => screen.contains("{name}, insider: {side} {lots} at "))
    expect reason_on(screen).ends_with(". {ending}")
  }
}

test "an insider wanted more only after the first two trades, and only if the offer grew" {
  screens = replay_screens(4, accept_all)
  for step in [6, 7, 13, 19, 26] {
    expect reason_on(screens[step - 1]).starts_with("Saw the dice above, and expected 18. ")
  }

  check_insider(screens, "Hugo", [
    (6, 2, worth_paying),
    (7, 3, wanted_more),
    (13, 5, wanted_more),
    (19, 4, past_two),
    (26, 5, past_two),
  ])
  check_insider(screens, "Samir", [
    (4, 3, worth_paying),
    (8, 3, worth_paying),
    (14, 5, wanted_more),
    (24, 5, past_two),
    (27, 5, past_two),
  ])
}

test "an insider's offer after a pass isn't put down to an earlier trade" {
  check_insider(replay_screens(4, accept_first_hour), "Hugo", [
    (7, 3, wanted_more),
    (13, 4, worth_paying),
    (19, 3, worth_paying),
    (26, 4, worth_paying),
  ])
}

test "an insider's reason counts their trades, and not their visits" {
  screens = replay_screens(4, accept_second_and_fourth_hours)
  check_insider(screens, "Hugo", [(26, 5, wanted_more)])
  check_insider(screens, "Mabel", [(25, 5, worth_paying)])
}

fn board_row(screen: Str, name: Str) -> Text {
  squeezed(screen).lines().first_where(row => row.starts_with("{name} "))
    else panic("{name} isn't on {screen}")
}

test "a mistake's mark is apart from the next offer" {
  screens = replay_screens(0, pass_all)
  expect board_row(screens[29], "Vera").ends_with(" ·S4@17!!!!✗ ·S4@17!!!!✗ 0")
  expect reason_on(screens[29])
    == "Saw the dice above, and expected 20.5. That was too near 21 to press."
}

test "a row of the longest offers keeps them apart, and apart from what they made" {
  screen = replay_screens(10646855, accept_all)[29]
  expect board_row(screen, "Mabel").ends_with(" ✓S9@17!!!!✗ -495")
  expect board_row(screen, "Jonas")
    == "Jonas insider ✓S7@17!!!!✗ ✓S8@17!!!!✗ ✓S8@17!!!!✗ ✓S9@17!!!!✗ ✓S9@18!!!✗ -460"
}

test "running totals of four digits are apart from their labels" {
  expect squeezed(replay_screens(10646855, accept_all)[29])
    .contains("\nEarned so far insider -1420 forced -420 follower -247 in all -2087\n")
}

test "the replay steps both ways, stops at its ends, and changes nothing" {
  var player = Player.new()
  before = player.press(to_results(accept_every_other))
  expect player.press("r" + left_arrow).contains("Replay 1 of 30")
  expect player.press(right_arrow.repeat(3) + left_arrow + "yn1" + space).contains("Replay 3 of 30")
  expect player.press(end + right_arrow).contains("Replay 30 of 30")
  expect player.press(home).contains("Replay 1 of 30")
  expect player.press("r") == before
}

test "Enter does nothing in the replay, Esc closes it, and it opens again at its start" {
  var player = Player.new(2)
  results = player.press(to_results(accept_all))
  third_step = player.press("r" + right_arrow + right_arrow)
  expect third_step.contains("Replay 3 of 30") and player.press(enter) == third_step
  expect player.press(escape) == results
  expect player.press("r").contains("Replay 1 of 30")
}

test "the replay shows the dice as each customer saw them" {
  var player = Player.new()
  _ = player.press(to_results(accept_all))
  (outcome, screens) = (player.app.outcome(), player.replay_screens())
  for step, entry in outcome.book.entries {
    faces =
      outcome.deal.glimpse(entry.seat).map(die => if die is some(face) { "{face}" } else { "?" })
    expect screens[step].contains(faces.join(" │ │ "))
  }
}

test "the replay judges each answer, and its board marks the mistakes so far" {
  var player = Player.new(2)
  _ = player.press(to_results(accept_all))
  screens = player.replay_screens().map(screen => squeezed(screen))
  steps = [
    ("Hugo, forced: BUY 3 at 23", "22.5", 42, "+1.5 Not a mistake"),
    ("Nils, forced: SELL 4 at 19", "20.3", 39, "+5.2 Not a mistake"),
    ("Keiko, insider: SELL 1 at 21", "20.2", 23, "-0.8 Not a mistake"),
    ("Ada, insider: SELL 3 at 18", "15.7", 100, "-6.9 ✗ Mistake, cost 6.9"),
    ("Odile, forced: BUY 1 at 22", "16.0", 17, "+6.0 Not a mistake"),
    ("Rosa, follower: SELL 2 at 21", "16.6", 28, "-8.8 ✗ Mistake, cost 8.8"),
    ("Nils, forced: SELL 4 at 20", "18.5", 0, "-6.0 ✗ Mistake, cost 6.0"),
  ]

  for step, (offer, fair_value, chance, worth) in steps {
    shown = screens[step]
    expect shown.contains("│ {offer} │") and shown.contains("│ Worth {worth} │")
    expect shown.contains("│ Fair value {fair_value} Insider chance {chance}% │")
  }

  marked = screens[steps.size - 1].words().filter(word => word.contains("@") and word.contains("✗"))
  expect marked == ["✓S2@21✗", "✓S3@18!!!✗", "✓S4@20!✗"]
}

test "every step of a replay fits on the screen" (seed: Int, answers: Answers) {
  var player = Player.new(seed)
  expect not player.press(to_results(keys_for(answers))).contains("…")
  for screen in player.replay_screens() { expect not screen.contains("…") }
}

// The rest are about m, the key that goes to a mistake.
test "m goes through the mistakes from the costliest, and round again" {
  var player = Player.new(2)
  results = player.press(to_results(accept_all))
  for step in [6, 21, 27, 4, 20, 15, 23, 30, 7, 11, 12, 22, 25, 26, 16, 13, 6] {
    expect player.press("m").contains("Replay {step} of 30")
  }

  expect player.press(left_arrow + "M").contains("Replay 6 of 30")
  expect player.press(right_arrow + "m").contains("Replay 11 of 30")
  expect player.press("r") == results
}

test "a pass can be the costliest mistake" {
  var player = Player.new(2)
  shown = squeezed(player.press(to_results(pass_all) + "m"))
  expect shown.contains("Replay 17 of 30") and shown.contains("Hugo, forced: BUY 4 at 25")
  expect shown.contains("│ Fair value 17.0 Insider chance 0% │")
  expect shown.contains("│ Worth +32.0 ✗ Mistake, cost 32.0 │")
}

test "equal costs go in the order of their offers, and a trade that won can be a mistake" {
  var player = Player.new(7)
  _ = player.press(to_results(accept_all))
  for (step, cost) in [(24, "2.0"), (26, "2.0"), (4, "1.8"), (25, "1.0")] {
    shown = squeezed(player.press("m"))
    expect shown.contains("Replay {step} of 30") and shown.contains("Mistake, cost {cost} │")
    if step == 4 { expect shown.contains(" = +15 │") }
  }

  shown = squeezed(player.press(left_arrow.repeat(7)))
  expect shown.contains("Replay 18 of 30") and shown.contains("│ Cleo, ")
  expect shown.contains("SELL 3 at 20 │") and shown.contains("│ Fair value 20.6 ")
  expect shown.contains("│ Worth +1.8 Not a mistake │")
}

test "m is listed with where it goes, and leaves room for the other keys" {
  var player = Player.new(7)
  expect player.press(to_results(accept_all))
    .ends_with("  r replay  m worst mistake  enter next round  s score  ? help  q quit")
  for (keys, label) in [("r", "worst"), ("m", "next"), ("mmm", "worst")] {
    expect player.press(keys)
      .ends_with("  ←/→ step  home/end jump  m {label} mistake  r back  s score  ? help  q quit")
  }
}

test "with no mistakes, and on other screens, m does nothing and isn't listed" {
  (seed, keys) = each(
    (32, to_results(flawless_in_seed_32) + each("", "r")),
    (6, to_results(accept_all) + each("?", "r?")),
    (
      6,
      each("", to_next_round(accept_all)) + each("", "yq", accept_all, to_turning_dice(accept_all)),
    ),
  )

  var player = Player.new(seed)
  (screen, before) = (player.press(keys), copy player.app)
  expect not screen.contains(" m ") and player.press("mM") == screen and player.app == before
}
