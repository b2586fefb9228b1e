import extra/term_ui as ui
import ./customer
import ./helpers { drawn, low_deal, low_round }
import ./verdict { judge }

fn board(current: Round, guesses: Guesses = [none; 6]) -> Text {
  drawn((edit provider) => with ui.View = edit provider { show(current, guesses) })
}

test "a row has each offer, its answer, and the one that's waiting" {
  shown = board(low_round("ynnnnnynnnnnn"), [:insider, none, none, none, none, none])
  expect shown.contains("1 Ada insider ✓S3@19!! ✓S4@19!! ·S5@19!! -7 │")
  expect shown.contains("2 Boris - ·B2@22! ·B3@23!! ?B3@24!!! 0 │")
}

test "the largest offers that can be dealt fit" {
  var dealt = low_deal()
  dealt.dice = [6; 6]
  dealt.customers[0].motive = :insider([true, true, true, true, false, false])
  dealt.customers[0].moods = [customer.Mood { extra_eagerness: 1, extra_lots: 1 }; 5]
  var current = Round.new(dealt)
  for _ in 0..30 { current.answer(true) }
  expect board(current).contains("✓B7@25!!!! ✓B8@25!!!! ✓B9@25!!!! ✓B9@25!!!! ✓B9@25!!!! +42 │")

  outcome = current.outcome() else panic("the bell has rung")
  replayed = drawn((edit provider) => with ui.View = edit provider {
    show_replay(outcome, 29, judge(outcome.book.entries))
  })

  expect replayed.contains("✓B7@25!!!!✗ ✓B8@25!!!!✗ ✓B9@25!!!!✗ ✓B9@25!!!!✗ ✓B9@25!!!!✗ -462\n")
}
