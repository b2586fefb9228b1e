import ./helpers { Answers, first_hour_outcome, played }

test "the first hour's trades, worked out by hand" {
  outcome = first_hour_outcome()

  // They sell 3 at 19, buy 2 at 22, sell 1 at 21, buy 1 at 21, sell 1 at 20 and buy 3 at 22.
  expect List.filled_by(6, seat => outcome.earned_from_seat(seat, 30)) == [-9, 12, -5, 5, -4, 18]
  expect Kind.all.map(kind => outcome.earned_from_kind(kind, 30)) == [-4, 26, -5]
  expect Kind.all.map(kind => outcome.earned_from_kind(kind, 2)) == [-9, 12, 0]
  expect outcome.total() == 16 and outcome.profit() == 17
}

test "what each customer paid adds up" (dealt: Deal, answers: Answers) {
  outcome = played(dealt, answers)
  expect List.filled_by(6, seat => outcome.earned_from_seat(seat, 30)).sum() == outcome.profit()
}

test "accepting everything earns what the results say it would" (dealt: Deal, answers: Answers) {
  expect played(dealt, [true; 30]).profit() == played(dealt, answers).profit_from_accepting_all()
}
