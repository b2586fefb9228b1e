// Before the reveal, two rounds with the same public record have to look the same.
import random
import extra/tui
import ./customer
import ./helpers { Answers, Player, keys_for, low_deal }

// A game at the start of this deal, with the help closed and nothing scored in earlier rounds.
pub fn game_at(dealt: Deal, round_number: Int = 1) -> App {
  scores = List.filled(round_number - 1, Score.new(0, []))
  App { overlay: none, seed: hide(0), round_number, round: Round.new(dealt), scores }
}

// Every screen up to the bell, with its colors.
fn screens(dealt: Deal, answers: [Bool]) -> List<List<List<tui.Run>>> {
  var player = Player.at_deal(dealt)
  first = player.frame().runs()
  [first] + answers.map(answer => {
    _ = player.press(keys_for([answer]))
    player.frame().runs()
  })
}

test "the screen doesn't give away a die, or which ones were seen" (
  answers: Answers,
  unseen: dice.Face,
) {
  var one = low_deal(), other = low_deal()
  one.dice = [1, 2, 2, 6, 4, 1]
  one.customers[3].motive = :insider([false, false, true, true, true, false])

  // Ada's dice still add up to 5 and Dev's to 12.
  other.dice = [unseen, 5, 6, 1, 1, 3]
  other.customers[0].motive = :insider([false, false, false, true, true, true])
  other.customers[3].motive = :insider([false, true, true, true, false, false])
  expect screens(one, answers) == screens(other, answers)
}

test "the screen doesn't give away who is who" {
  // Ada still sells 3 at 19, and Boris still buys 2 at 22, but each for the other's reason.
  var other = low_deal()
  other.customers[0].motive = :forced(customer.Need { side: :sell, lots: 3 })
  other.customers[0].moods[0].extra_eagerness = 1
  other.customers[1].motive = :insider([false, false, false, true, true, false])

  first_hour = [each(true, false), each(true, false), true, false, true]
  expect screens(low_deal(), first_hour) == screens(other, first_hour)
}

// The twin has a seed of its own, and gets the same keys. Until the reveal its round is swapped for
// a new lookalike after each one, so whatever is drawn or remembered from a secret will differ.
test "no key in any round shows anything of the seed, the dice or who is who" {
  set_time_limit(120s)
  (seed, first_round) = each((0, 1), (1, 1), (2, 1), (3, 1), (4, 4), (5, 999))
  var real = Player.new(seed, first_round), twin = Player.new(seed + 1000, first_round)
  twin.app.scores = real.app.scores  // The rounds that were skipped are over, and so are no secret.
  var rng = random.new(seed)
  while real.app.round_number < first_round + 3 {
    events = real.session.active_events()
    expect events == twin.session.active_events()
    event = events[rng.below(events.size)]
    real.send(event)
    twin.send(event)

    twin.app.round = if real.app.phase is :trading {
      round.lookalike_of(real.app.round, edit rng)
    } else {
      real.app.round
    }

    (shown, twin_shown) = (real.frame(), twin.frame())
    expect shown.text() == twin_shown.text()
    expect shown.runs() == twin_shown.runs() and shown.cursor == twin_shown.cursor
  }
}
