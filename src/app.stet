// A sitting of several rounds, and how far the player has got.
import ./book { Entry, Seat, seat_count }
import ./customer { Kind }
import ./deal { Deal, Step }
import ./dice { dice_count }
import ./hidden { Hidden, hide }
import ./outcome { Outcome }
import ./round { Round }
import ./verdict { Score, Verdict, judge }

// `trading` goes on past the bell, until the player asks for the dice. They then turn one by one.
pub type Phase = trading | revealing(turned: Size) | results | replay(Step)

// Until then, a round's profit and measures are secret, and it isn't in the bank.
pub fn Phase.has_last_die_turned(self) -> Bool {
  // Other claims use this function, so this one pins it down.
  claim result == (self is :results | :replay(_))

  match self {
    :trading | :revealing(_) => false
    :results | :replay(_) => true
  }
}

// The player's own notes on who is who. No customer sees them.
pub type Guesses = [Kind?; seat_count]

// Something that covers the game, and takes its keys.
pub type Overlay = help | score | quit_question

pub type App {
  pub overlay: Overlay? = :help,
  // The seed gives away every deal, so the views can't read it.
  seed: Hidden<Int>,
  pub readonly round_number: Int = 1,
  pub readonly round: Round,
  pub readonly phase: Phase = :trading,
  pub readonly guesses: Guesses = [none; seat_count],
  // This round's verdicts, once its dice have all been turned.
  pub readonly verdicts: List<Verdict> = [],
  // The score of each round whose dice have all been turned.
  pub readonly scores: List<Score> = [],
}
  claim @round_number >= 1
  claim @phase is :trading or @round.book.entries.size == deal.visit_count

  // However a round was started, it has the deal for its seed and number.
  claim @round.is_same_deal(Round.new(Deal.new(@seed.open(), @round_number)))

  // No key deals new dice, except to start a new round once this one's results are in.
  claim every pub method {
    @round.is_same_deal(old @round)
      or (old @phase is :results and @round_number == old @round_number + 1)
  }

  // Within a round, no key rewrites or removes an answer.
  claim every pub method {
    @round_number != old @round_number
      or @round.book.entries.first_items(old @round.book.entries.size) == old @round.book.entries
  }

  // Once the dice start to turn, there's no going back to the desk or changing a guess.
  claim every pub method {
    old @phase is :trading
      or @round_number != old @round_number
      or (@phase is not :trading and @guesses == old @guesses)
  }

  // There are no verdicts until the last die turns. They then come from the public record alone.
  claim if @phase.has_last_die_turned() {
    @verdicts == judge(@round.book.entries)
  } else {
    @verdicts.is_empty()
  }

  // The bank has each round's score once, from its results on, and never changes an earlier one.
  claim if @phase.has_last_die_turned() {
    @scores.size == @round_number and @scores.last() == score_of(@round)
  } else {
    @scores.size == @round_number - 1
  }
  claim every pub method { @scores.first_items(old @scores.size) == old @scores }

  // How the player does has no effect on later deals.
  claim every pub method { @seed == old @seed }

// Any field that isn't named here has its default, so dealing can't leave a secret in one.
spec fn App.is_freshly_dealt(self) -> Bool {
  bare = App {
    overlay: @overlay,
    seed: @seed,
    round_number: @round_number,
    round: @round,
    scores: @scores,
  }

  @round.book.entries.is_empty() and @guesses.all(guess => guess is none) and identical(self, bare)
}

// Whether this game has undone no answer, reveal or score of `earlier`. A round may leave the
// board only after its bell.
pub spec fn App.continues(self, earlier: App) -> Bool {
  answers = earlier.round.book.entries
  @scores.first_items(earlier.scores.size) == earlier.scores
    and if @round_number == earlier.round_number {
      @round.book.entries.first_items(answers.size) == answers
        and (earlier.phase is :trading or (@phase is not :trading and @guesses == earlier.guesses))
    } else {
      @round_number > earlier.round_number and answers.size == 30
    }
}

// Whether the two differ in nothing but what covers them.
pub spec fn App.is_same_game(self, other: App) -> Bool {
  identical(self, App { ..other, overlay: @overlay })
}

pub fn App.new(seed: Int) -> App {
  claim result.seed.open() == seed and result.round_number == 1 and result.is_freshly_dealt()

  App { seed: hide(seed), round: Round.new(Deal.new(seed, 1)) }
}

pub fn App.answer(edit self, is_accepted: Bool) {
  claim @round.book.entries
    == if (old @round).visit() is some(shown) {
      old @round.book.entries + [Entry { seat: shown.seat, offer: shown.offer, is_accepted }]
    } else {
      old @round.book.entries
    }

  if @round.visit() is not none { @round.answer(is_accepted) }
}

pub fn App.change_guess(edit self, seat: Seat) {
  require @phase is :trading

  // A guess follows from the one before it alone, so it says nothing about the customer.
  claim (old @guesses[seat], @guesses[seat]) is (none, some(:insider))
    | (some(:insider), some(:forced))
    | (some(:forced), some(:follower))
    | (some(:follower), none)
  claim every other: Seat { other == seat or @guesses[other] == old @guesses[other] }
  claim identical(self, App { ..old self, guesses: @guesses })

  @guesses[seat] = match @guesses[seat] {
    none => :insider
    some(:insider) => :forced
    some(:forced) => :follower
    some(:follower) => none
  }
}

pub fn App.outcome(self) -> Outcome {
  require @phase is not :trading

  claim @round.outcome() == result

  @round.outcome() else panic("trading only ends after the bell")
}

// A round's score, and the verdicts that it adds up.
data Reckoning { verdicts: List<Verdict>, score: Score }

// The verdicts are slow to work out, so this gives them along with the score.
fn reckon(outcome: Outcome) -> Reckoning {
  verdicts = judge(outcome.book.entries)
  Reckoning { score: Score.new(outcome.profit(), verdicts), verdicts }
}

// Returns none until the bell. The claims on the bank and the closing score use this function, so
// its own have to spell out the whole score, and mustn't call `reckon`.
fn score_of(round: Round) -> Score? {
  claim (result is not none) == (round.book.entries.size == 30)
  claim result?.profit == round.outcome()?.profit()

  // Only the profit depends on the deal.
  claim if result is some(score) { score == Score.new(score.profit, judge(round.book.entries)) }

  reckon(try round.outcome()).score
}

// The score of each round that counts if the player leaves now.
pub fn App.closing_scores(self) -> List<Score> {
  spec earlier_rounds = @round_number - 1

  // Every round whose bell has rung counts once, whatever is on the screen, and no other does.
  claim result.first_items(earlier_rounds) == @scores.first_items(earlier_rounds)
  claim if @round.book.entries.size == 30 {
    result.size == earlier_rounds + 1 and result.last() == score_of(@round)
  } else {
    result.size == earlier_rounds
  }

  // The bank, which the score box shows, lacks only a round that's waiting for its dice.
  claim if @is_round_pending() { result[..result.size - 1] == @scores } else { result == @scores }

  if not @phase.has_last_die_turned() and score_of(@round) is some(unbanked) {
    @scores + [unbanked]
  } else {
    @scores
  }
}

pub proof fn no_overlay_changes_the_closing_score(app: App, overlay: Overlay?) {
  claim if app.closing_scores() returns one
      and App { ..app, overlay }.closing_scores() returns other {
    one == other
  }
}

// Whether this round counts already, but isn't in the bank until its last die turns.
pub fn App.is_round_pending(self) -> Bool {
  claim result == (@round.book.entries.size == 30 and @scores.size < @round_number)

  not @phase.has_last_die_turned() and @round.book.entries.size == deal.visit_count
}

// Whether quitting now would throw away trades that haven't been settled.
pub fn App.has_open_trades(self) -> Bool {
  // Every trade is open until the bell, even if the position is flat.
  claim result
    == (@round.book.entries.size < 30 and @round.book.entries.any(entry => entry.is_accepted))

  @round.visit() is not none and @round.book.entries.any(entry => entry.is_accepted)
}

pub fn App.begin_reveal(edit self) {
  if @phase is :trading and @round.visit() is none { @phase = :revealing(0) }
}

pub fn App.turn_die(edit self) {
  :revealing(turned) = @phase else return
  if turned + 1 < dice_count { @phase = :revealing(turned + 1) } else { @finish_reveal() }
}

pub fn App.finish_reveal(edit self) {
  if @phase is not :revealing(_) { return }
  Reckoning { verdicts, score } = reckon(@outcome())
  @verdicts = verdicts
  @scores.push(score)
  @phase = :results
}

pub fn App.replay(edit self, step: Step) {
  if @phase.has_last_die_turned() { @phase = :replay(step) }
}

pub fn App.leave_replay(edit self) {
  if @phase is :replay(_) { @phase = :results }
}

pub fn App.next_round(edit self) {
  claim if old @phase is :results {
    @round_number == old @round_number + 1 and @is_freshly_dealt()
  }

  if @phase is not :results { return }
  @phase = :trading
  @guesses = [none; seat_count]
  @verdicts = []
  @round_number += 1
  @round = Round.new(Deal.new(@seed.open(), @round_number))
}
