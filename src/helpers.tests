// What the tests share: answers, a deal that's worked out by hand, and a player of the whole game.
import random { Rng }
import extra/term_ui as ui
import extra/tui
import ./app { App }
import ./book { Entry, Visit }
import ./customer { Mood, Motive, Need }
import ./deal { Customer, Deal, visit_count }
import ./keystrokes { accept_first_hour, right_arrow, space }
import ./odds { Odds, odds_at }
import ./outcome { Outcome }
import ./round { Round }
import ./view

pub type Answers = [Bool; visit_count]

pub fn random_answers(edit rng: Rng) -> Answers {
  var answers = [false; visit_count]
  for edit answer in answers { answer = rng.chance(0.5) }
  answers
}

pub fn keys_for(answers: [Bool]) -> Text {
  answers.map(yes => if yes { "y" } else { "n" }).join("")
}

pub fn played(dealt: Deal, answers: Answers) -> Outcome {
  var current = Round.new(dealt)
  for is_accepted in answers { current.answer(is_accepted) }
  current.outcome() else panic("the bell should have rung")
}

// The game's odds at the last offer in `record`.
pub fn odds_of_last(record: [Entry]) -> Odds {
  latest = record[record.size - 1]
  odds_at(record[..record.size - 1], Visit { seat: latest.seat, offer: latest.offer })
}

fn calm(name: Str, motive: Motive) -> Customer { Customer { name, motive, moods: [Mood {}; 5] } }

// The total is 16. Ada expects 15.5 and Dev 21.5, and everyone comes in seat order.
pub fn low_deal() -> Deal {
  Deal {
    dice: [1, 2, 2, 6, 4, 1],
    customers: [
      calm("Ada", :insider([true, true, true, false, false, false])),
      calm("Boris", :forced(Need { side: :buy, lots: 2 })),
      calm("Cleo", :follower),
      calm("Dev", :insider([false, false, false, true, true, true])),
      calm("Edith", :forced(Need { side: :sell, lots: 1 })),
      calm("Vera", :forced(Need { side: :buy, lots: 3 })),
    ],
    queues: [[0, 1, 2, 3, 4, 5]; 5],
  }
}

// The low deal after these answers, each a y or an n.
pub fn low_round(answers: Str) -> Round {
  var current = Round.new(low_deal())
  for answer in answers.chars { current.answer(answer == 'y') }
  current
}

// The low deal, if the player accepts the first hour's offers and no others.
pub fn first_hour_outcome() -> Outcome {
  low_round(accept_first_hour).outcome() else panic("the bell has rung")
}

// What a view draws, with each run of spaces squeezed to one.
pub fn drawn(view: fn(edit ui.ViewProvider)) -> Text {
  var session = ui.Session.new((80, 24))
  squeezed(session.render(view).text())
}

pub fn squeezed(screen: Str) -> Text {
  screen.lines().map(row => row.words().list().join(" ")).join("\n")
}

// The replay's reason for an offer is in rows 6 and 7 and columns 2 to 42.
pub fn reason_on(screen: Str) -> Text {
  rows = screen.lines()[6..8].map(row => row.char_list()[2..43].map(it => "{it}").join(""))
  squeezed(rows.join(" "))
}

// Someone who plays the whole game by its keys, with no terminal.
pub data Player { app: App, session: ui.Session }

// A player who has just closed the opening help, and passed every offer of any earlier rounds.
pub fn Player.new(seed: Int = 7, round_number: Int = 1) -> Player {
  var player = Player { app: App.new(seed), session: ui.Session.new((80, 24)) }
  for _ in 1..round_number {
    for _ in 0..visit_count { player.app.answer(false) }
    player.app.begin_reveal()
    player.app.finish_reveal()
    player.app.next_round()
  }

  _ = player.press(space)
  player
}

// A player who is about to answer the first offer of this deal.
pub fn Player.at_deal(dealt: Deal, round_number: Int = 1) -> Player {
  Player { app: app.game_at(dealt, round_number), session: ui.Session.new((80, 24)) }
}

// Returns the text on the screen after these keys are typed.
pub fn Player.press(edit self, keys: Str) -> Text {
  @session.send_keys(keys)
  @frame().text()
}

pub fn Player.frame(edit self) -> tui.Frame {
  @session.render((edit provider) => with ui.View = edit provider { view.show(edit @app) })
}

// Returns the screen once it's time for the next die to turn.
pub fn Player.wait_for_die(edit self) -> Text {
  @session.advance(450ms)
  @press("")
}

// Opens the replay from the results, and returns each step's screen. It's left at the last step.
pub fn Player.replay_screens(edit self) -> List<Text> {
  List.filled_by(visit_count, step => @press(if step == 0 { "r" } else { right_arrow }))
}

// Sends the event and lets a moment pass. A player who quits sits down again at the same game.
pub fn Player.send(edit self, event: tui.Event) {
  @session.send_event(event)
  @session.advance(200ms)
  _ = @frame()
  if @session.has_quit() { @session = ui.Session.new((80, 24)) }
}
