// What a player types, by name, so that a test says where the player is.

pub const space: Text = " "
pub const enter: Text = "\r"
pub const escape: Text = "\x1b"
pub const ctrl_c: Text = "\x03"
pub const left_arrow: Text = "\x1b[D"
pub const right_arrow: Text = "\x1b[C"
pub const home: Text = "\x1b[H"
pub const end: Text = "\x1b[F"
pub const page_down: Text = "\x1b[6~"

// Each of these answers all of a round's offers, and so leaves the player at the bell.
pub const accept_all = "y".repeat(30)
pub const pass_all = "n".repeat(30)
pub const accept_every_other = "yn".repeat(15)
pub const accept_first_hour = "y".repeat(6) + "n".repeat(24)
pub const accept_second_and_fourth_hours: Text = "nnnnnnyyyyyynnnnnnyyyyyynnnnnn"
pub const flawless_in_seed_32: Text = "nnyyyynnnynyynynnyyynnynnynynn"

// This leaves the thirtieth offer waiting.
pub const accept_all_but_last = "y".repeat(29)

// Each of these gives a round's answers, and goes on from the bell to the place in its name.
pub fn to_turning_dice(answers: Str) -> Text { answers + space }
pub fn to_results(answers: Str) -> Text { to_turning_dice(answers) + space }
pub fn to_replay(answers: Str) -> Text { to_results(answers) + "r" }
pub fn to_next_round(answers: Str) -> Text { to_results(answers) + enter }

// Reaches each phase in turn, with some trades made.
pub fn to_each_phase() -> Text {
  answers = accept_every_other
  each("yn", answers, to_turning_dice(answers), to_results(answers), to_replay(answers))
}
