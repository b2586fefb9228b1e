// The six dice, and what someone who has seen a few of them can know.

pub const dice_count = 6

// What the total is worth to someone who has seen no dice.
pub const par = 21

pub type Face = Int where 1 <= it <= 6
pub type Total = Int where 6 <= it <= 36
pub type Dice = [Face; dice_count]

// Which of the dice someone is shown.
pub type Peek = [Bool; dice_count]

// The faces that someone has seen, with none for the others.
pub type Glimpse = [Face?; dice_count]

pub fn total_of(dice: Dice) -> Total {
  claim result == dice[0] + dice[1] + dice[2] + dice[3] + dice[4] + dice[5]

  dice.sum()
}

pub fn glimpse_of(dice: Dice, peek: Peek) -> Glimpse {
  claim every i in 0..dice_count {
    if peek[i] { result[i] == dice[i] } else { result[i] is none }
  }

  var glimpse: Glimpse = [none; dice_count]
  for i, face in dice {
    if peek[i] { glimpse[i] = face }
  }

  glimpse
}

// How far above par someone expects the total to be. It's counted in half points, because a die
// that they haven't seen is worth 3.5.
pub type Lean = Int where -30 <= it <= 30

pub fn lean_of(glimpse: Glimpse) -> Lean {
  glimpse.sum(die => if die is some(face) { 2 * face - 7 } else { 0 })
}

expect total_of([1, 2, 3, 4, 5, 5]) == 20
expect lean_of([none; 6]) == 0
expect lean_of([6, 6, 6, none, none, none]) == 15
expect lean_of([1, none, 2, none, 3, 4]) == -8

test "a glimpse holds only the dice that were shown" {
  glimpse = glimpse_of([6, 5, 4, 3, 2, 1], [true, false, false, true, true, false])
  expect glimpse == [6, none, none, 3, 2, none]
}
