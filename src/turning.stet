// Finds a turn of the tiles that gets the player out of a dead end. A turn is a number of seats
// clockwise, so a negative one goes the other way.
import ./board { Board }
import ./lesson

// The shortest turn that makes the position part of one of these rings, and clockwise on a tie.
pub fn best_turn(position: Board, rings: [Board]) -> Int? {
  for presses in 1..position.size() {
    if fits_when_turned(position, presses, rings) { return presses }
    if fits_when_turned(position, -presses, rings) { return -presses }
  }

  none
}

fn fits_when_turned(position: Board, turn: Int, rings: [Board]) -> Bool {
  var turned = copy position
  turned.turn(turn)
  rings.any(ring => lesson.differences(turned, ring).is_empty())
}
