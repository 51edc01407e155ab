// The player's place in a lesson.
import ./board { Board }
import ./clues { Clue }
import ./division
import ./chain { Step }
import ./reasoning
import ./scene { Scene }

// The steps are frozen because the whole state is copied at every key.
pub type Walkthrough { steps: Frozen<List<Step>>, pub readonly at: Size = 0 }
  claim @at < @steps.size and @steps[@steps.size - 1].point is :solved
  claim every method { identical(@steps, old @steps) }

pub fn Walkthrough.by_reasoning(position: Board) -> Walkthrough {
  proved require board.is_solvable(position)
  claim result.is_about(position)

  Walkthrough { steps: Frozen.of(chain.teach(position)) }
}

pub fn Walkthrough.by_division(position: Board) -> Walkthrough {
  proved require board.is_solvable(position)
  claim result.is_about(position)

  Walkthrough { steps: Frozen.of(division.teach(position)) }
}

// Every board that the lesson shows is a position of this puzzle.
pub spec fn Walkthrough.is_about(self, puzzle: Board) -> Bool {
  every step in @steps { board.is_same_puzzle(puzzle, step.after) }
}

pub fn Walkthrough.size(self) -> Size { @steps.size }
pub fn Walkthrough.step(self) -> read Step { @steps[@at] }

pub fn Walkthrough.go_to(edit self, at: Int) { @at = at.clamp(0, @size() - 1) }

// Passes over a run of plain column work or of long division, or over the whole proof that the
// player is at a dead end.
pub fn Walkthrough.skip(edit self) {
  if @step().point is :warn(_) {
    return @go_to(@steps.find_where(step => step.point is :take_back(_)) else panic("it follows"))
  }

  @go_to(@at + 1)
  while @step().point is :ready(_) | :by_division(:tile(_)) { @at += 1 }
}

// The position after this step, with the seat and the product that it's about.
pub fn Walkthrough.scene(self) -> Scene {
  step = @step()
  (seat, row) = subject(step)
  Scene { board: step.after, seat, row }
}

fn subject(step: Step) -> (Size, Size?) {
  match step.point {
    :ready(ready) => (ready.seat, ready.row)
    :forced(choice) | :suppose(choice) => subject_of(choice.open[0])
    :retry(_, next, _) => subject_of(next)
    :warn(mistakes) | :take_back(mistakes) => subject_of(mistakes[0])
    :stuck(choice) => match choice.question {
      :tile_on(seat) => (seat, none)
      :pointer_of(row) => (0, row)
    }
    :broken(:no_tile(row, column) | :misfit(row, column)) => (column, row)
    :broken(:shared_seat(row) | :spills(row) | :unreadable(row)) => (0, row)
    :by_division(:clue(Clue { source: :bolt(row, _, start), .. }, _, _)) => (start, row)
    :by_division(:lift(_, misfits)) => subject_of(misfits[0])
    :by_division(:tile(line)) => (line.seat, none)
    :by_division(:pointer(_, row, start)) => (start, row)
    :solved | :by_division(_) => (0, none)
  }
}

fn subject_of(move: reasoning.Move) -> (Size, Size?) {
  match move {
    :tile(seat, _) => (seat, none)
    :pointer(row, start) => (start, row)
  }
}
