// The player's place in a lesson. This is the only module that knows both lessons.
import ./board { Board }
import ./chain { Chain, Point }
import ./clues { Clue }
import ./division { DivisionStep, Stage }
import ./division_words
import ./reasoning
import ./scene { Scene }
import ./teacher
import ./words { Passage }

type Lesson = by_reasoning(Chain) | by_division(List<DivisionStep>)

fn Lesson.size(self) -> Size {
  match self {
    :by_reasoning(taught) => taught.steps.size
    :by_division(steps) => steps.size
  }
}

spec fn Lesson.ends_solved(self) -> Bool {
  match self {
    :by_reasoning(taught) => taught.steps.last() is some(last) and last.point is :solved
    :by_division(steps) => steps.last() is some(last) and last.stage is :solved
  }
}

// The lesson is frozen because the whole state is copied at every key.
pub type Walkthrough { lesson: Frozen<Lesson>, pub readonly at: Size = 0 }
  claim @at < @lesson.size() and @lesson.ends_solved()
  claim every method { identical(@lesson, old @lesson) }

pub fn Walkthrough.by_reasoning(position: Board) -> Walkthrough {
  proved require board.is_solvable(position)
  claim result.is_about(position)

  Walkthrough { lesson: Frozen.of(Lesson.by_reasoning(chain.teach(position))) }
}

pub fn Walkthrough.by_division(position: Board) -> Walkthrough {
  proved require board.is_solvable(position)
  claim result.is_about(position)

  Walkthrough { lesson: Frozen.of(Lesson.by_division(division.teach(position))) }
}

// Every board that the lesson shows is a position of this puzzle.
pub spec fn Walkthrough.is_about(self, puzzle: Board) -> Bool {
  match @lesson {
    :by_reasoning(taught) => every step in taught.steps { board.is_same_puzzle(puzzle, step.after) }
    :by_division(steps) => every step in steps { board.is_same_puzzle(puzzle, step.after) }
  }
}

pub fn Walkthrough.size(self) -> Size { @lesson.size() }

pub fn Walkthrough.go_to(edit self, at: Int) { @at = at.clamp(0, @size() - 1) }

// Passes over a run of plain column work or of long division, or over the whole proof that the
// player is at a dead end.
pub fn Walkthrough.skip(edit self) {
  next = min(@at + 1, @size() - 1)
  passed = match @lesson {
    :by_reasoning(taught) if taught.steps[@at].point is :warn(_) =>
      taught.steps[next..].find_where(step => step.point is :take_back(_))
    :by_reasoning(taught) => taught.steps[next..].find_where(step => step.point is not :ready(_))
    :by_division(steps) => steps[next..].find_where(step => step.stage is not :tile(_))
  }

  @at = next + (passed else panic("such a step follows"))
}

// The position after this step.
pub fn Walkthrough.position(self) -> read Board {
  match @lesson {
    :by_reasoning(taught) => taught.steps[@at].after
    :by_division(steps) => steps[@at].after
  }
}

pub fn Walkthrough.passage(self) -> Passage {
  match @lesson {
    :by_reasoning(taught) => teacher.explain(taught, @at)
    :by_division(steps) => division_words.explain(steps[@at])
  }
}

// The position after this step, with the seat and the product that it's about.
pub fn Walkthrough.scene(self) -> Scene {
  (seat, row) = match @lesson {
    :by_reasoning(taught) => subject_of_point(taught.steps[@at].point)
    :by_division(steps) => subject_of_stage(steps[@at].stage)
  }

  Scene { board: @position(), seat, row }
}

fn subject_of_point(point: Point) -> (Size, Size?) {
  match point {
    :ready(ready) => (ready.seat, ready.row)
    :forced(choice) | :suppose(choice) => subject_of_move(choice.open[0])
    :retry(_, next, _) => subject_of_move(next)
    :warn(mistakes) | :take_back(mistakes) => subject_of_move(mistakes[0])
    :stuck(choice) => match choice.question {
      :tile_on(seat) => (seat, none)
      :pointer_of(row) => (0, row)
    }
    :broken(:no_tile(row, column) | :misfit(row, column)) => (column, row)
    :broken(:shared_seat(row) | :spills(row) | :unreadable(row)) => (0, row)
    :solved => (0, none)
  }
}

fn subject_of_stage(stage: Stage) -> (Size, Size?) {
  match stage {
    :clue(Clue { source: :bolt(row, _, start), .. }, _, _) => (start, row)
    :lift(_, misfits) => subject_of_move(misfits[0])
    :tile(line) => (line.seat, none)
    :pointer(_, row, start) => (start, row)
    :idea | :clue(_, _, _) | :numerators(_) | :selection(_) | :solved => (0, none)
  }
}

fn subject_of_move(move: reasoning.Move) -> (Size, Size?) {
  match move {
    :tile(seat, _) => (seat, none)
    :pointer(row, start) => (start, row)
  }
}
