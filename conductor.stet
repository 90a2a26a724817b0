// Schedules the animations for puzzle moves that have already happened.

import ./board { Board }
import ./effects { Effect, Placement, Problem, check_effects }

// The animations of one level.
pub type Conductor { board: Board }

// Begins a level, with its pieces at rest.
export fn Conductor.new(placements: [Placement]) -> Conductor fails Problem {
  Conductor { board: Board.new(placements) }
}

// Takes a move's effects, in the order that they happened.
export fn Conductor.report(edit self, effects: [Effect]) fails Problem {
  check_effects(effects)
  @board.apply(@board.destinations(effects))
}
