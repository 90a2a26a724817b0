// Where the game says that each piece is. The picture lags behind this.

import ./effects { Cell, Effect, Mention, Piece, Placement, Problem }

// New cells for some pieces. None takes a piece off the board.
pub type Changes = Map<Piece, Cell?>

pub type Board { pub readonly cells: Map<Piece, Cell> }

pub fn Board.new(placements: [Placement]) -> Board fails Problem {
  var cells = Map<Piece, Cell>()
  for placement in placements {
    if cells.has(placement.piece) { fail :placed_twice(placement.piece) }
    cells[placement.piece] = placement.cell
  }

  Board { cells }
}

pub fn Board.cell_of(self, piece: Piece) -> Cell? { @cells.get(piece) }

// Returns where a move leaves the pieces that it moves. It fails if a motion doesn't begin where
// its piece is, since the piece would jump.
pub fn Board.destinations(self, effects: [Effect]) -> Changes fails Problem {
  var changes = Changes()
  for index, effect in effects {
    for motion in effect.motions {
      origin = if changes.get(motion.piece) is some(cell) { cell } else { @cell_of(motion.piece) }
      if motion.from != origin {
        fail :wrong_origin(Mention { effect: index, piece: motion.piece })
      }

      changes[motion.piece] = motion.to
    }
  }

  changes
}

// Returns the changes that would undo these ones.
pub fn Board.origins(self, changes: Changes) -> Changes {
  var origins = Changes()
  for piece, _ in changes { origins[piece] = @cell_of(piece) }
  origins
}

pub fn Board.apply(edit self, changes: Changes) {
  for piece, destination in changes {
    if destination is some(cell) { @cells[piece] = cell } else { _ = @cells.swap_remove(piece) }
  }
}
