// Where the game says that each piece is. The picture lags behind this.

import ./effects {
  Cell, Effect, Mention, Piece, Placement, Problem, cell_after, cell_after_motions,
}

// New cells for some pieces. None takes a piece off the board.
pub type Changes = Map<Piece, Cell?>

pub type Board { pub readonly cells: Map<Piece, Cell> }

pub fn Board.new(placements: [Placement]) -> Board fails Problem {
  claim succeeds == places_each_once(placements)
  claim if succeeds {
    result.cells.size == placements.size
      and every placement in placements { result.cell_of(placement.piece) == placement.cell }
  }

  claim if succeeds {
    every piece, cell in result.cells { placements.has(Placement { piece, cell }) }
  }

  var cells = Map<Piece, Cell>()
  for at, placement in placements {
    invariant every piece, _ in cells {
      any earlier in placements[..at] { earlier.piece == piece }
    }

    if cells.has(placement.piece) { fail :placed_twice(placement.piece) }
    cells[placement.piece] = placement.cell
  }

  Board { cells }
}

pub spec fn places_each_once(placements: [Placement]) -> Bool {
  every j in 0..placements.size {
    every i in 0..j { placements[i].piece != placements[j].piece }
  }
}

// Says whether each of a move's motions begins where its piece is by then.
pub spec fn Board.can_play(self, effects: [Effect]) -> Bool {
  every index, effect in effects {
    every at, motion in effect.motions {
      before = cell_after(effects[..index], motion.piece, @cell_of(motion.piece))
      motion.from == cell_after_motions(effect.motions[..at], motion.piece, before)
    }
  }
}

pub fn Board.cell_of(self, piece: Piece) -> Cell? { @cells.get(piece) }

// Returns where a piece would be after some changes.
pub fn Board.cell_with(self, changes: Changes, piece: Piece) -> Cell? {
  if changes.get(piece) is some(cell) { cell } else { @cell_of(piece) }
}

// Returns where a move leaves the pieces that it moves. It fails if a motion doesn't begin where
// its piece is, since the piece would jump.
pub fn Board.destinations(self, effects: [Effect]) -> Changes fails Problem {
  claim succeeds == @can_play(effects)
  claim if succeeds {
    every piece: Piece {
      @cell_with(result, piece) == cell_after(effects, piece, @cell_of(piece))
    }
  }

  var changes = Changes()
  for index, effect in effects {
    for at, motion in effect.motions {
      invariant every piece: Piece {
        before = cell_after(effects[..index], piece, @cell_of(piece))
        @cell_with(changes, piece) == cell_after_motions(effect.motions[..at], piece, before)
      }

      if motion.from != @cell_with(changes, motion.piece) {
        fail :wrong_origin(Mention { effect: index, piece: motion.piece })
      }

      changes[motion.piece] = motion.to
    }
  }

  changes
}

// Returns the changes that would undo these ones.
pub fn Board.origins(self, changes: Changes) -> Changes {
  claim every piece: Piece { result.has(piece) == changes.has(piece) }
  claim every piece, cell in result { cell == @cell_of(piece) }

  var origins = Changes()
  for piece, _ in changes { origins[piece] = @cell_of(piece) }
  origins
}

pub fn Board.apply(edit self, changes: Changes) {
  claim every piece: Piece { @cell_of(piece) == (old self).cell_with(changes, piece) }

  for piece, destination in changes {
    if destination is some(cell) { @cells[piece] = cell } else { _ = @cells.swap_remove(piece) }
  }
}
