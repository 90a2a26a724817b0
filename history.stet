// The moves that can be undone, and where they leave each piece.

import ./board { Changes }
import ./cues { MoveNumber }
import ./effects { Cell, Effect, Piece, cell_after }
import ./overlap { Span }

// What it takes to undo a move.
pub data PastMove {
  move: MoveNumber,
  effects: List<Effect>,
  origins: Changes,
  // When each effect was scheduled to play. It's empty for a move with no moment.
  spans: List<Span>,
}

// Where a piece is after some moves, going only by the effects that the game reported.
pub spec fn cell_after_moves(moves: [PastMove], piece: Piece, first: Cell?) -> Cell? {
  last = moves.last() else return first
  cell_after(last.effects, piece, cell_after_moves(moves[..moves.size - 1], piece, first))
}

// Says whether each move's origins put a piece back where the moves before it left it.
pub spec fn can_take_back(moves: [PastMove], piece: Piece, first: Cell?) -> Bool {
  last = moves.last() else return true
  earlier = moves[..moves.size - 1]
  before = cell_after_moves(earlier, piece, first)
  restored = if last.origins.get(piece) is some(cell) {
    cell
  } else {
    cell_after(last.effects, piece, before)
  }

  restored == before and can_take_back(earlier, piece, first)
}
