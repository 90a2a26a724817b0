// Short ways to write effects in tests.

import ./effects { CauseMoment, Cell, Effect, Motion, Piece, Placement }

// What the C++ header passes for Duration::max().
pub const endless = Duration.from_ms(Int.max_value())

// Pieces 1, 2 and 3, in cells 10, 20 and 30.
pub fn three_pieces() -> List<Placement> {
  List.filled_by(3, i => Placement { piece: i + 1, cell: (i + 1) * 10 })
}

pub fn slide(piece: Piece, from: Cell?, to: Cell?, duration: Duration = 100ms) -> Effect {
  Effect { motions: [Motion { piece, from, to }], duration }
}

pub fn caused_by(cause: Int, effect: Effect) -> Effect { Effect { ..effect, causes: [cause] } }

pub fn caused_at(cause: Int, at: Duration, effect: Effect) -> Effect {
  Effect { ..effect, causes: [cause], moments: [CauseMoment { cause, at }] }
}

// Decoration in a cell.
pub fn sparkle(cell: Cell, duration: Duration = 100ms) -> Effect {
  Effect { cells: [cell], duration, sound: 1, is_decoration: true }
}

// A thud against a wall, which is a bump when it's a move by itself.
pub fn thud(piece: Piece) -> Effect {
  Effect { pieces: [piece], duration: 80ms, sound: 2, is_decoration: true }
}

// Moves that each take piece 1 one cell on from cell 10, and last these many ms.
pub fn walk(lengths: [Int]) -> List<List<Effect>> {
  List.filled_by(lengths.size, i => [slide(1, 10 + i, 11 + i, lengths[i] * 1ms)])
}

pub fn endless_glow() -> Effect {
  Effect { cells: [11], duration: endless, is_decoration: true }
}

// An effect that moves nothing and isn't decoration, such as a door.
pub fn in_cell(cell: Cell, duration: Duration) -> Effect { Effect { cells: [cell], duration } }

pub fn long_slide() -> Effect {
  Effect { ..slide(1, 10, 16, 600ms), cells: [11, 12, 13, 14, 15] }
}

// Piece 2 is taken as the long slide passes it.
pub fn coin() -> Effect {
  caused_at(0, 200ms, Effect { ..slide(2, 12, none, 50ms), sound: 3 })
}
