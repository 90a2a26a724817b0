// What the game reports about a move, and the ways in which a report can be wrong.

// The game chooses these numbers, and the library only compares them. So a board can have any
// shape.
pub type Piece = Int
pub type Cell = Int

// Where a piece is when the level begins.
pub data Placement { piece: Piece, cell: Cell }

// One piece going from one cell to another. `from` is none for a piece that appears, and `to` is
// none for one that leaves the board.
pub data Motion { piece: Piece, from: Cell?, to: Cell? }

// How far one of an effect's causes must have played, at normal speed, for the effect to start.
// That's from 0 to the cause's duration.
pub data CauseMoment { cause: Int, at: Duration }

// One thing that happened in a move.
pub data Effect {
  // These pieces move together, as in a push or a swap.
  motions: List<Motion> = [],
  // Other pieces that are involved, such as one that's bumped.
  pieces: List<Piece> = [],
  // Other cells that are involved, such as those that a slide passes through.
  cells: List<Cell> = [],
  // The positions in this move of the earlier effects that caused this one.
  causes: List<Int> = [],
  // How long it takes at normal speed, which may be 0. Only decoration may take over an hour.
  duration: Duration,
  // The game's own number for what to draw.
  animation: Int = 0,
  // The game's own number for a sound to play as it starts.
  sound: Int? = none,
  // Decoration holds nothing up, and hurrying may drop it. This is ignored for an effect that moves
  // a piece or causes another. A move that's all decoration is a bump, which is dropped if it's
  // late.
  is_decoration: Bool = false,
  // A cause that has no moment here has to finish. This is last, so that the other fields keep
  // their places in C.
  moments: List<CauseMoment> = [],
}

// Says whether an effect is decoration, provided that it causes no other.
pub fn Effect.may_be_decoration(self) -> Bool { @is_decoration and @motions.is_empty() }

// Says whether any effect of a move has a moment.
pub fn has_moments(effects: [Effect]) -> Bool {
  effects.any(effect => not effect.moments.is_empty())
}

// The limit on an effect that isn't decoration. Without one, what waits for the effect could be
// scheduled where times end, and get no time to play.
const max_duration = 1h

// A piece, and the position in its move of the effect that mentions it.
pub data Mention { effect: Size, piece: Piece }

// Why a call was refused. A refused call changes nothing.
pub type Problem =
  | placed_twice(Piece)
  | negative_time
  | negative_duration(Size)
  | bad_cause(Size)
  | moved_twice(Mention)
  | wrong_origin(Mention)
  | too_long(Size)
  | stray_moment(Size)
  | moment_out_of_range(Size)
  | speed_out_of_range(Int)

Problem is Shown {
  fn text(self) -> Text {
    match self {
      :placed_twice(piece) => "piece {piece} is placed twice"
      :negative_time => "a length of time is negative"
      :negative_duration(effect) => "effect {effect} has a negative duration"
      :bad_cause(effect) => "effect {effect} has a cause that isn't an earlier effect of its move"
      :moved_twice(it) => "effect {it.effect} moves piece {it.piece} twice"
      :wrong_origin(it) => "effect {it.effect} moves piece {it.piece} from where it isn't"
      :too_long(effect) => "effect {effect} is too long: only decoration may last over an hour"
      :stray_moment(effect) => "effect {effect} has a moment for something that isn't its cause"
      :moment_out_of_range(effect) => "effect {effect} has a moment outside its cause's duration"
      :speed_out_of_range(speed) => "the speed {speed} is outside the range from 10 to 1,000"
    }
  }
}

// Where a piece is once a move's effects have happened: at the end of its last motion, if it has
// one.
pub spec fn cell_after(effects: [Effect], piece: Piece, before: Cell?) -> Cell? {
  last = effects.last() else return before
  cell_after_motions(last.motions, piece, cell_after(effects[..effects.size - 1], piece, before))
}

pub spec fn cell_after_motions(motions: [Motion], piece: Piece, before: Cell?) -> Cell? {
  last = motions.last() else return before
  if last.piece == piece {
    last.to
  } else {
    cell_after_motions(motions[..motions.size - 1], piece, before)
  }
}

pub spec fn has_causes_first(effects: [Effect]) -> Bool {
  every index in 0..effects.size {
    every cause in effects[index].causes { 0 <= cause < index }
  }
}

pub spec fn has_moments_in_causes(effects: [Effect]) -> Bool {
  every effect in effects {
    every moment in effect.moments {
      effect.causes.has(moment.cause)
        and 0 <= moment.cause < effects.size
        and 0s <= moment.at <= effects[moment.cause].duration
    }
  }
}

pub spec fn Effect.has_moment_for(self, cause: Int) -> Bool {
  any moment in @moments { moment.cause == cause }
}

// Says whether this effect may start before a cause that takes this long has finished.
pub spec fn Effect.starts_partway(self, cause: Int, duration: Duration) -> Bool {
  @has_moment_for(cause)
    and every moment in @moments { moment.cause != cause or moment.at < duration }
}

pub spec fn are_playable(effects: [Effect]) -> Bool {
  every effect in effects { effect.is_playable() }
}

pub spec fn Effect.is_playable(self) -> Bool {
  @duration >= 0s and every j in 0..@motions.size {
    every i in 0..j { @motions[i].piece != @motions[j].piece }
  }
}

// Says whether an effect of a move is marked as decoration, and the mark isn't ignored.
pub spec fn counts_as_decoration(effects: [Effect], index: Size) -> Bool {
  effects[index].is_decoration
    and effects[index].motions.is_empty()
    and every other in effects { not other.causes.has(index) }
}

// Says whether a move has effects, and all of them are decoration.
pub spec fn is_bump(effects: [Effect]) -> Bool {
  not effects.is_empty() and every index in 0..effects.size { counts_as_decoration(effects, index) }
}

pub spec fn are_short_enough(effects: [Effect]) -> Bool {
  every index in 0..effects.size {
    effects[index].duration <= 1h or counts_as_decoration(effects, index)
  }
}

pub spec fn move_same_piece(a: Effect, b: Effect) -> Bool {
  any one in a.motions {
    any other in b.motions { one.piece == other.piece }
  }
}

pub spec fn are_related(a: Effect, b: Effect) -> Bool {
  (any piece: Piece { a.involves_piece(piece) and b.involves_piece(piece) })
    or any cell: Cell { a.involves_cell(cell) and b.involves_cell(cell) }
}

pub spec fn Effect.involves_piece(self, piece: Piece) -> Bool {
  @pieces.has(piece) or any motion in @motions { motion.piece == piece }
}

pub spec fn Effect.involves_cell(self, cell: Cell) -> Bool {
  @cells.has(cell) or any motion in @motions { motion.from == cell or motion.to == cell }
}

// Fails unless each effect makes sense, whatever is on the board.
pub fn check_effects(effects: [Effect]) fails Problem {
  spec has_valid_causes = has_causes_first(effects) and has_moments_in_causes(effects)
  claim succeeds == (has_valid_causes and are_playable(effects) and are_short_enough(effects))

  for index, effect in effects {
    if effect.duration < 0s { fail :negative_duration(index) }
    if not effect.causes.all(cause => 0 <= cause < index) { fail :bad_cause(index) }

    var moved = Set<Piece>()
    for at, motion in effect.motions {
      invariant every piece: Piece {
        moved.has(piece) == effect.motions[..at].any(it => it.piece == piece)
      }

      if moved.has(motion.piece) {
        fail :moved_twice(Mention { effect: index, piece: motion.piece })
      }

      moved.add(motion.piece)
    }
  }

  check_lengths(effects)
  check_moments(effects)
}

fn check_lengths(effects: [Effect]) fails Problem {
  proved require has_causes_first(effects)
  claim succeeds == are_short_enough(effects)

  for index, effect in effects {
    if effect.duration > max_duration and not effect.may_be_decoration() { fail :too_long(index) }

    // A cause isn't decoration either, whatever it's marked.
    for cause in effect.causes {
      if effects[cause].duration > max_duration { fail :too_long(cause) }
    }
  }
}

fn check_moments(effects: [Effect]) fails Problem {
  proved require has_causes_first(effects)
  claim succeeds == has_moments_in_causes(effects)

  for index, effect in effects {
    if effect.moments.is_empty() { continue }
    causes = Set.of(effect.causes)
    for moment in effect.moments {
      if not causes.has(moment.cause) { fail :stray_moment(index) }
      if moment.at < 0s or moment.at > effects[moment.cause].duration {
        fail :moment_out_of_range(index)
      }
    }
  }
}
