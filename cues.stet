// What the library tells the game to show and to play.

import ./effects { Effect }

// A level's moves are numbered from 0, in the order that they were reported.
pub type MoveNumber = Int

// An effect that's being shown.
pub data Clip {
  move: MoveNumber,
  // The effect's position in its move.
  index: Size,
  // The effect, just as it was reported.
  effect: Effect,
  // Whether it's being played from its end toward its start, because its move was undone.
  is_backward: Bool = false,
}

pub type CueKind =
  // Begin the effect's animation.
  | start
  // Play the effect's sound. An effect that plays backward has none.
  | sound
  // An animation that was playing now goes backward from where it is.
  | turn_around
  // The animation is over.
  | finish
  // The effect will never start, because of a hurry or an undo, or because its bump is too late.
  | drop

pub data Cue { kind: CueKind, clip: Clip }

// Says whether an effect is something that a key press did directly, and can't be decoration.
pub spec fn Clip.is_direct(self) -> Bool {
  @effect.causes.is_empty() and not (@effect.is_decoration and @effect.motions.is_empty())
}

// Says whether the game reported one effect as a cause of another, and neither is being undone.
pub spec fn is_cause(cause: Clip, later: Clip) -> Bool {
  is_same_move = cause.move == later.move and not cause.is_backward and not later.is_backward
  is_same_move and cause.index != later.index and later.effect.causes.has(cause.index)
}

// Says whether an effect has a moment that comes before its cause's end.
pub spec fn is_partway(cause: Clip, later: Clip) -> Bool {
  later.effect.starts_partway(cause.index, cause.effect.duration)
}

// Says whether one effect is from an earlier move than another, and neither is being undone.
pub spec fn is_earlier_move(a: Clip, b: Clip) -> Bool {
  a.move < b.move and not a.is_backward and not b.is_backward
}
