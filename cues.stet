// What the library tells the game to show and to play.

import ./effects { Effect }

// A level's moves are numbered from 0, in the order that they were reported.
pub type MoveNumber = Int

// An effect that's being shown.
pub data Clip {
  move: MoveNumber,
  // The effect's position in its move.
  index: Size,
  // The effect, just as it was reported.
  effect: Effect,
}

pub type CueKind =
  // Begin the effect's animation.
  | start
  // Play the effect's sound.
  | sound
  // The animation is over.
  | finish
  // The effect will never start.
  | drop

pub data Cue { kind: CueKind, clip: Clip }
