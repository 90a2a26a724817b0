// What to draw in this frame. It's worked out afresh from the board and the queue, so there's no
// second copy of the pieces' cells that could drift from the game's.

import ./board { Board }
import ./cues { Clip }
import ./effects { Cell, Piece }
import ./timeline { Entry, Timeline }

// An effect that's playing.
pub data Animation {
  clip: Clip,
  // From 0 at its start to 1 at its end, so it falls while the effect plays backward. Any easing is
  // up to the game.
  progress: F64,
}

// A piece on its way between two cells.
pub data Travel {
  from: Cell?,
  to: Cell?,
  // 0 at `from`, and 1 at `to`. On an undo those stay as they were reported, and this falls.
  progress: F64,
  // The effect's number for what to draw.
  animation: Int,
}

pub type Position = resting(Cell) | moving(Travel)

// Where to draw a piece.
pub data Pose { piece: Piece, position: Position }

pub fn animations(timeline: Timeline) -> List<Animation> {
  timeline.entries
    .filter(entry => entry.has_started)
    .map(entry => Animation { clip: entry.step.clip, progress: progress(entry, timeline.now) })
}

pub fn poses(board: Board, timeline: Timeline) -> List<Pose> {
  lagging = lagging_pieces(timeline)

  var shown = List<Pose>()
  for piece, cell in board.cells {
    if not lagging.has(piece) { shown.push(Pose { piece, position: :resting(cell) }) }
  }

  for piece, place in lagging {
    if place is some(position) { shown.push(Pose { piece, position }) }
  }

  shown.sort_by_int(pose => pose.piece)
  shown
}

// Returns the pieces that have a motion in the queue, each where the first such motion has it.
// That's none for a piece that's waiting to appear.
fn lagging_pieces(timeline: Timeline) -> Map<Piece, Position?> {
  var positions = Map<Piece, Position?>()
  for entry in timeline.entries {
    effect = entry.step.clip.effect
    for motion in effect.motions {
      if positions.has(motion.piece) { continue }
      positions[motion.piece] = if entry.has_started {
        Position.moving(Travel {
          from: motion.from,
          to: motion.to,
          progress: progress(entry, timeline.now),
          animation: effect.animation,
        })
      } else {
        origin = if entry.step.clip.is_backward { motion.to } else { motion.from }
        origin.map(cell => Position.resting(cell))
      }
    }
  }

  positions
}

// An effect that takes no time starts and finishes in one call, so it never gets here.
fn progress(entry: Entry, now: Duration) -> F64 {
  played = if entry.step.clip.is_backward { entry.end - now } else { now - entry.start }
  F64(played.micros()) / F64(entry.step.clip.effect.duration.micros())
}
