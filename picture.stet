// What to draw in this frame. It's worked out afresh from the board and the queue, so there's no
// second copy of the pieces' cells that could drift from the game's.

part proofs/picture

import ./board { Board }
import ./cues { Clip }
import ./effects { Cell, Motion, Piece }
import ./timeline { Entry, Timeline }

// An effect that's playing.
pub data Animation {
  clip: Clip,
  // From 0 at its start to 1 at its end, so it falls while the effect plays backward. Any easing is
  // up to the game.
  progress: F64,
}

// A piece on its way between two cells.
pub data Travel {
  from: Cell?,
  to: Cell?,
  // 0 at `from`, and 1 at `to`. On an undo those stay as they were reported, and this falls.
  progress: F64,
  // The effect's number for what to draw.
  animation: Int,
}

pub type Position = resting(Cell) | moving(Travel)

// Where to draw a piece.
pub data Pose { piece: Piece, position: Position }

pub fn animations(timeline: Timeline) -> List<Animation> {
  timeline.entries
    .filter(entry => entry.has_started)
    .map(entry => Animation { clip: entry.step.clip, progress: progress(entry, timeline.now) })
}

pub fn poses(board: Board, timeline: Timeline) -> List<Pose> {
  claim every pose in result { is_shown_right(pose.position, pose.piece, board, timeline) }
  claim every piece: Piece {
    is_shown_right(none, piece, board, timeline) or any pose in result { pose.piece == piece }
  }

  claim every j in 0..result.size {
    every i in 0..j { result[i].piece < result[j].piece }
  }

  lagging = lagging_pieces(timeline)
  in_view(board, lagging)
}

// Returns the poses of the lagging pieces, and of the others that are on the board.
fn in_view(board: Board, lagging: Map<Piece, Position?>) -> List<Pose> {
  claim every pose in result {
    identical(position_of(pose.piece, board, lagging), some(pose.position))
  }

  claim every piece: Piece {
    position_of(piece, board, lagging) is none or any pose in result { pose.piece == piece }
  }

  claim every j in 0..result.size {
    every i in 0..j { result[i].piece < result[j].piece }
  }

  var shown = List<Pose>()
  for piece, cell in board.cells {
    invariant are_distinct(shown)
    invariant every pose in shown { not lagging.has(pose.piece) and not _rest.has(pose.piece) }
    invariant every done: Piece {
      not board.cells.has(done)
        or _rest.has(done)
        or lagging.has(done)
        or any pose in shown { pose.piece == done }
    }

    if not lagging.has(piece) { shown.push(Pose { piece, position: :resting(cell) }) }
  }

  for piece, place in lagging {
    invariant are_distinct(shown)
    invariant every pose in shown { not _rest.has(pose.piece) }
    invariant every done: Piece {
      position_of(done, board, lagging) is none
        or _rest.has(done)
        or any pose in shown { pose.piece == done }
    }

    if place is some(position) { shown.push(Pose { piece, position }) }
  }

  shown.sort_by_int(pose => pose.piece)
  shown
}

// Returns the pieces that have a motion in the queue, each where the first such motion has it.
// That's none for a piece that's waiting to appear.
fn lagging_pieces(timeline: Timeline) -> Map<Piece, Position?> {
  spec queue = timeline.entries
  claim every piece: Piece {
    result.has(piece) != is_unmoved_before(queue, queue.size, piece)
  }

  claim every piece, position in result {
    follows_first_motion(position, piece, queue, timeline.now)
  }

  var positions = Map<Piece, Position?>()
  for at, entry in timeline.entries {
    invariant every piece, position in positions {
      follows_first_motion(position, piece, queue, timeline.now)
    }

    effect = entry.step.clip.effect
    for done, motion in effect.motions {
      invariant every piece: Piece {
        positions.has(piece)
          == (not is_unmoved_before(queue, at, piece)
            or any earlier in effect.motions[..done] { earlier.piece == piece })
      }

      if positions.has(motion.piece) { continue }
      positions[motion.piece] = if entry.has_started {
        Position.moving(Travel {
          from: motion.from,
          to: motion.to,
          progress: progress(entry, timeline.now),
          animation: effect.animation,
        })
      } else {
        origin = if entry.step.clip.is_backward { motion.to } else { motion.from }
        origin.map(cell => Position.resting(cell))
      }
    }
  }

  positions
}

// An effect that takes no time starts and finishes in one call, so it never gets here.
fn progress(entry: Entry, now: Duration) -> F64 {
  played = if entry.step.clip.is_backward { entry.end - now } else { now - entry.start }
  F64(played.micros()) / F64(entry.step.clip.effect.duration.micros())
}

// Says whether a piece is shown where its first motion in the queue has it, or else on the board.
pub spec fn is_shown_right(
  position: Position?,
  piece: Piece,
  board: Board,
  timeline: Timeline,
) -> Bool {
  queue = timeline.entries
  if is_unmoved_before(queue, queue.size, piece) {
    if board.cell_of(piece) is some(reported) {
      position is some(:resting(cell)) and cell == reported
    } else {
      position is none
    }
  } else {
    follows_first_motion(position, piece, queue, timeline.now)
  }
}

spec fn follows_first_motion(
  position: Position?,
  piece: Piece,
  queue: [Entry],
  now: Duration,
) -> Bool {
  every at, entry in queue {
    every motion in entry.step.clip.effect.motions {
      if motion.piece == piece and is_unmoved_before(queue, at, piece) {
        is_position_in(position, entry, motion, now)
      }
    }
  }
}

// Where a piece belongs while this is its first motion in the queue. That's on its way if the
// effect is playing, and otherwise where the effect will take it from.
spec fn is_position_in(position: Position?, entry: Entry, motion: Motion, now: Duration) -> Bool {
  if entry.has_started {
    position is some(:moving(travel))
      and travel.from == motion.from
      and travel.to == motion.to
      and travel.animation == entry.step.clip.effect.animation
      and identical(travel.progress, progress(entry, now))
  } else if (if entry.step.clip.is_backward { motion.to } else { motion.from }) is some(origin) {
    position is some(:resting(cell)) and cell == origin
  } else {
    position is none
  }
}

// Says whether nothing ahead of a position in the queue moves a piece.
spec fn is_unmoved_before(queue: [Entry], at: Int, piece: Piece) -> Bool {
  every i in 0..at { not moves(queue[i], piece) }
}

spec fn moves(entry: Entry, piece: Piece) -> Bool {
  any motion in entry.step.clip.effect.motions { motion.piece == piece }
}
