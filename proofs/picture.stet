// What the proofs about poses need on the way.

part of picture

spec fn position_of(piece: Piece, board: Board, lagging: Map<Piece, Position?>) -> Position? {
  if lagging.get(piece) is some(place) { return place }
  cell = try board.cell_of(piece)
  Position.resting(cell)
}

spec fn are_distinct(poses: [Pose]) -> Bool {
  every j in 0..poses.size {
    every i in 0..j { poses[i].piece != poses[j].piece }
  }
}

// A playing effect is the first in the queue to move each of its pieces.
pub proof fn playing_pieces_move(shown: [Pose], board: Board, timeline: Timeline) {
  require every pose in shown { is_shown_right(pose.position, pose.piece, board, timeline) }
  require every piece: Piece {
    is_shown_right(none, piece, board, timeline) or any pose in shown { pose.piece == piece }
  }

  claim every entry in timeline.entries {
    every motion in entry.step.clip.effect.motions {
      not entry.has_started or any pose in shown {
        pose.piece == motion.piece and is_position_in(pose.position, entry, motion, timeline.now)
      }
    }
  }

  prove every at, entry in timeline.entries {
    every motion in entry.step.clip.effect.motions {
      if entry.has_started {
        is_unmoved_before(timeline.entries, at, motion.piece)
          and not is_shown_right(none, motion.piece, board, timeline)
      }
    }
  }
}
