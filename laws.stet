// Facts that no single call can claim. Nothing calls these functions, which are here to be proved.

part of conductor

// Rule 3. An undo puts back the cells and the history that its move found, however much of the move
// has been shown.
pub fn undo_takes_back_a_move(edit conductor: Conductor, effects: [Effect], elapsed: Duration) {
  claim if succeeds {
    identical(conductor.history, old conductor.history) and every piece: Piece {
      conductor.board.cell_of(piece) == (old conductor.board).cell_of(piece)
    }
  }

  _ = conductor.report(effects)
  _ = conductor.advance(elapsed)
  _ = conductor.undo()
}

// Rule 2. Effects that involve the same piece or cell take turns, unless one of them is decoration.
// `report` has the claim for two of one move that has moments.
pub proof fn related_effects_take_turns(queue: Timeline, i: Size, j: Size) {
  require i < j < queue.entries.size

  spec earlier = queue.entries[i]
  spec later = queue.entries[j]

  require not earlier.step.counts_as_decoration, not later.step.counts_as_decoration
  require not timeline.share_moments(earlier.step, later.step)

  claim if are_related(earlier.step.clip.effect, later.step.clip.effect) {
    steps.is_linked(earlier.step, later.step)
      and earlier.end <= later.start
      and not later.has_started
  }
}
