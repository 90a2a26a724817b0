// Decides which effects are related. A step waits for each earlier step that holds one of the keys
// that it needs, and any two steps that aren't linked in that way may play together.

import ./cues { Clip, MoveNumber }
import ./effects { Cell, Effect, Piece }

pub type Key = piece(Piece) | cell(Cell) | effect(MoveNumber, Int)

pub type Step {
  pub readonly clip: Clip,
  pub readonly is_droppable: Bool,
  pub readonly needs: List<Key>,
  pub readonly holds: List<Key>,
}
  // Only decoration that moves nothing can be dropped.
  claim if @is_droppable {
    @clip.effect.is_decoration and @clip.effect.motions.is_empty()
  }
  // So any two steps that move the same piece are linked.
  claim every motion in @clip.effect.motions {
    @needs.has(:piece(motion.piece)) and @holds.has(:piece(motion.piece))
  }

pub spec fn is_linked(earlier: Step, later: Step) -> Bool {
  any key in later.needs { earlier.holds.has(key) }
}

pub fn forward(move: MoveNumber, effects: [Effect]) -> List<Step> {
  causes = Set.of(effects.flat_map(effect => effect.causes))
  var steps = List<Step>()
  for index, effect in effects {
    subjects = subjects_of(effect)
    is_droppable = effect.is_decoration and effect.motions.is_empty() and not causes.has(index)
    steps.push(Step {
      clip: Clip { move, index, effect },
      is_droppable,
      needs: subjects + effect.causes.map(cause => Key.effect(move, cause)),
      holds: if is_droppable { [] } else { subjects + [Key.effect(move, index)] },
    })
  }

  steps
}

// Returns the step that undoes this one. Going backward, a cause waits for its effects, so the two
// lists of keys change places. Decoration only goes backward when it turns around, which can't
// wait.
pub fn Step.backward(self) -> Step {
  Step {
    clip: Clip { ..@clip, is_backward: true },
    is_droppable: @is_droppable,
    needs: @holds,
    holds: if @is_droppable { [] } else { @needs },
  }
}

// Returns every piece and cell that an effect involves.
fn subjects_of(effect: Effect) -> List<Key> {
  claim every motion in effect.motions { result.has(:piece(motion.piece)) }

  var keys = effect.motions.map(motion => Key.piece(motion.piece))
  for motion in effect.motions {
    if motion.from is some(cell) { keys.push(:cell(cell)) }
    if motion.to is some(cell) { keys.push(:cell(cell)) }
  }

  for piece in effect.pieces { keys.push(:piece(piece)) }
  for cell in effect.cells { keys.push(:cell(cell)) }
  keys
}
