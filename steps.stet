// Decides which effects are related. A step waits for each earlier step that holds one of the keys
// that it needs, and any two steps that aren't linked in that way may play together. Within a move
// that has moments, overlap.stet lets some linked steps play together too.

import ./cues { Clip, MoveNumber, is_cause, is_earlier_move }
import ./effects {
  Cell, Effect, Piece, has_causes_first, has_moments, are_playable, are_short_enough, is_bump,
  counts_as_decoration,
}

pub type Key = piece(Piece) | cell(Cell) | effect(MoveNumber, Int)

pub type Step {
  pub readonly clip: Clip,
  // Whether its effect is marked as decoration, and the mark isn't ignored.
  pub readonly counts_as_decoration: Bool,
  // Whether its move is a bump, which is one whose steps are all decoration.
  pub readonly is_in_bump: Bool,
  // Whether any effect of its move has a moment.
  pub readonly move_has_moments: Bool,
  pub readonly needs: List<Key>,
  pub readonly holds: List<Key>,
}
  claim @clip.effect.is_playable()
  // The mark only counts on an effect that moves nothing.
  claim if @counts_as_decoration {
    @clip.effect.is_decoration and @clip.effect.motions.is_empty()
  }
  claim @counts_as_decoration or not @is_in_bump
  // Nothing that can be waited for is long enough to push the schedule to where times end.
  claim if @counts_as_decoration { @holds.is_empty() } else { @clip.effect.duration <= 1h }
  claim if @is_direct() {
    every key in @needs { key is not :effect(_, _) }
  }
  // So any two steps that move the same piece are linked.
  claim every motion in @clip.effect.motions {
    @needs.has(:piece(motion.piece)) and @holds.has(:piece(motion.piece))
  }
  // And so are any two that involve the same piece or cell, unless one is decoration.
  claim @counts_as_decoration
    or (has_subjects(@needs, @clip.effect) and has_subjects(@holds, @clip.effect))

spec fn has_subjects(keys: [Key], effect: Effect) -> Bool {
  (every piece: Piece { keys.has(:piece(piece)) == effect.involves_piece(piece) })
    and every cell: Cell { keys.has(:cell(cell)) == effect.involves_cell(cell) }
}

pub spec fn is_linked(earlier: Step, later: Step) -> Bool {
  any key in later.needs { earlier.holds.has(key) }
}

// Says whether a step is something that a key press did directly, and isn't decoration.
pub spec fn Step.is_direct(self) -> Bool {
  not @clip.is_backward and not @counts_as_decoration and @clip.effect.causes.is_empty()
}

// Says whether a step is part of an undo that's played like a film in reverse.
pub spec fn Step.is_in_film(self) -> Bool { @clip.is_backward and @move_has_moments }

// Moves come in the order that they were made. An effect comes after its cause and is linked to it,
// and the cause isn't decoration.
pub spec fn is_in_order(earlier: Step, later: Step) -> Bool {
  is_secured = is_linked(earlier, later) and not earlier.counts_as_decoration
  keeps_causes = is_secured or not is_cause(earlier.clip, later.clip)
  keeps_causes
    and not is_cause(later.clip, earlier.clip)
    and not is_earlier_move(later.clip, earlier.clip)
}

pub spec fn are_in_order(steps: [Step]) -> Bool {
  every j in 0..steps.size {
    every i in 0..j { is_in_order(steps[i], steps[j]) }
  }
}

pub fn forward(move: MoveNumber, effects: [Effect]) -> List<Step> {
  proved require are_playable(effects), are_short_enough(effects)
  claim result.size == effects.size
  claim every i in 0..result.size {
    result[i].clip == Clip { move, index: i, effect: effects[i] }
      and result[i].counts_as_decoration == counts_as_decoration(effects, i)
      and result[i].move_has_moments == has_moments(effects)
  }

  claim if has_causes_first(effects) { are_in_order(result) }
  claim if has_causes_first(effects) {
    every step in result { step.is_in_bump == is_bump(effects) }
  }

  causes = Set.of(effects.flat_map(effect => effect.causes))
  is_in_bump = causes.is_empty() and effects.all(effect => effect.may_be_decoration())
  move_has_moments = has_moments(effects)
  List.filled_by(effects.size, index => {
    Step.new(move, index, effects[index], causes.has(index), is_in_bump, move_has_moments)
  })
}

fn Step.new(
  move: MoveNumber,
  index: Size,
  effect: Effect,
  causes_another: Bool,
  is_in_bump: Bool,
  move_has_moments: Bool,
) -> Step {
  proved require effect.is_playable()
  proved require if effect.duration > 1h or is_in_bump {
    effect.may_be_decoration() and not causes_another
  }

  claim result.clip == Clip { move, index, effect }
  claim every cause in effect.causes { result.needs.has(:effect(move, cause)) }
  claim if causes_another {
    not result.counts_as_decoration and result.holds.has(:effect(move, index))
  }

  subjects = subjects_of(effect)
  counts_as_decoration = effect.may_be_decoration() and not causes_another
  Step {
    clip: Clip { move, index, effect },
    counts_as_decoration,
    is_in_bump,
    move_has_moments,
    needs: subjects + effect.causes.map(cause => Key.effect(move, cause)),
    holds: if counts_as_decoration { [] } else { subjects + [Key.effect(move, index)] },
  }
}

// Returns the step that undoes this one. Going backward, a cause waits for its effects, so the two
// lists of keys change places. Decoration only goes backward when it turns around, which can't
// wait.
pub fn Step.backward(self) -> Step {
  Step {
    clip: Clip { ..@clip, is_backward: true },
    counts_as_decoration: @counts_as_decoration,
    is_in_bump: @is_in_bump,
    move_has_moments: @move_has_moments,
    needs: @holds,
    holds: if @counts_as_decoration { [] } else { @needs },
  }
}

// Returns every piece and cell that an effect involves.
fn subjects_of(effect: Effect) -> List<Key> {
  claim every motion in effect.motions { result.has(:piece(motion.piece)) }
  claim has_subjects(result, effect)
  claim every key in result { key is not :effect(_, _) }

  var keys = effect.motions.map(motion => Key.piece(motion.piece))
  for at, motion in effect.motions {
    invariant every cell: Cell {
      keys.has(:cell(cell))
        == any done in effect.motions[..at] { done.from == cell or done.to == cell }
    }

    if motion.from is some(cell) { keys.push(:cell(cell)) }
    if motion.to is some(cell) { keys.push(:cell(cell)) }
  }

  for piece in effect.pieces { keys.push(:piece(piece)) }
  for cell in effect.cells { keys.push(:cell(cell)) }
  keys
}
