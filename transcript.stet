// The rules as the game sees them, in the transcript of every cue that it has been given. Only
// proofs use this module.

part proofs/transcript

import ./cues { Clip, Cue, MoveNumber, is_cause, is_earlier_move, is_partway }
import ./effects { Effect, move_same_piece }
import ./timeline { Entry, Timeline, are_cues_until, is_played_until }

// Rule 1. An effect starts forward only after each of its causes has played forward to its finish,
// or has started if the effect has a moment before its end.
pub spec fn has_starts_after_causes(transcript: [Cue]) -> Bool {
  every j, cue in transcript {
    if cue.kind is :start and not cue.clip.is_backward {
      every cause in cue.clip.effect.causes {
        any k in 0..j { lets_start(transcript[k], cue.clip, cause) }
      }
    }
  }
}

// Rule 2. If two effects that move the same piece start, the first one finishes in between. It may
// have turned around by then.
pub spec fn has_one_movement_at_a_time(transcript: [Cue]) -> Bool {
  every j in 0..transcript.size {
    every i in 0..j {
      (first, second) = (transcript[i], transcript[j])
      if first.kind is :start
          and second.kind is :start
          and move_same_piece(first.clip.effect, second.clip.effect) {
        any k in i + 1..j { is_finish(transcript[k], first.clip) }
      }
    }
  }
}

// Rule 4. Once any effect of a move has started, nothing that an earlier move did directly starts.
pub spec fn has_moves_in_order(transcript: [Cue]) -> Bool {
  every j in 0..transcript.size {
    every i in 0..j {
      (first, second) = (transcript[i], transcript[j])
      if first.kind is :start and second.kind is :start and second.clip.is_direct() {
        not is_earlier_move(second.clip, first.clip)
      }
    }
  }
}

spec fn lets_start(cue: Cue, later: Clip, cause: Int) -> Bool {
  (cue.kind is :finish or (cue.kind is :start and is_partway(cue.clip, later)))
    and cue.clip.move == later.move
    and cue.clip.index == cause
    and not cue.clip.is_backward
}

spec fn is_finish(cue: Cue, clip: Clip) -> Bool {
  cue.kind is :finish and is_same_effect(cue.clip, clip)
}

spec fn is_same_effect(a: Clip, b: Clip) -> Bool {
  a.move == b.move and a.index == b.index and a.effect == b.effect
}

// The rest ties the transcript to the queue, so that the next frame keeps those rules too.

// Each cause of a queued effect has had the cue that it waits for, or is queued and has that to
// come.
pub spec fn accounts_for_causes(transcript: [Cue], queue: [Entry]) -> Bool {
  every entry in queue {
    clip = entry.step.clip
    every cause in clip.effect.causes {
      clip.is_backward
        or (any cue in transcript { lets_start(cue, clip, cause) })
        or any other in queue {
          other.step.clip.index == cause
            and is_cause(other.step.clip, clip)
            and not (other.has_started and is_partway(other.step.clip, clip))
        }
    }
  }
}

// Each effect that has started has finished since, or is playing.
pub spec fn accounts_for_starts(transcript: [Cue], queue: [Entry]) -> Bool {
  every i, cue in transcript {
    if cue.kind is :start {
      (any k in i + 1..transcript.size { is_finish(transcript[k], cue.clip) })
        or is_playing(cue.clip, queue)
    }
  }
}

pub spec fn is_playing(clip: Clip, queue: [Entry]) -> Bool {
  any entry in queue { entry.has_started and is_same_effect(entry.step.clip, clip) }
}

// No move that has yet to begin has been overtaken, whether it's queued or has yet to be reported.
pub spec fn accounts_for_moves(transcript: [Cue], queue: [Entry], next_move: MoveNumber) -> Bool {
  every cue in transcript {
    if cue.kind is :start and not cue.clip.is_backward {
      cue.clip.move < next_move and every entry in queue {
        entry.has_started
          or not (entry.step.is_direct() and is_earlier_move(entry.step.clip, cue.clip))
      }
    }
  }
}
