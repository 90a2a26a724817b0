// Rule 10. Decoration that turns around goes back for as long as it has played, and a glow may have
// played for hours. It lingers if it would outlast the rest of its undo by over a second.

part of timeline

// How long an undone move's decoration may outlast the rest of its undo.
const max_linger = 1s

// Ends at once the decoration of an undo that would get back too long after the rest of it.
fn Timeline.end_lingering_decoration(edit self, move: MoveNumber) {
  claim @has_ended_lingering(old self, move)

  var rest_end = @now
  for entry in @entries {
    if entry.is_backward_in(move) and not entry.step.counts_as_decoration {
      rest_end = max(rest_end, entry.end)
    }
  }

  for at, edit entry in @entries {
    invariant @entries.size == (old @entries).size and every i, before in old @entries {
      is_ended = i < at
        and before.is_decoration_turned_around_in(move)
        and before.end > rest_end + max_linger
      @entries[i] == if is_ended { Entry { ..before, end: @now } } else { before }
    }

    if entry.is_decoration_turned_around_in(move) and entry.end > rest_end + max_linger {
      entry.end = @now
    }
  }
}

fn Entry.is_backward_in(self, move: MoveNumber) -> Bool {
  @step.clip.move == move and @step.clip.is_backward
}

fn Entry.is_decoration_turned_around_in(self, move: MoveNumber) -> Bool {
  @is_backward_in(move) and @has_started and @step.counts_as_decoration
}

// The rest is only for claims.

pub spec fn has_no_lingering_decoration(queue: [Entry], now: Duration) -> Bool {
  every entry in queue { entry.is_brief(queue, now) }
}

// Says whether undone decoration ends within a second of now, or of the rest of its undo.
pub spec fn Entry.is_brief(self, queue: [Entry], now: Duration) -> Bool {
  not (@step.counts_as_decoration and @step.clip.is_backward)
    or @end <= now + 1s
    or any other in queue {
      is_same_press(other.step, @step)
        and not other.step.counts_as_decoration
        and @end <= other.end + 1s
    }
}

// Says whether a time is over a second after now, and after all of a move's undo but decoration.
spec fn Timeline.outlasts_undo(self, time: Duration, move: MoveNumber) -> Bool {
  time > @now + 1s and every other in @entries {
    other.step.counts_as_decoration or not other.is_backward_in(move) or time > other.end + 1s
  }
}
