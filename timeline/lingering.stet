// Rule 10. Decoration that turns around goes back for as long as it has played, and a glow may have
// played for hours. It lingers if it would outlast the rest of its undo by over a second.

part of timeline

// How long an undone move's decoration may outlast the rest of its undo.
const max_linger = 1s

// Ends at once the decoration of an undo that would linger, given what its move hadn't finished.
fn Timeline.end_lingering_decoration(edit self, move: MoveNumber, unfinished: [Entry]) {
  proved require every entry in @entries {
    not entry.lingers(@entries, @now)
      or (entry.is_decoration_turned_around_in(move)
        and is_turned_around_from_any(entry, unfinished, @now))
  }

  claim @has_ended_lingering(old self, move)

  // Most undos turn no decoration around, and needn't go over the queue.
  if not unfinished.any(entry => entry.has_started and entry.step.counts_as_decoration) { return }

  var rest_end = @now
  for entry in @entries {
    if entry.is_backward_in(move) and not entry.step.counts_as_decoration {
      rest_end = max(rest_end, entry.end)
    }
  }

  for at, edit entry in @entries {
    invariant @entries.size == (old @entries).size and every i, before in old @entries {
      is_ended = i < at
        and before.is_decoration_turned_around_in(move)
        and before.end > rest_end + max_linger
      @entries[i] == if is_ended { Entry { ..before, end: @now } } else { before }
    }

    if entry.is_decoration_turned_around_in(move) and entry.end > rest_end + max_linger {
      entry.end = @now
    }
  }
}

fn Entry.is_backward_in(self, move: MoveNumber) -> Bool {
  @step.clip.move == move and @step.clip.is_backward
}

fn Entry.is_decoration_turned_around_in(self, move: MoveNumber) -> Bool {
  @is_backward_in(move) and @has_started and @step.counts_as_decoration
}

// The rest is only for claims.

pub spec fn has_no_lingering_decoration(queue: [Entry], now: Duration) -> Bool {
  every entry in queue { not entry.lingers(queue, now) }
}

// Says whether this is undone decoration that ends over a second after now, and after the rest of
// its undo.
spec fn Entry.lingers(self, queue: [Entry], now: Duration) -> Bool {
  @step.counts_as_decoration
    and @step.clip.is_backward
    and @end > now + 1s
    and every other in queue {
      not is_same_press(other.step, @step)
        or other.step.counts_as_decoration
        or @end > other.end + 1s
    }
}

// Says whether a time is over a second after now, and after all of a move's undo but decoration.
spec fn Timeline.would_linger_at(self, time: Duration, move: MoveNumber) -> Bool {
  time > @now + 1s and every other in @entries {
    other.step.counts_as_decoration or not other.is_backward_in(move) or time > other.end + 1s
  }
}
