// Takes a move back. lingering.stet has the limit on how long its decoration may go on.

part of timeline

// Undoes a move, given its steps and when they were to play. It has to be the latest that hasn't
// been undone. What's waiting is dropped, what's playing turns around, and what has finished is
// scheduled backward.
pub fn Timeline.rewind(edit self, move: MoveNumber, steps: [Step], spans: [Span]) -> List<Cue> {
  proved require are_times(spans), has_no_lingering_decoration(@entries, @now)
  proved require every a in steps {
    every b in steps { a.move_has_moments == b.move_has_moments }
  }

  proved require every step in steps {
    step.clip.move == move and (step.clip.index < spans.size or not step.move_has_moments)
  }

  claim every entry in @entries {
    entry.step.clip.is_backward or ((old @entries).has(entry) and not entry.is_forward_in(move))
  }

  claim every entry in @entries { entry.age == 0s or (old @entries).has(entry) }
  claim every entry in old @entries {
    if not entry.is_forward_in(move) {
      @entries.has(entry)
    } else if entry.has_started {
      @has_turned_around(entry)
    }
  }

  claim has_no_lingering_decoration(@entries, @now)
  claim begins_in_order_unless_turned_around(@entries, old @entries, move)
  claim every cue in result { cue.kind is :drop | :turn_around }
  claim every entry in old @entries {
    not entry.is_forward_in(move) or result.has(entry.undo_cue())
  }

  unfinished = @withdraw(move)
  finished = finished_backward(steps, unfinished)
  cues = if finished.any(step => step.move_has_moments) {
    @rewind_film(finished, unfinished, spans)
  } else {
    @rewind_plain(finished, unfinished)
  }

  proof others_leave_none_lingering(old @entries, @entries, @now)
  spec scheduled = self
  @end_lingering_decoration(move, unfinished)
  proof ending_keeps_the_rest(scheduled, self, move)
  cues
}

// In a move with no moment, what has finished goes back once its pieces and cells are free, and its
// effects have gone back.
inline fn Timeline.rewind_plain(
  edit self,
  take finished: List<Step>,
  unfinished: [Entry],
) -> List<Cue> {
  // This comes first, since waiting for a step of the same move isn't a backlog.
  ready_at = @ready_at(finished)
  cues = @turn_around_or_drop(unfinished)
  @schedule(finished, ready_at)
  cues
}

// A film that turns anything but decoration around has begun already. If the rest of it waited for
// earlier key presses to begin, it would fall out of step (rule 8).
inline fn Timeline.rewind_film(
  edit self,
  take finished: List<Step>,
  unfinished: [Entry],
  spans: [Span],
) -> List<Cue> {
  has_begun = unfinished.any(entry => entry.has_started and not entry.step.counts_as_decoration)
  ready_at = @ready_at(finished, begins_in_order: not has_begun)
  cues = @turn_around_or_drop(unfinished)
  @schedule_film(finished, spans, unfinished, ready_at, begins_in_order: not has_begun)
  cues
}

// Removes and returns the steps of a move that are still going forward.
fn Timeline.withdraw(edit self, move: MoveNumber) -> List<Entry> {
  claim @now == old @now
  claim result == (old @entries).filter(entry => entry.is_forward_in(move))
  claim @entries == (old @entries).filter(entry => not entry.is_forward_in(move))

  withdrawn = @entries.filter(entry => entry.is_forward_in(move))
  if not withdrawn.is_empty() {
    @entries.retain(entry => not entry.is_forward_in(move))
    @summary = Summary.of(@entries)
    @held_up = held_up_in(@entries, @now)
  }

  withdrawn
}

// Returns the steps that undo what a move has finished, apart from its decoration.
fn finished_backward(steps: [Step], unfinished: [Entry]) -> List<Step> {
  claim every step in result {
    step.clip.is_backward and not step.counts_as_decoration and any forward in steps {
      forward.clip.move == step.clip.move
        and forward.clip.index == step.clip.index
        and forward.move_has_moments == step.move_has_moments
    }
  }

  indexes = Set.of(unfinished.map(entry => entry.step.clip.index))
  var finished = List<Step>()
  for step in reverse steps {
    if not step.counts_as_decoration and not indexes.has(step.clip.index) {
      finished.push(step.backward())
    }
  }

  finished
}

fn Timeline.turn_around_or_drop(edit self, unfinished: [Entry]) -> List<Cue> {
  proved require every entry in unfinished {
    entry.is_timely(@now) and not entry.step.clip.is_backward
  }

  proved require every j in 0..unfinished.size {
    every i in 0..j { may_follow(unfinished[i], unfinished[j]) }
  }

  claim @now == old @now
  claim is_extended_by_turning_around(@entries, old @entries, unfinished, @now)
  claim every entry in unfinished { result.has(entry.undo_cue()) }
  claim every cue in result { cue.kind is :drop | :turn_around }

  // Any related step of an earlier key press had finished when this one started. Any of a later
  // move was still waiting for it, and so has been dropped and not reversed.
  for at, entry in unfinished {
    invariant every done in unfinished[..at] {
      every key in done.step.holds { not (done.has_started and @summary.held_until.has(key)) }
    }

    if entry.has_started and entry.step.holds.any(key => @summary.held_until.has(key)) {
      panic("nothing holds up a step that's playing")
    }
  }

  var cues = List<Cue>()
  for at, entry in reverse unfinished {
    invariant every i in 0..at {
      every other in @entries {
        not unfinished[i].has_started or allows_turning_around(other.step, unfinished[i].step)
      }
    }

    cues.push(if entry.has_started { @turn_around(entry) } else { entry.cue(:drop) })
  }

  cues
}

fn Timeline.turn_around(edit self, entry: Entry) -> Cue {
  proved require entry.start <= @now
  proved require every other in @entries { allows_turning_around(other.step, entry.step) }
  claim @now == old @now
  claim result == Cue { kind: :turn_around, clip: Clip { ..entry.step.clip, is_backward: true } }
  claim @entries.last() is some(turned)
    and turned.is_turned_around_from(entry, @now)
    and @entries == old @entries + [turned]
    and turned.step == entry.step.backward()

  step = entry.step.backward()
  end = @now + (@now - entry.start)
  turned = Entry { step, ready_at: @now, start: @now, end, has_started: true, is_opening: false }
  @push(turned)
  turned.cue(:turn_around)
}

// The rest is only for claims.

pub spec fn Entry.undo_cue(self) -> Cue {
  if @has_started {
    Cue { kind: :turn_around, clip: Clip { ..@step.clip, is_backward: true } }
  } else {
    Cue { kind: :drop, clip: @step.clip }
  }
}

// Says whether this entry plays another backward, from where that had got to.
pub spec fn Entry.is_turned_around_from(self, entry: Entry, now: Duration) -> Bool {
  @has_started
    and @step.clip == Clip { ..entry.step.clip, is_backward: true }
    and @step.counts_as_decoration == entry.step.counts_as_decoration
    and @end == now + (now - entry.start)
    and @age == 0s
}

spec fn is_turned_around_from_any(turned: Entry, unfinished: [Entry], now: Duration) -> Bool {
  any entry in unfinished {
    entry.has_started and turned.is_turned_around_from(entry, now)
  }
}

// Says whether an entry is going back from where it had got to. Decoration that would get back too
// late has nowhere left to go.
pub spec fn Timeline.has_turned_around(self, entry: Entry) -> Bool {
  clip = Clip { ..entry.step.clip, is_backward: true }
  back_at = @now + (@now - entry.start)
  would_linger = entry.step.counts_as_decoration and @would_linger_at(back_at, clip.move)
  any turned in @entries {
    turned.has_started
      and turned.step.clip == clip
      and turned.end == (if would_linger { @now } else { back_at })
      and turned.age == 0s
  }
}

// Says whether a queue is an earlier one, plus those of some entries that were playing, turned
// around.
spec fn is_extended_by_turning_around(
  after: [Entry],
  before: [Entry],
  unfinished: [Entry],
  now: Duration,
) -> Bool {
  (every kept in before { after.has(kept) })
    and (every entry in unfinished {
      not entry.has_started or any turned in after { turned.is_turned_around_from(entry, now) }
    })
    and every kept in after {
      before.has(kept) or is_turned_around_from_any(kept, unfinished, now)
    }
}

// Says whether a step can turn around while another is in the queue.
spec fn allows_turning_around(other: Step, step: Step) -> Bool {
  is_going_back_too = other.clip.is_backward
    and other.clip.move == step.clip.move
    and (other.move_has_moments or step.move_has_moments)
  (every key in step.holds { not other.holds.has(key) })
    or (is_going_back_too and not move_same_piece(other.clip.effect, step.clip.effect))
}

// Says whether an undo begins in order, unless it has turned around something other than
// decoration.
pub spec fn begins_in_order_unless_turned_around(
  after: [Entry],
  before: [Entry],
  move: MoveNumber,
) -> Bool {
  has_begun = any entry in before {
    entry.is_forward_in(move) and entry.has_started and not entry.step.counts_as_decoration
  }

  has_begun or every entry in after {
    entry.begins_in_order or entry.has_started or before.has(entry)
  }
}
