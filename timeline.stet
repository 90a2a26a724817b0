// The queue. Each step is given its start and its end when it's added, and a playhead moves over
// those. All times here are at normal speed, and count from when the queue was last empty.

part timeline/scheduling, timeline/undoing, timeline/lingering, timeline/dropping
part timeline/playing, timeline/events, timeline/backlogs, timeline/summary
part proofs/backlogs, proofs/events, proofs/lingering

import ./chains { is_in_chain }
import ./cues { Clip, Cue, CueKind, MoveNumber, is_cause, is_earlier_move, is_partway }
import ./effects {
  Effect, are_related, has_causes_first, has_moments, has_moments_in_causes, move_same_piece,
}
import ./film
import ./hurry { Hurry, Speed, Wait, frame_keeps_need, is_reached }
import ./overlap { Movements, Span, are_times }
import ./steps { Key, Step, are_in_order, is_in_order, is_linked }

pub data Entry {
  step: Step,
  // When it has no earlier key press left to wait for. Its key press's backlog ends at the latest
  // of these. Decoration adds nothing to a backlog, so for that it's when the key was pressed.
  ready_at: Duration,
  start: Duration,
  end: Duration,
  // Whether the game has had its cue to start.
  has_started: Bool = false,
  // Whether this is one of the steps that its move begins with, and not one that follows from them.
  is_opening: Bool,
  // Whether it waits for earlier key presses to begin. An undo that has begun already doesn't.
  begins_in_order: Bool = true,
  // How long ago its key was pressed. This alone is on the game's clock.
  age: Duration = 0s,
}

fn Entry.cue(self, kind: CueKind) -> Cue { Cue { kind, clip: @step.clip } }

fn Entry.is_forward_in(self, move: MoveNumber) -> Bool {
  @step.clip.move == move and not @step.clip.is_backward
}

pub type Timeline {
  pub readonly now: Duration = 0s,
  // The steps that haven't finished, in the order that they were added.
  pub readonly entries: List<Entry> = [],
  summary: Summary = Summary {},
  // The key presses whose backlogs aren't over.
  held_up: List<HeldUpPress> = [],
}
  claim @now >= 0s
  claim are_held_up_in(@held_up, @entries, @now)
  claim every entry in @entries { @summary.covers(entry) }
  claim every entry in @entries { entry.is_timely(@now) and entry.age >= 0s }
  claim every entry in @entries { entry.ready_at <= entry.start }
  claim every entry in @entries {
    entry.ready_at <= @now or not entry.step.counts_as_decoration
  }
  claim every entry in @entries { entry.begins_in_order or entry.step.is_in_film() }
  // An effect that's playing backward may have turned around, and so be shorter.
  claim every entry in @entries {
    entry.is_whole() or (entry.has_started and entry.step.clip.is_backward)
  }
  claim every entry in @entries {
    if entry.step.is_direct() { entry.is_opening }
  }
  claim every j in 0..@entries.size {
    every i in 0..j { may_follow(@entries[i], @entries[j]) }
  }
  claim every j in 0..@entries.size {
    every i in 0..j { counts_wait(@entries[i], @entries[j]) }
  }

pub fn Timeline.new() -> Timeline { Timeline {} }

// The rest is only for claims.

spec fn Entry.is_timely(self, now: Duration) -> Bool {
  0s <= @start <= @end and if @has_started { @start <= now } else { now <= @start }
}

// Says whether an entry is given its effect's whole duration. The sum stops where times end.
spec fn Entry.is_whole(self) -> Bool { @end == @start + @step.clip.effect.duration }

// Says whether all the time that an entry waits for an earlier key press is counted as backlog.
spec fn counts_wait(earlier: Entry, later: Entry) -> Bool {
  not may_lag_behind(earlier, later)
    or is_clear_by(earlier, later.step, later.ready_at, later.begins_in_order)
}

// Says whether one entry is from another key press than a later one, which is waiting and isn't
// decoration.
spec fn may_lag_behind(earlier: Entry, later: Entry) -> Bool {
  not later.has_started
    and not later.step.counts_as_decoration
    and not is_same_press(earlier.step, later.step)
}

spec fn is_same_press(a: Step, b: Step) -> Bool {
  a.clip.move == b.clip.move and a.clip.is_backward == b.clip.is_backward
}

spec fn is_clear_by(entry: Entry, step: Step, time: Duration, begins_in_order: Bool) -> Bool {
  (entry.end <= time or not is_linked(entry.step, step))
    and (entry.start <= time or not (entry.is_opening and begins_in_order))
}

// What holds between any two entries, given in the order that they were added.
spec fn may_follow(earlier: Entry, later: Entry) -> Bool {
  waits_for_end = earlier.end <= later.start and not later.has_started
  waits_for_start = earlier.start <= later.start and (earlier.has_started or not later.has_started)
  opens_earlier_move =
    earlier.step.is_direct() and is_earlier_move(earlier.step.clip, later.step.clip)

  is_in_order(earlier.step, later.step)
    and (waits_for_end or not is_linked(earlier.step, later.step) or may_overlap(earlier, later))
    and (waits_for_start or not opens_earlier_move)
}

// Only a move that has moments lets linked steps overlap. They can't move the same piece, and a
// cause has to have reached its moment.
spec fn may_overlap(earlier: Entry, later: Entry) -> Bool {
  (first, second) = (earlier.step.clip, later.step.clip)
  waits_for_moment = earlier.has_reached_moment(second, later.start)
    and (earlier.has_started or not later.has_started)

  share_moments(earlier.step, later.step)
    and not move_same_piece(first.effect, second.effect)
    and (waits_for_moment or not is_cause(first, second))
}

// Says whether two steps are from one key press, for a move that has moments.
pub spec fn share_moments(a: Step, b: Step) -> Bool {
  is_same_press(a, b) and (a.move_has_moments or b.move_has_moments)
}

// Says whether an effect has a moment in this entry, and it has played that far by some time.
pub spec fn Entry.has_reached_moment(self, later: Clip, time: Duration) -> Bool {
  is_partway(@step.clip, later) and @start <= time and every moment in later.effect.moments {
    moment.cause != @step.clip.index or @start + moment.at <= time
  }
}
