// The queue. Each step is given its start and its end when it's added, and a playhead moves over
// those. All times here are at normal speed, and count from when the queue was last empty.

part timeline/backlogs, timeline/events, timeline/lingering, timeline/scheduling
part timeline/summary, timeline/undoing
part proofs/backlogs, proofs/events, proofs/lingering

import ./chains { is_in_chain }
import ./cues { Clip, Cue, CueKind, MoveNumber, is_cause, is_earlier_move, is_partway }
import ./effects {
  Effect, are_related, has_causes_first, has_moments, has_moments_in_causes, move_same_piece,
}
import ./film
import ./hurry { Hurry, Speed, Wait, frame_keeps_need, is_reached }
import ./overlap { Movements, Span, are_times }
import ./steps { Key, Step, are_in_order, is_in_order, is_linked }

pub data Entry {
  step: Step,
  // When it has no earlier key press left to wait for. Its key press's backlog ends at the latest
  // of these.
  ready_at: Duration,
  start: Duration,
  end: Duration,
  // Whether the game has had its cue to start.
  has_started: Bool = false,
  // Whether this is one of the steps that its move begins with, and not one that follows from them.
  is_opening: Bool,
  // Whether it waits for earlier key presses to begin. An undo that has begun already doesn't.
  takes_turn: Bool = true,
  // How long ago its key was pressed. This alone is on the game's clock.
  age: Duration = 0s,
}

fn Entry.cue(self, kind: CueKind) -> Cue { Cue { kind, clip: @step.clip } }

// Returns how much of the lag this entry's key press has left.
pub fn Entry.time_left(self, max_lag: Duration) -> Duration { max(max_lag - @age, 0s) }

pub spec fn Entry.wait(self, now: Duration, max_lag: Duration) -> Wait {
  Wait { backlog: @ready_at - now, time_left: @time_left(max_lag) }
}

// Says whether this entry's key press is waiting for earlier ones.
pub fn Entry.is_held_up(self, now: Duration) -> Bool { @ready_at > now and not @step.is_droppable }

// Says whether an entry that's held up has some lag left, or has yet to see any time pass.
pub spec fn Entry.is_on_time(self, now: Duration, max_lag: Duration) -> Bool {
  not @is_held_up(now) or @age < max_lag or @age == 0s
}

spec fn Entry.is_timely(self, now: Duration) -> Bool {
  0s <= @start <= @end and if @has_started { @start <= now } else { now <= @start }
}

// Says whether an entry is given its effect's whole duration. The sum stops where times end.
spec fn Entry.is_whole(self) -> Bool { @end == @start + @step.clip.effect.duration }

fn Entry.is_forward_in(self, move: MoveNumber) -> Bool {
  @step.clip.move == move and not @step.clip.is_backward
}

fn Entry.is_spare(self, newest: MoveNumber) -> Bool {
  @step.is_droppable and not @has_started and @step.clip.move != newest
}

pub spec fn Entry.is_waiting_bump(self) -> Bool { @step.is_in_bump and not @has_started }

// The latest that a bump's effects may start, once a move has been reported.
pub data Deadlines {
  newest: MoveNumber,
  // For that move, if it's a bump.
  own: Duration,
  // For the bumps before it.
  earlier: Duration,
}

fn Entry.misses(self, deadlines: Deadlines) -> Bool {
  deadline = if @step.clip.move == deadlines.newest { deadlines.own } else { deadlines.earlier }
  @step.is_in_bump and not @has_started and @start > deadline
}

// Says whether this is a bump's effect that won't start before its key press's lag is over.
pub fn Entry.is_overdue(self, now: Duration, hurry: Hurry, max_lag: Duration) -> Bool {
  claim result == (@is_waiting_bump() and not hurry.plays(@start - now, @time_left(max_lag)))

  @step.is_in_bump and not @has_started and not hurry.reaches(@start - now, @time_left(max_lag))
}

pub type Timeline {
  pub readonly now: Duration = 0s,
  // The steps that haven't finished, in the order that they were added.
  pub readonly entries: List<Entry> = [],
  summary: Summary = Summary {},
  backlogs: List<Backlog> = [],
}
  claim @now >= 0s
  claim are_backlogs_of(@backlogs, @entries, @now)
  claim every entry in @entries { @summary.covers(entry) }
  claim every entry in @entries { entry.is_timely(@now) and entry.age >= 0s }
  claim every entry in @entries { entry.ready_at <= entry.start }
  claim every entry in @entries { entry.takes_turn or entry.step.is_in_film() }
  // An effect that's playing backward may have turned around, and so be shorter.
  claim every entry in @entries {
    entry.is_whole() or (entry.has_started and entry.step.clip.is_backward)
  }
  claim every entry in @entries {
    if entry.step.is_direct() { entry.is_opening }
  }
  claim every j in 0..@entries.size {
    every i in 0..j { may_follow(@entries[i], @entries[j]) }
  }
  claim every j in 0..@entries.size {
    every i in 0..j { counts_wait(@entries[i], @entries[j]) }
  }

// Says whether all the time that an entry waits for an earlier key press is counted as backlog.
spec fn counts_wait(earlier: Entry, later: Entry) -> Bool {
  not may_lag_behind(earlier, later)
    or is_clear_by(earlier, later.step, later.ready_at, later.takes_turn)
}

// Says whether one entry is from another key press than a later one, which is waiting and isn't
// decoration.
spec fn may_lag_behind(earlier: Entry, later: Entry) -> Bool {
  not later.has_started
    and not later.step.is_droppable
    and not is_same_press(earlier.step, later.step)
}

spec fn is_same_press(a: Step, b: Step) -> Bool {
  a.clip.move == b.clip.move and a.clip.is_backward == b.clip.is_backward
}

spec fn is_clear_by(entry: Entry, step: Step, time: Duration, takes_turn: Bool) -> Bool {
  (entry.end <= time or not is_linked(entry.step, step))
    and (entry.start <= time or not (entry.is_opening and takes_turn))
}

// Says whether no effect whose lag is over is waiting for an earlier key press to let go of a piece
// or a cell, or to begin if it takes its turn.
pub spec fn is_caught_up(queue: [Entry], max_lag: Duration) -> Bool {
  every j in 0..queue.size {
    every i in 0..j {
      if may_lag_behind(queue[i], queue[j]) and queue[j].age >= max_lag {
        not is_linked(queue[i].step, queue[j].step)
          and (queue[i].has_started or not (queue[i].is_opening and queue[j].takes_turn))
      }
    }
  }
}

// Says whether each bump that's waiting will start no later than any effect of a later move.
pub spec fn has_bumps_in_order(queue: [Entry]) -> Bool {
  every bump in queue {
    every later in queue {
      if bump.is_waiting_bump() and is_earlier_move(bump.step.clip, later.step.clip) {
        bump.start <= later.start and not later.has_started
      }
    }
  }
}

// What holds between any two entries, given in the order that they were added.
spec fn may_follow(earlier: Entry, later: Entry) -> Bool {
  waits_for_end = earlier.end <= later.start and not later.has_started
  waits_for_start = earlier.start <= later.start and (earlier.has_started or not later.has_started)
  opens_earlier_move =
    earlier.step.is_direct() and is_earlier_move(earlier.step.clip, later.step.clip)

  is_in_order(earlier.step, later.step)
    and (waits_for_end or not is_linked(earlier.step, later.step) or may_overlap(earlier, later))
    and (waits_for_start or not opens_earlier_move)
}

// Only a move that has moments lets linked steps overlap. They can't move the same piece, and a
// cause has to have reached its moment.
spec fn may_overlap(earlier: Entry, later: Entry) -> Bool {
  (first, second) = (earlier.step.clip, later.step.clip)
  waits_for_moment = earlier.has_reached_moment(second, later.start)
    and (earlier.has_started or not later.has_started)

  share_moments(earlier.step, later.step)
    and not move_same_piece(first.effect, second.effect)
    and (waits_for_moment or not is_cause(first, second))
}

// Says whether two steps are from one key press, for a move that has moments.
spec fn share_moments(a: Step, b: Step) -> Bool {
  is_same_press(a, b) and (a.move_has_moments or b.move_has_moments)
}

// Says whether an effect has a moment in this entry, and it has played that far by some time.
pub spec fn Entry.has_reached_moment(self, later: Clip, time: Duration) -> Bool {
  is_partway(@step.clip, later) and @start <= time and every moment in later.effect.moments {
    moment.cause != @step.clip.index or @start + moment.at <= time
  }
}

// Effects that involve the same piece or cell take turns, unless one of them is decoration.
// `takes_turns` covers two of one move that has moments.
pub proof fn related_effects_take_turns(timeline: Timeline, i: Size, j: Size) {
  require i < j < timeline.entries.size

  spec earlier = timeline.entries[i]
  spec later = timeline.entries[j]

  require not earlier.step.is_droppable, not later.step.is_droppable
  require not share_moments(earlier.step, later.step)

  claim if are_related(earlier.step.clip.effect, later.step.clip.effect) {
    is_linked(earlier.step, later.step) and earlier.end <= later.start and not later.has_started
  }
}

pub fn Timeline.new() -> Timeline { Timeline {} }

// Returns how much has to be played before no move is waiting for an earlier one. A long move
// isn't a backlog until the player makes another that needs it to begin, or to free a piece or a
// cell. That counts even if the effect that needs it also has longer to wait for its own move.
pub fn Timeline.backlog(self) -> Duration {
  claim every entry in @entries { entry.ready_at - @now <= result }

  max(@summary.caught_up_at - @now, 0s)
}

// Drops the decoration that hasn't started, apart from the newest move's. It held nothing up, so no
// other step's times change.
pub fn Timeline.drop_decoration(edit self, newest: MoveNumber) -> List<Cue> {
  cues = @entries.filter(entry => entry.is_spare(newest)).map(entry => entry.cue(:drop))
  @entries.retain(entry => not entry.is_spare(newest))
  cues
}

// Drops the effects of bumps that would start after their deadline.
pub fn Timeline.drop_bumps(edit self, deadlines: Deadlines) -> List<Cue> {
  claim @now == old @now and @backlog() == old @backlog()
  claim @entries == (old @entries).filter(entry => not entry.misses(deadlines))
  claim every cue in result { cue.kind is :drop }
  claim every entry in old @entries { not entry.misses(deadlines) or result.has(entry.cue(:drop)) }

  // Most moves have no bump to drop, and needn't go over the queue.
  if @summary.last_bump_at <= min(deadlines.own, deadlines.earlier) { return [] }

  cues = @entries.filter(entry => entry.misses(deadlines)).map(entry => entry.cue(:drop))
  @entries.retain(entry => not entry.misses(deadlines))
  @summary.last_bump_at = last_bump_at(@entries)
  cues
}

// Drops the effects of bumps that were in time when they were reported, but no longer are.
pub fn Timeline.drop_overdue(edit self, hurry: Hurry, max_lag: Duration) -> List<Cue> {
  claim @now == old @now and @backlog() == old @backlog()
  claim every speed: Speed { @hurry(speed, max_lag) == (old self).hurry(speed, max_lag) }
  claim @entries == (old @entries).filter(entry => not entry.is_overdue(@now, hurry, max_lag))
  claim result.size == (old @entries).count(entry => entry.is_overdue(@now, hurry, max_lag))
  claim every cue in result { cue.kind is :drop }
  claim every entry in old @entries {
    not entry.is_overdue(@now, hurry, max_lag) or result.has(entry.cue(:drop))
  }

  // Most frames have no bump that's waiting, and needn't go over the queue.
  now = @now
  if @summary.last_bump_at <= now { return [] }

  overdue = @entries.filter(entry => entry.is_overdue(now, hurry, max_lag))
  @entries.retain(entry => not entry.is_overdue(now, hurry, max_lag))
  overdue.map(entry => entry.cue(:drop))
}

fn last_bump_at(entries: [Entry]) -> Duration {
  claim every entry in entries { entry.start <= result or not entry.is_waiting_bump() }

  var time = 0s
  for entry in entries {
    if entry.step.is_in_bump { time = max(time, entry.start) }
  }

  time
}

// Moves the playhead by `length` while `elapsed` passes on the game's clock, and returns the cues
// that it passed, in order.
pub fn Timeline.play(edit self, length: Duration, elapsed: Duration) -> List<Cue> {
  require length >= 0s, elapsed >= 0s

  claim is_played_until(@entries, old @entries, old @now + length, elapsed)
  claim @entries.is_empty() or @now == old @now + length
  claim @backlog() <= max(old @backlog() - length, 0s)
  claim every max_lag: Duration {
    if every entry in @entries { entry.age < max_lag or not entry.is_held_up(@now) } {
      is_caught_up(@entries, max_lag)
    }
  }

  claim are_cues_until(result, old @entries, old @now + length)
  claim if has_bumps_in_order(old @entries) {
    waits_for_bumps(result, old @entries) and has_bumps_in_order(@entries)
  }

  now = @now + length
  cues = @cues_until(now)

  @entries.retain(entry => entry.end > now)
  spec kept = @entries
  for at, edit entry in @entries {
    invariant @entries.size == kept.size and every i in 0..kept.size {
      @entries[i] == if i < at { kept[i].at(now, elapsed) } else { kept[i] }
    }

    entry.has_started = entry.start <= now
    entry.age += elapsed
  }

  prove every entry in @entries { entry.end > now and @summary.covers(entry) }
  @summary.held_until.retain((_, end) => end > now)
  @backlogs = backlogs_of(@entries, now)
  @now = now

  if @entries.is_empty() { self = Timeline {} }
  cues
}

// Whatever the speed, a step stays until its end, and keeps its times.
pub spec fn is_played_until(
  after: [Entry],
  before: [Entry],
  now: Duration,
  elapsed: Duration,
) -> Bool {
  (every entry in before { entry.end <= now or after.has(entry.at(now, elapsed)) })
    and every entry in after {
      entry.end > now and any earlier in before { entry == earlier.at(now, elapsed) }
    }
}

spec fn Entry.at(self, now: Duration, elapsed: Duration) -> Entry {
  Entry { ..self, has_started: @start <= now, age: @age + elapsed }
}
