// Takes waiting decoration out of the queue.

part of timeline

// Drops the decoration that hasn't started, apart from the newest move's. It held nothing up, so no
// other step's times change.
pub fn Timeline.drop_decoration(edit self, newest: MoveNumber) -> List<Cue> {
  cues =
    @entries.filter(entry => entry.is_earlier_decoration(newest)).map(entry => entry.cue(:drop))
  @entries.retain(entry => not entry.is_earlier_decoration(newest))
  cues
}

// Says whether this is decoration that's waiting, and isn't the newest move's.
fn Entry.is_earlier_decoration(self, newest: MoveNumber) -> Bool {
  @step.counts_as_decoration and not @has_started and @step.clip.move != newest
}

// The latest that a bump's effects may start, once a move has been reported.
pub data Deadlines {
  newest: MoveNumber,
  // For that move, if it's a bump.
  own: Duration,
  // For the bumps before it.
  earlier: Duration,
}

// Drops the effects of bumps that would start after their deadline.
pub fn Timeline.drop_bumps(edit self, deadlines: Deadlines) -> List<Cue> {
  claim @now == old @now and @backlog() == old @backlog()
  claim @entries == (old @entries).filter(entry => not entry.misses(deadlines))
  claim every cue in result { cue.kind is :drop }
  claim every entry in old @entries { not entry.misses(deadlines) or result.has(entry.cue(:drop)) }

  // Most moves have no bump to drop, and needn't go over the queue.
  if @summary.last_bump_at <= min(deadlines.own, deadlines.earlier) { return [] }

  cues = @entries.filter(entry => entry.misses(deadlines)).map(entry => entry.cue(:drop))
  @entries.retain(entry => not entry.misses(deadlines))
  @summary.last_bump_at = last_bump_at(@entries)
  cues
}

fn Entry.misses(self, deadlines: Deadlines) -> Bool {
  deadline = if @step.clip.move == deadlines.newest { deadlines.own } else { deadlines.earlier }
  @step.is_in_bump and not @has_started and @start > deadline
}

// Drops the effects of bumps that were in time when they were reported, but no longer are.
pub fn Timeline.drop_overdue(edit self, hurry: Hurry, max_lag: Duration) -> List<Cue> {
  claim @now == old @now and @backlog() == old @backlog()
  claim every speed: Speed { @hurry(speed, max_lag) == (old self).hurry(speed, max_lag) }
  claim @entries == (old @entries).filter(entry => not entry.is_overdue(@now, hurry, max_lag))
  claim result.size == (old @entries).count(entry => entry.is_overdue(@now, hurry, max_lag))
  claim every cue in result { cue.kind is :drop }
  claim every entry in old @entries {
    not entry.is_overdue(@now, hurry, max_lag) or result.has(entry.cue(:drop))
  }

  // Most frames have no bump that's waiting, and needn't go over the queue.
  now = @now
  if @summary.last_bump_at <= now { return [] }

  overdue = @entries.filter(entry => entry.is_overdue(now, hurry, max_lag))
  @entries.retain(entry => not entry.is_overdue(now, hurry, max_lag))
  overdue.map(entry => entry.cue(:drop))
}

// Says whether this is a bump's effect that won't start before its key press's lag is over.
pub fn Entry.is_overdue(self, now: Duration, hurry: Hurry, max_lag: Duration) -> Bool {
  claim result == (@is_waiting_bump() and not hurry.plays(@start - now, @time_left(max_lag)))

  @step.is_in_bump and not @has_started and not hurry.reaches(@start - now, @time_left(max_lag))
}

fn last_bump_at(entries: [Entry]) -> Duration {
  claim every entry in entries { entry.start <= result or not entry.is_waiting_bump() }

  var time = 0s
  for entry in entries {
    if entry.step.is_in_bump { time = max(time, entry.start) }
  }

  time
}

// The rest is only for claims.

pub spec fn Entry.is_waiting_bump(self) -> Bool { @step.is_in_bump and not @has_started }

// Says whether each bump that's waiting will start no later than any effect of a later move.
pub spec fn has_bumps_in_order(queue: [Entry]) -> Bool {
  every bump in queue {
    every later in queue {
      if bump.is_waiting_bump() and is_earlier_move(bump.step.clip, later.step.clip) {
        bump.start <= later.start and not later.has_started
      }
    }
  }
}
