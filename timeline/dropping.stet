// Takes waiting decoration out of the queue. It held nothing up, so no other step's times change.
// There are three reasons:
// - The backlog is long.
// - A bump is overtaken, which means that a later move would start before it.
// - A bump is late, which means that it wouldn't start within what's left of its lag.
//
// A report and a frame both look for late bumps, with different measures. A report uses the whole
// lag. That's what a new bump has left, and it gives all the bumps one deadline, so most reports
// needn't go over the queue. An older bump has less left, so it may be late and still meet that
// deadline. The next frame measures it against what's left, at the speed that's set by then.

part of timeline

// Drops the decoration that's waiting, apart from the newest move's, if the backlog is long.
pub fn Timeline.drop_decoration(edit self, newest: MoveNumber, max_backlog: Duration) -> List<Cue> {
  if @backlog() <= max_backlog { return [] }
  @drop_where(entry => entry.is_earlier_decoration(newest))
}

fn Entry.is_earlier_decoration(self, newest: MoveNumber) -> Bool {
  @step.counts_as_decoration and not @has_started and @step.clip.move != newest
}

// The latest that a bump's effects may start, once a move has been reported.
pub data Deadlines {
  newest: MoveNumber,
  // For that move, if it's a bump. It's as far as a whole lag would play.
  own: Duration,
  // For the bumps before it, which that move mustn't overtake either.
  earlier: Duration,
}

// `first_start` is when the newest move's first effect starts, if it has any.
pub fn Timeline.deadlines(
  self,
  newest: MoveNumber,
  first_start: Duration?,
  speed: Speed,
  max_lag: Duration,
) -> Deadlines {
  proved require max_lag >= 0s

  own = @now + @hurry(speed, max_lag).reach(max_lag)
  earlier = if first_start is some(start) { min(start, own) } else { own }
  Deadlines { newest, own, earlier }
}

pub fn Timeline.drop_bumps_at_report(edit self, deadlines: Deadlines) -> List<Cue> {
  claim @is_left_after_dropping(old self, result, entry => entry.is_late_or_overtaken(deadlines))

  if @summary.last_bump_at <= min(deadlines.own, deadlines.earlier) { return [] }
  @drop_where(entry => entry.is_late_or_overtaken(deadlines))
}

fn Entry.is_late_or_overtaken(self, deadlines: Deadlines) -> Bool {
  deadline = if @step.clip.move == deadlines.newest { deadlines.own } else { deadlines.earlier }
  @step.is_in_bump and not @has_started and @start > deadline
}

pub fn Timeline.drop_bumps_at_frame(edit self, hurry: Hurry, max_lag: Duration) -> List<Cue> {
  claim @is_left_after_dropping(old self, result, entry => entry.is_late(@now, hurry, max_lag))

  if not @may_have_bump_ahead() { return [] }
  now = @now
  @drop_where(entry => entry.is_late(now, hurry, max_lag))
}

pub fn Entry.is_late(self, now: Duration, hurry: Hurry, max_lag: Duration) -> Bool {
  claim result == (@is_waiting_bump() and not hurry.plays(@start - now, @time_left(max_lag)))

  @step.is_in_bump and not @has_started and not hurry.reaches(@start - now, @time_left(max_lag))
}

// Most of the time no bump starts after now, and then none can be late or overtaken.
pub fn Timeline.may_have_bump_ahead(self) -> Bool { @summary.last_bump_at > @now }

// Removes some of the decoration that's waiting, and returns its cues.
fn Timeline.drop_where(edit self, is_dropped: pure fn(Entry) -> Bool) -> List<Cue> {
  proved require every entry in @entries {
    if is_dropped(entry) { entry.step.counts_as_decoration and not entry.has_started }
  }

  claim @is_left_after_dropping(old self, result, is_dropped)

  cues = @entries.filter(is_dropped).map(entry => entry.cue(:drop))
  if cues.is_empty() { return cues }
  @entries.retain(entry => not is_dropped(entry))

  // A dropped bump's time would send later calls over the queue for nothing.
  if @may_have_bump_ahead() { @summary.last_bump_at = last_bump_at(@entries) }
  cues
}

fn last_bump_at(entries: [Entry]) -> Duration {
  claim every entry in entries { entry.start <= result or not entry.is_waiting_bump() }

  var time = 0s
  for entry in entries {
    if entry.step.is_in_bump { time = max(time, entry.start) }
  }

  time
}

// The rest is only for claims.

// Says whether a timeline is an earlier one without just these entries, each of which has a cue.
pub spec fn Timeline.is_left_after_dropping(
  self,
  before: Timeline,
  cues: [Cue],
  is_dropped: pure fn(Entry) -> Bool,
) -> Bool {
  @now == before.now
    and @held_up == before.held_up
    and @entries == before.entries.filter(entry => not is_dropped(entry))
    and cues.size == before.entries.count(is_dropped)
    and (every cue in cues { cue.kind is :drop })
    and every entry in before.entries { not is_dropped(entry) or cues.has(entry.cue(:drop)) }
}

pub spec fn Entry.is_waiting_bump(self) -> Bool { @step.is_in_bump and not @has_started }

// Says whether each bump that's waiting will start no later than any effect of a later move.
pub spec fn has_bumps_in_order(queue: [Entry]) -> Bool {
  every bump in queue {
    every later in queue {
      if bump.is_waiting_bump() and is_earlier_move(bump.step.clip, later.step.clip) {
        bump.start <= later.start and not later.has_started
      }
    }
  }
}
