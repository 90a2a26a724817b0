// Why a frame keeps each key press within its lag, and its cues in order.

part of conductor

proof fn frame_keeps_limits(
  before: Timeline,
  after: Timeline,
  planned: Hurry,
  left: Hurry,
  elapsed: Duration,
  length: Duration,
  max_lag: Duration,
) {
  require elapsed >= 0s, length >= 0s, max_lag >= 0s, left.follows(planned, elapsed, length)
  require timeline.is_played_until(after.entries, before.entries, before.now + length, elapsed)
  require after.entries.is_empty() or after.now == before.now + length
  require every entry in before.entries { not entry.is_overdue(before.now, planned, max_lag) }

  claim if every entry in before.entries {
    planned.clears(entry.ready_at - before.now, entry.time_left(max_lag))
  } {
    every entry in after.entries {
      left.clears(entry.ready_at - after.now, entry.time_left(max_lag))
        and (entry.age < max_lag or entry.ready_at <= after.now)
    }
  }

  claim every entry in after.entries {
    if entry.is_waiting_bump() {
      entry.age < max_lag and not entry.is_overdue(after.now, left, max_lag)
    }
  }

  claim every limit: Duration {
    if limit >= 0s and every entry in before.entries {
      not entry.is_waiting_bump() or planned.plays(entry.start - before.now, limit)
    } {
      every entry in after.entries {
        if entry.is_waiting_bump() {
          elapsed < limit and left.plays(entry.start - after.now, limit - elapsed)
        }
      }
    }
  }
}

proof fn starts_follow_moments(
  before: Timeline,
  after: Timeline,
  cues: [Cue],
  now: Duration,
  elapsed: Duration,
) {
  require timeline.are_all_due(cues, before.entries, now)
  require timeline.is_played_until(after.entries, before.entries, now, elapsed)
  claim every cue in cues {
    every entry in after.entries {
      if cue.kind is :start and is_cause(entry.step.clip, cue.clip) {
        entry.has_reached_moment(cue.clip, now)
      }
    }
  }
}

proof fn pending_keeps_bumps(pending: [Cue], cues: [Cue], queue: [Entry]) {
  require every cue in pending { cue.kind is :drop | :turn_around }
  claim if timeline.waits_for_bumps(cues, queue) { timeline.waits_for_bumps(pending + cues, queue) }
}
