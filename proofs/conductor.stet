// Why a frame keeps each key press within its lag, and its cues in order.

part of conductor

proof fn frame_plays_what_is_needed(conductor: Conductor, elapsed: Duration) {
  spec reach = conductor.hurry().reach(elapsed)

  require elapsed >= 0s

  claim every length: Duration {
    (length <= reach)
      == conductor.timeline.plays(length, elapsed, conductor.speed, conductor.pace.max_lag)
  }

  claim if elapsed == 0s and conductor.pace.max_lag > 0s { reach == 0s }
}

proof fn frame_keeps_limits(
  before: Timeline,
  after: Timeline,
  speed: Speed,
  elapsed: Duration,
  length: Duration,
  max_lag: Duration,
) {
  spec planned = before.hurry(speed, max_lag)
  spec left = after.hurry(speed, max_lag)

  require elapsed >= 0s, max_lag >= 0s, length >= planned.reach(elapsed)
  require timeline.is_played_until(after.entries, before.entries, before.now + length, elapsed)
  require after.entries.is_empty() or after.now == before.now + length
  require every entry in before.entries { not entry.is_late(before.now, planned, max_lag) }

  claim every entry in after.entries { not entry.is_held_up(after.now) or entry.age < max_lag }
  claim every entry in after.entries {
    if entry.is_waiting_bump() {
      entry.age < max_lag and not entry.is_late(after.now, left, max_lag)
    }
  }

  claim every limit: Duration {
    if has_bumps_within(before, planned, limit) {
      if elapsed < limit {
        has_bumps_within(after, left, limit - elapsed)
      } else {
        every entry in after.entries { not entry.is_waiting_bump() }
      }
    }
  }

  if not after.entries.is_empty() {
    timeline.frame_puts_nothing_off(before, after, elapsed, length, speed, max_lag)
  }
}

proof fn starts_follow_moments(
  before: Timeline,
  after: Timeline,
  cues: [Cue],
  now: Duration,
  elapsed: Duration,
) {
  require timeline.are_all_due(cues, before.entries, now)
  require timeline.is_played_until(after.entries, before.entries, now, elapsed)
  claim every cue in cues {
    every entry in after.entries {
      if cue.kind is :start and is_cause(entry.step.clip, cue.clip) {
        entry.has_reached_moment(cue.clip, now)
      }
    }
  }
}

proof fn pending_keeps_bumps(pending: [Cue], cues: [Cue], queue: [Entry]) {
  require every cue in pending { cue.kind is :drop | :turn_around }
  claim if timeline.waits_for_bumps(cues, queue) { timeline.waits_for_bumps(pending + cues, queue) }
}
