// Why a frame and a report keep their claims.

part of conductor

// `trimmed` is the queue once late bumps are dropped, and `pending` has their cues at its end.
proof fn frame_keeps_promises(
  frame: Frame,
  trimmed: Timeline,
  after: Timeline,
  pending: [Cue],
  played: [Cue],
) {
  spec before = frame.before
  spec elapsed = frame.elapsed
  spec max_lag = before.pace.max_lag
  spec until = frame.until()
  spec cues = pending + played

  require elapsed >= 0s, before.pending.is_prefix_of(pending)
  require trimmed.is_left_after_dropping(
    before.timeline,
    pending[before.pending.size..],
    entry => before.is_late(entry),
  )
  require timeline.are_cues_until(played, trimmed.entries, until)
  require timeline.is_played_until(after.entries, trimmed.entries, until, elapsed)
  require after.entries.is_empty() or after.now == until
  require if timeline.has_bumps_in_order(trimmed.entries) {
    timeline.waits_for_bumps(played, trimmed.entries)
  }

  claim frame.gives_what_is_due(cues)
  claim frame.loses_no_cue(cues, after)
  claim starts_after_moments(cues, after)
  claim frame.starts_moves_in_order(cues)
  claim frame.moves_only_with_time(after)
  claim frame.plays_what_is_needed(after)
  claim frame.keeps_bumps_in_time(after)
  claim every entry in after.entries { not entry.is_held_up(after.now) or entry.age < max_lag }
  claim timeline.has_no_lingering_decoration(after.entries, after.now)

  spec longer = before.given + cues
  claim transcript.has_starts_after_causes(longer)
    and transcript.accounts_for_causes(longer, after.entries)
  claim transcript.has_one_movement_at_a_time(longer)
    and transcript.accounts_for_starts(longer, after.entries)
  claim transcript.has_moves_in_order(longer)
    and transcript.accounts_for_moves(longer, after.entries, before.next_move)

  spec hurry = before.hurry()
  spec length = if elapsed == forever { forever } else { hurry.reach(elapsed) }
  frame_plays_what_is_needed(before, elapsed)
  transcript.dropping_keeps_causes(before.given, before.timeline, trimmed.entries)
  timeline.others_leave_none_lingering(before.timeline.entries, trimmed.entries, trimmed.now)
  prove trimmed.entries == frame.queue() and trimmed.hurry(before.speed, max_lag) == hurry
  prove trimmed.now + length == until
  prove every limit: Duration {
    if before.starts_bumps_within(limit) { has_bumps_within(trimmed, hurry, limit) }
  }

  transcript.frame_keeps_rules(
    before.given, pending, played, trimmed, after.entries, until, elapsed, before.next_move,
  )
  frame_keeps_limits(trimmed, after, before.speed, elapsed, length, max_lag)
  timeline.frame_leaves_none_lingering(trimmed, after, until, elapsed)
  pending_keeps_bumps(pending, played, trimmed.entries)
  starts_follow_moments(trimmed, after, played, until, elapsed)
  prove cues[pending.size..] == played
  prove if before.has_bumps_in_order() { timeline.has_bumps_in_order(trimmed.entries) }
}

proof fn frame_plays_what_is_needed(conductor: Conductor, elapsed: Duration) {
  spec reach = conductor.hurry().reach(elapsed)

  require elapsed >= 0s

  claim every length: Duration {
    (length <= reach)
      == conductor.timeline.plays(length, elapsed, conductor.speed, conductor.pace.max_lag)
  }

  claim if elapsed == 0s and conductor.pace.max_lag > 0s { reach == 0s }
}

proof fn frame_keeps_limits(
  before: Timeline,
  after: Timeline,
  speed: Speed,
  elapsed: Duration,
  length: Duration,
  max_lag: Duration,
) {
  spec planned = before.hurry(speed, max_lag)
  spec left = after.hurry(speed, max_lag)

  require elapsed >= 0s, max_lag >= 0s, length >= planned.reach(elapsed)
  require timeline.is_played_until(after.entries, before.entries, before.now + length, elapsed)
  require after.entries.is_empty() or after.now == before.now + length
  require every entry in before.entries { not entry.is_late(before.now, planned, max_lag) }

  claim every entry in after.entries { not entry.is_held_up(after.now) or entry.age < max_lag }
  claim every entry in after.entries {
    if entry.is_waiting_bump() {
      entry.age < max_lag and not entry.is_late(after.now, left, max_lag)
    }
  }

  claim every limit: Duration {
    if has_bumps_within(before, planned, limit) {
      if elapsed < limit {
        has_bumps_within(after, left, limit - elapsed)
      } else {
        every entry in after.entries { not entry.is_waiting_bump() }
      }
    }
  }

  if not after.entries.is_empty() {
    timeline.frame_puts_nothing_off(before, after, elapsed, length, speed, max_lag)
  }
}

proof fn starts_follow_moments(
  before: Timeline,
  after: Timeline,
  cues: [Cue],
  now: Duration,
  elapsed: Duration,
) {
  require timeline.are_all_due(cues, before.entries, now)
  require timeline.is_played_until(after.entries, before.entries, now, elapsed)
  claim every cue in cues {
    every entry in after.entries {
      if cue.kind is :start and is_cause(entry.step.clip, cue.clip) {
        entry.has_reached_moment(cue.clip, now)
      }
    }
  }
}

proof fn pending_keeps_bumps(pending: [Cue], cues: [Cue], queue: [Entry]) {
  require every cue in pending { cue.kind is :drop | :turn_around }
  claim if timeline.waits_for_bumps(cues, queue) { timeline.waits_for_bumps(pending + cues, queue) }
}

// `scheduled` is the queue before the drops, and the move's entries begin there at `first`.
proof fn drops_leave_the_move_queued(
  after: Conductor,
  scheduled: [Entry],
  first: Size,
  move: MoveNumber,
  effects: [Effect],
) {
  require scheduled.size == first + effects.size
  require every index in 0..effects.size {
    entry = scheduled[first + index]
    is_new_entry(entry, move, effects, index)
      and (after.timeline.entries.has(entry)
        or (is_bump(effects) and after.has_dropped(entry.step.clip)))
  }

  claim after.has_queued(move, effects)
}
