// Why a frame keeps each key press within its lag, and its cues in order.

part of conductor

proof fn starts_follow_moments(
  before: Timeline,
  after: Timeline,
  cues: [Cue],
  now: Duration,
  elapsed: Duration,
) {
  require timeline.are_all_due(cues, before.entries, now)
  require timeline.is_played_until(after.entries, before.entries, now, elapsed)
  claim every cue in cues {
    every entry in after.entries {
      if cue.kind is :start and is_cause(entry.step.clip, cue.clip) {
        entry.has_reached_moment(cue.clip, now)
      }
    }
  }
}

proof fn pending_keeps_bumps(pending: [Cue], cues: [Cue], queue: [Entry]) {
  require every cue in pending { cue.kind is :drop | :turn_around }
  claim if timeline.waits_for_bumps(cues, queue) { timeline.waits_for_bumps(pending + cues, queue) }
}
