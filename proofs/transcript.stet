// Why each call keeps the rules about the transcript.

part of transcript

pub proof fn frame_keeps_rules(
  transcript: [Cue],
  pending: [Cue],
  cues: [Cue],
  before: Timeline,
  after: [Entry],
  now: Duration,
  elapsed: Duration,
  next_move: MoveNumber,
) {
  require now >= before.now
  require are_cues_until(cues, before.entries, now)
  require is_played_until(after, before.entries, now, elapsed)
  require every cue in pending { cue.kind is :drop | :turn_around }
  require every entry in before.entries {
    entry.step.clip.is_backward or entry.step.clip.move < next_move
  }

  require has_starts_after_causes(transcript), accounts_for_causes(transcript, before.entries)
  require has_one_movement_at_a_time(transcript), accounts_for_starts(transcript, before.entries)
  require has_moves_in_order(transcript), accounts_for_moves(transcript, before.entries, next_move)

  spec longer = transcript + (pending + cues)
  claim has_starts_after_causes(longer) and accounts_for_causes(longer, after)
  claim has_one_movement_at_a_time(longer) and accounts_for_starts(longer, after)
  claim has_moves_in_order(longer) and accounts_for_moves(longer, after, next_move)

  frame_keeps_causes(transcript + pending, cues, before, after, now, elapsed)
  frame_keeps_one_movement(transcript + pending, cues, before, after, now, elapsed)
  frame_keeps_moves(transcript + pending, cues, before, after, now, elapsed, next_move)
}

proof fn frame_keeps_causes(
  transcript: [Cue],
  cues: [Cue],
  before: Timeline,
  after: [Entry],
  now: Duration,
  elapsed: Duration,
) {
  require are_cues_until(cues, before.entries, now)
  require is_played_until(after, before.entries, now, elapsed)
  require has_starts_after_causes(transcript), accounts_for_causes(transcript, before.entries)
  claim has_starts_after_causes(transcript + cues)
  claim accounts_for_causes(transcript + cues, after)
}

proof fn frame_keeps_one_movement(
  transcript: [Cue],
  cues: [Cue],
  before: Timeline,
  after: [Entry],
  now: Duration,
  elapsed: Duration,
) {
  require now >= before.now
  require are_cues_until(cues, before.entries, now)
  require is_played_until(after, before.entries, now, elapsed)
  require has_one_movement_at_a_time(transcript), accounts_for_starts(transcript, before.entries)
  claim has_one_movement_at_a_time(transcript + cues)
  claim accounts_for_starts(transcript + cues, after)
}

proof fn frame_keeps_moves(
  transcript: [Cue],
  cues: [Cue],
  before: Timeline,
  after: [Entry],
  now: Duration,
  elapsed: Duration,
  next_move: MoveNumber,
) {
  require now >= before.now
  require are_cues_until(cues, before.entries, now)
  require is_played_until(after, before.entries, now, elapsed)
  require every entry in before.entries {
    entry.step.clip.is_backward or entry.step.clip.move < next_move
  }

  require has_moves_in_order(transcript), accounts_for_moves(transcript, before.entries, next_move)
  claim has_moves_in_order(transcript + cues)
  claim accounts_for_moves(transcript + cues, after, next_move)
}

pub proof fn report_keeps_causes(
  transcript: [Cue],
  before: [Entry],
  after: [Entry],
  move: MoveNumber,
  reported: [Effect],
) {
  require accounts_for_causes(transcript, before), effects.has_causes_first(reported)
  require after.size == before.size + reported.size, after[..before.size] == before
  require every i in 0..reported.size {
    entry = after[before.size + i]
    entry.step.clip == Clip { move, index: i, effect: reported[i] } and not entry.has_started
  }

  claim accounts_for_causes(transcript, after)

  prove every i in 0..reported.size {
    every cause in reported[i].causes {
      other = after[before.size + cause].step.clip
      other.index == cause and is_cause(other, after[before.size + i].step.clip)
    }
  }
}

pub proof fn dropping_keeps_causes(transcript: [Cue], before: Timeline, after: [Entry]) {
  require accounts_for_causes(transcript, before.entries)
  require every entry in before.entries { entry.step.counts_as_decoration or after.has(entry) }
  require every entry in after { before.entries.has(entry) }
  claim accounts_for_causes(transcript, after)
}
