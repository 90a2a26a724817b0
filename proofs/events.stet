// Why events that are in order give cues that keep the rules.

part of timeline

spec fn are_cues_of(timeline: Timeline, events: [Event], cues: [Cue], now: Duration) -> Bool {
  are_events_until(events, timeline.entries, now)
    and now >= timeline.now
    and cues.size == events.size
    and every k in 0..events.size {
      cues[k].kind == events[k].kind and cues[k].clip == timeline.entries[events[k].entry].step.clip
    }
}

// Where an entry's event of some kind is, or the number of events if it isn't there.
spec fn position_of(events: [Event], at: Int, kind: CueKind) -> Int {
  opaque

  claim 0 <= result <= events.size
  claim if result < events.size { events[result].entry == at and events[result].kind == kind }
  claim every k in 0..result { not (events[k].entry == at and events[k].kind == kind) }

  events.find_where(event => event.entry == at and event.kind == kind) else events.size
}

proof fn due_cue_is_there(
  timeline: Timeline,
  events: [Event],
  cues: [Cue],
  now: Duration,
  at: Int,
  kind: CueKind,
) {
  require are_cues_of(timeline, events, cues, now)
  require 0 <= at < timeline.entries.size, timeline.entries[at].is_due(kind, now)

  spec k = position_of(events, at, kind)
  claim k < events.size and events[k].time == timeline.entries[at].time_of(kind)
  claim cues[k] == Cue { kind, clip: timeline.entries[at].step.clip }
}

// Of two entries that move the same piece, the later one waits for the earlier one.
proof fn movements_take_turns(timeline: Timeline, a: Int, b: Int) {
  require 0 <= a < timeline.entries.size, 0 <= b < timeline.entries.size, a != b
  require move_same_piece(
    timeline.entries[a].step.clip.effect,
    timeline.entries[b].step.clip.effect,
  )

  spec earlier = timeline.entries[min(a, b)]
  spec later = timeline.entries[max(a, b)]
  claim earlier.end <= later.start and not later.has_started
}

proof fn starts_wait_for_queue(timeline: Timeline, events: [Event], cues: [Cue], now: Duration) {
  require are_cues_of(timeline, events, cues, now)
  claim waits_for_queue(cues, timeline.entries)

  prove every j in 0..cues.size {
    every at in 0..timeline.entries.size {
      entry = timeline.entries[at]
      other = entry.step.clip
      is_moving_its_piece = entry.has_started and move_same_piece(other.effect, cues[j].clip.effect)
      is_ended_cause = is_cause(other, cues[j].clip) and not is_partway(other, cues[j].clip)
      if cues[j].kind is :start and (is_ended_cause or is_moving_its_piece) {
        k = position_of(events, at, :finish)
        k < j and cues[k] == Cue { kind: :finish, clip: other }
      }
    }
  } by {
    own = events[j].entry
    other = timeline.entries[at]
    if other.has_started and move_same_piece(other.step.clip.effect, cues[j].clip.effect) {
      movements_take_turns(timeline, at, own)
    }
  }
}

proof fn starts_wait_for_cause_to_start(
  timeline: Timeline,
  events: [Event],
  cues: [Cue],
  now: Duration,
) {
  require are_cues_of(timeline, events, cues, now)
  claim waits_for_cause_to_start(cues, timeline.entries)
}

proof fn starts_wait_for_earlier_moves(
  timeline: Timeline,
  events: [Event],
  cues: [Cue],
  now: Duration,
) {
  require are_cues_of(timeline, events, cues, now)
  claim waits_for_earlier_moves(cues, timeline.entries)
}

proof fn starts_wait_for_bumps(timeline: Timeline, events: [Event], cues: [Cue], now: Duration) {
  require are_cues_of(timeline, events, cues, now)
  claim if has_bumps_in_order(timeline.entries) { waits_for_bumps(cues, timeline.entries) }
}

proof fn starts_keep_order(timeline: Timeline, events: [Event], cues: [Cue], now: Duration) {
  require are_cues_of(timeline, events, cues, now)
  claim keeps_own_order(cues)

  prove every j in 0..cues.size {
    every i in 0..j {
      if cues[i].kind is :start
          and cues[j].kind is :start
          and move_same_piece(cues[i].clip.effect, cues[j].clip.effect) {
        k = position_of(events, events[i].entry, :finish)
        i < k < j and cues[k] == Cue { kind: :finish, clip: cues[i].clip }
      }
    }
  } by {
    prove events[i].precedes(events[j])
    movements_take_turns(timeline, events[i].entry, events[j].entry)
    prove events[i].entry < events[j].entry
    due_cue_is_there(timeline, events, cues, now, events[i].entry, :finish)
  }
}

proof fn starts_come_before_finishes(
  timeline: Timeline,
  events: [Event],
  cues: [Cue],
  now: Duration,
) {
  require are_cues_of(timeline, events, cues, now)
  claim finishes_after_start(cues, timeline.entries, now)
}
