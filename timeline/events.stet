// Puts what the playhead passes in order, and says what that order means for the cues.

part of timeline

data Event { time: Duration, kind: CueKind, entry: Size }

// Says whether moving the playhead to `now` gives an entry this kind of cue.
pub spec fn Entry.is_due(self, kind: CueKind, now: Duration) -> Bool {
  starts = not @has_started and @start <= now
  match kind {
    :start => starts
    :sound => starts and @step.clip.effect.sound is not none and not @step.clip.is_backward
    :finish => @end <= now
    :turn_around | :drop => false
  }
}

spec fn Entry.time_of(self, kind: CueKind) -> Duration {
  if kind is :finish { @end } else { @start }
}

spec fn Event.is_due(self, entries: [Entry], now: Duration) -> Bool {
  @entry < entries.size
    and entries[@entry].is_due(@kind, now)
    and @time == entries[@entry].time_of(@kind)
}

spec fn Event.wins_tie(self, other: Event) -> Bool {
  @entry < other.entry or (@entry == other.entry and Int(@kind) < Int(other.kind))
}

spec fn Event.precedes(self, other: Event) -> Bool {
  @time < other.time or (@time == other.time and @wins_tie(other))
}

// Says whether these are the events up to `now`, each once and in order.
spec fn are_events_until(events: [Event], entries: [Entry], now: Duration) -> Bool {
  (every event in events { event.is_due(entries, now) })
    and has_due_events(events, entries, entries.size, now)
    and every j in 0..events.size {
      every i in 0..j { events[i].precedes(events[j]) }
    }
}

spec fn has_due_events(events: [Event], entries: [Entry], count: Int, now: Duration) -> Bool {
  every at, entry in entries {
    every kind: CueKind {
      if at < count and entry.is_due(kind, now) {
        events.has(Event { time: entry.time_of(kind), kind, entry: at })
      }
    }
  }
}

// Says whether these are the cues that a queue has up to `now`, in an order that keeps the rules.
pub spec fn are_cues_until(cues: [Cue], queue: [Entry], now: Duration) -> Bool {
  are_all_due(cues, queue, now)
    and has_all_due(cues, queue, now)
    and waits_for_queue(cues, queue)
    and waits_for_cause_to_start(cues, queue)
    and waits_for_earlier_moves(cues, queue)
    and keeps_own_order(cues)
    and finishes_after_start(cues, queue, now)
}

pub spec fn are_all_due(cues: [Cue], queue: [Entry], now: Duration) -> Bool {
  every cue in cues {
    any entry in queue { entry.step.clip == cue.clip and entry.is_due(cue.kind, now) }
  }
}

pub spec fn has_all_due(cues: [Cue], queue: [Entry], now: Duration) -> Bool {
  every entry in queue {
    every kind: CueKind {
      if entry.is_due(kind, now) { cues.has(Cue { kind, clip: entry.step.clip }) }
    }
  }
}

// An effect starts after its causes have finished, and so has whatever was moving its pieces. A
// cause that it starts partway through only has to have started.
pub spec fn waits_for_queue(cues: [Cue], queue: [Entry]) -> Bool {
  every j, cue in cues {
    every entry in queue {
      other = entry.step.clip
      is_moving_its_piece = entry.has_started and move_same_piece(other.effect, cue.clip.effect)
      is_ended_cause = is_cause(other, cue.clip) and not is_partway(other, cue.clip)
      if cue.kind is :start and (is_ended_cause or is_moving_its_piece) {
        any k in 0..j { cues[k] == Cue { kind: :finish, clip: other } }
      }
    }
  }
}

// An effect starts after each cause's cue to start.
pub spec fn waits_for_cause_to_start(cues: [Cue], queue: [Entry]) -> Bool {
  every j, cue in cues {
    every entry in queue {
      if cue.kind is :start and is_cause(entry.step.clip, cue.clip) {
        entry.has_started
          or any k in 0..j { cues[k] == Cue { kind: :start, clip: entry.step.clip } }
      }
    }
  }
}

// An effect starts after the earlier moves have begun.
pub spec fn waits_for_earlier_moves(cues: [Cue], queue: [Entry]) -> Bool {
  every j, cue in cues {
    every entry in queue {
      if cue.kind is :start
          and entry.step.is_direct()
          and is_earlier_move(entry.step.clip, cue.clip) {
        entry.has_started
          or any k in 0..j { cues[k] == Cue { kind: :start, clip: entry.step.clip } }
      }
    }
  }
}

// An effect starts after every effect of an earlier bump that hasn't been dropped.
pub spec fn waits_for_bumps(cues: [Cue], queue: [Entry]) -> Bool {
  every j, cue in cues {
    every bump in queue {
      if cue.kind is :start
          and bump.is_waiting_bump()
          and is_earlier_move(bump.step.clip, cue.clip) {
        any k in 0..j { cues[k] == Cue { kind: :start, clip: bump.step.clip } }
      }
    }
  }
}

// Effects that start in the same frame keep their moves' order, and take turns to move a piece.
pub spec fn keeps_own_order(cues: [Cue]) -> Bool {
  every j in 0..cues.size {
    every i in 0..j {
      if cues[i].kind is :start and cues[j].kind is :start {
        not (cues[j].clip.is_direct() and is_earlier_move(cues[j].clip, cues[i].clip))
          and if move_same_piece(cues[i].clip.effect, cues[j].clip.effect) {
            any k in i + 1..j { cues[k] == Cue { kind: :finish, clip: cues[i].clip } }
          }
      }
    }
  }
}

// What starts either finishes further on, or is still playing.
pub spec fn finishes_after_start(cues: [Cue], queue: [Entry], now: Duration) -> Bool {
  every i, cue in cues {
    if cue.kind is :start {
      (any k in i + 1..cues.size { cues[k] == Cue { kind: :finish, clip: cue.clip } })
        or any entry in queue {
          entry.step.clip == cue.clip and entry.start <= now < entry.end
        }
    }
  }
}

fn Timeline.cues_until(self, now: Duration) -> List<Cue> {
  proved require now >= @now
  claim are_all_due(result, @entries, now)
  claim has_all_due(result, @entries, now)
  claim waits_for_queue(result, @entries)
  claim waits_for_cause_to_start(result, @entries)
  claim waits_for_earlier_moves(result, @entries)
  claim if has_bumps_in_order(@entries) { waits_for_bumps(result, @entries) }
  claim keeps_own_order(result)
  claim finishes_after_start(result, @entries, now)

  events = events_until(@entries, now)
  cues = events.map(event => @entries[event.entry].cue(event.kind))
  proof starts_wait_for_queue(self, events, cues, now)
  proof starts_wait_for_cause_to_start(self, events, cues, now)
  proof starts_wait_for_earlier_moves(self, events, cues, now)
  proof starts_wait_for_bumps(self, events, cues, now)
  proof starts_keep_order(self, events, cues, now)
  proof starts_come_before_finishes(self, events, cues, now)
  cues
}

fn events_until(entries: [Entry], now: Duration) -> List<Event> {
  claim are_events_until(result, entries, now)

  var events = List<Event>()
  for at, entry in entries {
    invariant every event in events { event.entry < at and event.is_due(entries, now) }
    invariant has_due_events(events, entries, at, now)
    invariant every j in 0..events.size {
      every i in 0..j { events[i].wins_tie(events[j]) }
    }

    if not entry.has_started and entry.start <= now {
      events.push(Event { time: entry.start, kind: :start, entry: at })
      if entry.step.clip.effect.sound is not none and not entry.step.clip.is_backward {
        events.push(Event { time: entry.start, kind: :sound, entry: at })
      }
    }

    if entry.end <= now {
      events.push(Event { time: entry.end, kind: :finish, entry: at })
    }
  }

  // The sort is stable, so in a tie a step finishes before any that was waiting for it starts.
  events.sort_by(event => event.time)
  events
}
