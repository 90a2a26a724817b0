// Moves the playhead. events.stet makes the cues for what it passes.

part of timeline

// Moves the playhead by `length` while `elapsed` passes on the game's clock, and returns the cues
// that it passed, in order.
pub fn Timeline.play(edit self, length: Duration, elapsed: Duration) -> List<Cue> {
  require length >= 0s, elapsed >= 0s

  claim is_played_until(@entries, old @entries, old @now + length, elapsed)
  claim @entries.is_empty() or @now == old @now + length
  claim @backlog() <= max(old @backlog() - length, 0s)
  claim every max_lag: Duration {
    if every entry in @entries { entry.age < max_lag or not entry.is_held_up(@now) } {
      is_caught_up(@entries, max_lag)
    }
  }

  claim are_cues_until(result, old @entries, old @now + length)
  claim if has_bumps_in_order(old @entries) {
    waits_for_bumps(result, old @entries) and has_bumps_in_order(@entries)
  }

  now = @now + length
  cues = @cues_until(now)

  @entries.retain(entry => entry.end > now)
  spec kept = @entries
  for at, edit entry in @entries {
    invariant @entries.size == kept.size and every i in 0..kept.size {
      @entries[i] == if i < at { kept[i].at(now, elapsed) } else { kept[i] }
    }

    entry.has_started = entry.start <= now
    entry.age += elapsed
  }

  prove every entry in @entries { entry.end > now and @summary.covers(entry) }

  // The summary's other times do no harm once they've passed, but the key presses have all aged.
  @summary.held_until.retain((_, end) => end > now)
  @held_up = held_up_in(@entries, now)
  @now = now

  if @entries.is_empty() { self = Timeline {} }
  cues
}

// The rest is only for claims.

// Whatever the speed, a step stays until its end, and keeps its times.
pub spec fn is_played_until(
  after: [Entry],
  before: [Entry],
  now: Duration,
  elapsed: Duration,
) -> Bool {
  (every entry in before { entry.end <= now or after.has(entry.at(now, elapsed)) })
    and every entry in after {
      entry.end > now and any earlier in before { entry == earlier.at(now, elapsed) }
    }
}

spec fn Entry.at(self, now: Duration, elapsed: Duration) -> Entry {
  Entry { ..self, has_started: @start <= now, age: @age + elapsed }
}
