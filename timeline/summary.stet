// What a new step has to know about the queue, kept so that it needn't search the entries.

part of timeline

data Summary {
  // For each key that an entry holds, the end of the last one that does.
  held_until: Map<Key, Duration> = Map(),
  // When the last opening step starts. A new move can't begin before then.
  opened_at: Duration = 0s,
  // No bump is waiting to start after this.
  last_bump_at: Duration = 0s,
}

fn Summary.of(entries: [Entry]) -> Summary {
  claim every entry in entries { result.covers(entry) }

  var summary = Summary {}
  for entry in entries { summary.add(entry) }
  summary
}

fn Summary.add(edit self, entry: Entry) {
  claim @covers(entry) and @opened_at >= old @opened_at
  claim @last_bump_at >= old @last_bump_at
  claim every key, end in old @held_until { @held_until.get(key) is some(later) and end <= later }

  for key in entry.step.holds {
    edit end = @held_until.get_or_insert(key, entry.end)
    end = max(end, entry.end)
  }

  if entry.is_opening { @opened_at = max(@opened_at, entry.start) }
  if entry.step.is_in_bump { @last_bump_at = max(@last_bump_at, entry.start) }
}

// Returns the first time, from `earliest` on, by which these keys have all been let go.
fn Summary.free_at(self, keys: [Key], earliest: Duration) -> Duration {
  claim result >= earliest
  claim every key in keys {
    if @held_until.get(key) is some(end) { end <= result }
  }

  var time = earliest
  for key in keys {
    if @held_until.get(key) is some(end) { time = max(time, end) }
  }

  time
}

spec fn Summary.covers(self, entry: Entry) -> Bool {
  (entry.start <= @opened_at or not entry.is_opening)
    and (entry.start <= @last_bump_at or not entry.is_waiting_bump())
    and every key in entry.step.holds { @held_until.get(key) is some(end) and entry.end <= end }
}
