// Keeps track of the key presses that are waiting for earlier ones, so that working out a hurry
// needn't go over the queue.

part of timeline

// Key presses of the same age have the same lag left, so only their longest backlog matters.
data Backlog { ready_at: Duration, age: Duration }

spec fn are_backlogs_of(backlogs: [Backlog], entries: [Entry], now: Duration) -> Bool {
  (every backlog in backlogs {
    any entry in entries {
      entry.is_held_up(now) and entry.ready_at == backlog.ready_at and entry.age == backlog.age
    }
  })
    and every entry in entries {
      not entry.is_held_up(now) or any backlog in backlogs {
        entry.ready_at <= backlog.ready_at and entry.age == backlog.age
      }
    }
}

fn backlogs_of(entries: [Entry], now: Duration) -> List<Backlog> {
  claim are_backlogs_of(result, entries, now)

  var backlogs = List<Backlog>()
  for entry in entries { add_backlog(edit backlogs, entry, now) }

  backlogs
}

fn add_backlog(edit backlogs: List<Backlog>, entry: Entry, now: Duration) {
  if not entry.is_held_up(now) { return }
  if edit backlogs.last() is some(last) and last.age == entry.age {
    last.ready_at = max(last.ready_at, entry.ready_at)
  } else {
    backlogs.push(Backlog { ready_at: entry.ready_at, age: entry.age })
  }
}

// Says whether the speed gives `length` in one frame, or some key press that's waiting needs it.
pub spec fn Timeline.plays(
  self,
  length: Duration,
  elapsed: Duration,
  speed: Speed,
  max_lag: Duration,
) -> Bool {
  is_reached(length.micros(), elapsed.micros(), speed, 100) or any entry in @entries {
    entry.is_held_up(@now) and entry.wait(@now, max_lag).needs(length, elapsed, speed)
  }
}

// Returns what decides how fast the queue plays from here.
pub fn Timeline.hurry(self, speed: Speed, max_lag: Duration) -> Hurry {
  claim every length: Duration {
    every elapsed: Duration {
      if elapsed >= 0s {
        result.plays(length, elapsed) == @plays(length, elapsed, speed, max_lag)
      }
    }
  }

  waits = @backlogs.map(it => {
    Wait { backlog: it.ready_at - @now, time_left: max(max_lag - it.age, 0s) }
  })

  Hurry.new(speed, waits)
}
