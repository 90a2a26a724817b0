// A key press is held up until no earlier one is in its way, and its backlog is how much has to be
// played until then. This keeps a list of those presses, so that measuring the backlog and working
// out a hurry needn't go over the queue.

part of timeline

// Key presses of the same age have the same lag left, so the one that's ready last stands for all.
data HeldUpPress { ready_at: Duration, age: Duration }

// Says whether this entry's key press is held up by earlier ones.
pub fn Entry.is_held_up(self, now: Duration) -> Bool {
  @ready_at > now and not @step.counts_as_decoration
}

// Returns how much of the lag this entry's key press has left.
pub fn Entry.time_left(self, max_lag: Duration) -> Duration { max(max_lag - @age, 0s) }

fn held_up_in(entries: [Entry], now: Duration) -> List<HeldUpPress> {
  claim are_held_up_in(result, entries, now)

  var presses = List<HeldUpPress>()
  for entry in entries { add_if_held_up(edit presses, entry, now) }

  presses
}

fn add_if_held_up(edit presses: List<HeldUpPress>, entry: Entry, now: Duration) {
  if not entry.is_held_up(now) { return }
  if edit presses.last() is some(last) and last.age == entry.age {
    last.ready_at = max(last.ready_at, entry.ready_at)
  } else {
    presses.push(HeldUpPress { ready_at: entry.ready_at, age: entry.age })
  }
}

// Returns how much has to be played before no move is waiting for an earlier one. A long move
// isn't a backlog until the player makes another that needs it to begin, or to free a piece or a
// cell. That counts even if the effect that needs it also has longer to wait for its own move.
pub fn Timeline.backlog(self) -> Duration {
  claim every entry in @entries { entry.ready_at - @now <= result }
  claim result == 0s
    or any entry in @entries { entry.is_held_up(@now) and entry.ready_at - @now == result }

  var caught_up_at = @now
  for at, press in @held_up {
    invariant every done in @held_up[..at] { done.ready_at <= caught_up_at }

    caught_up_at = max(caught_up_at, press.ready_at)
  }

  caught_up_at - @now
}

// Returns what decides how fast the queue plays from here.
pub fn Timeline.hurry(self, speed: Speed, max_lag: Duration) -> Hurry {
  claim every length: Duration {
    every elapsed: Duration {
      if elapsed >= 0s {
        result.plays(length, elapsed) == @plays(length, elapsed, speed, max_lag)
      }
    }
  }

  waits = @held_up.map(press => {
    Wait { backlog: press.ready_at - @now, time_left: max(max_lag - press.age, 0s) }
  })

  Hurry.new(speed, waits)
}

// The rest is only for claims.

spec fn are_held_up_in(presses: [HeldUpPress], entries: [Entry], now: Duration) -> Bool {
  (every press in presses {
    any entry in entries {
      entry.is_held_up(now) and entry.ready_at == press.ready_at and entry.age == press.age
    }
  })
    and every entry in entries {
      not entry.is_held_up(now)
        or any press in presses { entry.ready_at <= press.ready_at and entry.age == press.age }
    }
}

// Says whether the speed gives `length` in one frame, or some key press that's held up needs it.
pub spec fn Timeline.plays(
  self,
  length: Duration,
  elapsed: Duration,
  speed: Speed,
  max_lag: Duration,
) -> Bool {
  is_reached(length.micros(), elapsed.micros(), speed, 100) or any entry in @entries {
    entry.is_held_up(@now) and entry.wait(@now, max_lag).needs(length, elapsed, speed)
  }
}

pub spec fn Entry.wait(self, now: Duration, max_lag: Duration) -> Wait {
  Wait { backlog: @ready_at - now, time_left: @time_left(max_lag) }
}

// Says whether an entry that's held up has some lag left, or has yet to see any time pass.
pub spec fn Entry.is_on_time(self, now: Duration, max_lag: Duration) -> Bool {
  not @is_held_up(now) or @age < max_lag or @age == 0s
}

// Says whether no effect whose lag is over is waiting for an earlier key press to let go of a piece
// or a cell, or to begin if it has to begin in order.
pub spec fn is_caught_up(queue: [Entry], max_lag: Duration) -> Bool {
  every j in 0..queue.size {
    every i in 0..j {
      if may_lag_behind(queue[i], queue[j]) and queue[j].age >= max_lag {
        not is_linked(queue[i].step, queue[j].step)
          and (queue[i].has_started or not (queue[i].is_opening and queue[j].begins_in_order))
      }
    }
  }
}
