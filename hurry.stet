// Turns the game's time into the timeline's, which runs at the speed that the game has set, or
// faster while there's a backlog. Both change the speed of the one playhead and not the schedule,
// so they have no way to reorder anything.

part proofs/hurry

// A percentage of normal speed.
pub type Speed = Int where 10 <= it <= 1000

// Times end here, so this also stands for any that's longer.
pub const forever = Duration.from_ms(Int.max_value())

// A plan to play `backlog` of the timeline in `time_left` of the game's time, at a steady speed.
// Both are 0 while there's no hurry.
pub type Hurry {
  // What the game has set. The faster of this and the plan holds.
  pub readonly speed: Speed = 100,
  pub readonly backlog: Duration = 0s,
  pub readonly time_left: Duration = 0s,
}
  claim @backlog >= 0s and @time_left >= 0s
  claim if @backlog == 0s { @time_left == 0s }

// What has to be played before a key press stops waiting, and how much of the game's time that may
// take.
pub data Wait { backlog: Duration, time_left: Duration }

// Says whether a key press needs a frame to play `length`. Its backlog is spread evenly over its
// time, and the speed holds after that.
pub spec fn Wait.needs(self, length: Duration, elapsed: Duration, speed: Speed) -> Bool {
  if elapsed < @time_left {
    is_reached(length.micros(), elapsed.micros(), @backlog.micros(), @time_left.micros())
  } else {
    is_reached(
      length.micros() - @backlog.micros(),
      elapsed.micros() - @time_left.micros(),
      speed,
      100,
    )
  }
}

// Says whether `length` of the timeline is played within some of the game's time, by the speed or
// by the hurry, whichever is faster. A microsecond that has begun counts, since frames are rounded
// up.
pub spec fn Hurry.plays(self, length: Duration, limit: Duration) -> Bool {
  by_hurry = if limit < @time_left {
    is_reached(length.micros(), limit.micros(), @backlog.micros(), @time_left.micros())
  } else {
    is_reached(
      length.micros() - @backlog.micros(),
      limit.micros() - @time_left.micros(),
      @speed,
      100,
    )
  }

  by_hurry or is_reached(length.micros(), limit.micros(), @speed, 100)
}

// Says whether a wait will end in time. In a hurry, that mustn't depend on the speed.
pub spec fn Hurry.clears(self, backlog: Duration, limit: Duration) -> Bool {
  backlog <= 0s
    or if @backlog == 0s {
      is_reached(backlog.micros(), limit.micros(), @speed, 100)
    } else {
      backlog <= @backlog
        and (@time_left <= limit
          or is_reached(backlog.micros(), limit.micros(), @backlog.micros(), @time_left.micros()))
    }
}

// Says whether `length` is at most `time * times / over`, rounded up.
pub spec fn is_reached(length: Int, time: Int, times: Int, over: Int) -> Bool {
  (length - 1) * over < time * times
}

pub fn Hurry.new() -> Hurry { Hurry {} }

pub fn Hurry.set_speed(edit self, speed: Speed) { @speed = speed }

// Plans to clear a new backlog within `max_lag`. It never slows down, or each key press would put
// off the moves that were already waiting.
pub fn Hurry.plan(edit self, backlog: Duration, max_lag: Duration) {
  require backlog >= 0s, max_lag >= 0s
  spec is_needed = old @backlog > 0s or not (old self).clears(backlog, max_lag)
  claim @backlog == (if is_needed { backlog } else { 0s }) and @time_left <= max_lag
  claim @speed == old @speed

  // The new key press is in time, and so is each earlier one that was.
  claim every wait: Duration {
    every limit: Duration {
      if wait <= backlog
          and (limit == max_lag or (limit >= 0s and (old self).clears(wait, limit))) {
        @clears(wait, limit)
      }
    }
  }

  // The speed, which is the backlog over the time left, doesn't fall.
  claim @time_left.micros() * (old @backlog).micros()
    <= backlog.micros() * (old @time_left).micros()

  if @backlog > 0s {
    at_same_speed = scale(backlog, @time_left, @backlog, :floor)
    self = Hurry { ..self, backlog, time_left: min(at_same_speed, max_lag) }
  } else if backlog > at_speed(max_lag, @speed) {
    self = Hurry { ..self, backlog, time_left: max_lag }
  }
}

// Begins a hurry if the speed has become too slow for a key press that's waiting. It's as fast as
// the most urgent one needs. A hurry that's under way is already fast enough for them all.
pub fn Hurry.keep_up(edit self, backlog: Duration, waits: [Wait]) {
  proved require every wait in waits { 0s < wait.backlog <= backlog and wait.time_left >= 0s }
  claim @speed == old @speed
  claim if old @backlog > 0s
      or every wait in waits { (old self).clears(wait.backlog, wait.time_left) } {
    self == old self
  }

  claim if old @backlog == 0s {
    every wait in waits { @clears(wait.backlog, wait.time_left) }
  }

  if @backlog > 0s { return }
  late = waits.filter(wait => wait.backlog > at_speed(wait.time_left, @speed))
  time_left =
    late.map(wait => scale(backlog, wait.time_left, wait.backlog, :floor)).min() else return
  prove every wait in late {
    time_left.micros() * wait.backlog.micros() <= backlog.micros() * wait.time_left.micros()
  }

  proof outruns_speed(late[0], waits, backlog, time_left, @speed)
  self = Hurry { ..self, backlog, time_left }
}

// Returns how much of the timeline to play in `elapsed`, and takes that off the plan.
pub fn Hurry.spend(edit self, elapsed: Duration) -> Duration {
  require elapsed >= 0s
  claim result == if elapsed == forever { forever } else { (old self).reach(elapsed) }
  claim result >= 0s and @speed == old @speed
  claim if elapsed >= old @time_left { result >= old @backlog }
  claim @backlog == max(old @backlog - result, 0s)
    and @time_left <= max(old @time_left - elapsed, 0s)
  claim if @time_left == 0s { @backlog == 0s }

  claim @follows(old self, elapsed, result) and @is_no_faster_than(old self)

  length = if elapsed == forever { forever } else { @reach(elapsed) }
  if length >= @backlog {
    self = Hurry { speed: @speed }
    return length
  }

  // If the game's speed has got ahead of the plan, the hurry ends sooner and doesn't slow down.
  backlog = @backlog - length
  self = Hurry { ..self, backlog, time_left: scale(backlog, @time_left, @backlog, :ceiling) }
  proof frame_keeps_plan(old self, self, elapsed, length)
  length
}

// Says whether a frame has put nothing off, so that it doesn't matter how the game's time is cut
// up.
pub spec fn Hurry.follows(self, before: Hurry, elapsed: Duration, played: Duration) -> Bool {
  every length: Duration {
    every limit: Duration {
      if limit >= 0s and length > played {
        (not before.plays(length, limit)
            or (elapsed < limit and @plays(length - played, limit - elapsed)))
          and (not before.clears(length, limit)
            or (elapsed < limit and @clears(length - played, limit - elapsed)))
      }
    }
  }
}

pub spec fn Hurry.is_no_faster_than(self, other: Hurry) -> Bool {
  @backlog.micros() * other.time_left.micros() <= other.backlog.micros() * @time_left.micros()
}

// Returns how much of the timeline the next `elapsed` will play, unless a key is pressed or the
// speed is set.
pub fn Hurry.reach(self, elapsed: Duration) -> Duration {
  require elapsed >= 0s
  claim result >= 0s
  claim every length: Duration { (length <= result) == @plays(length, elapsed) }

  hurried = if elapsed >= @time_left {
    @backlog + at_speed(elapsed - @time_left, @speed)
  } else {
    // Rounding up keeps many short frames from adding up to a late finish.
    scale(@backlog, elapsed, @time_left, :ceiling)
  }

  max(hurried, at_speed(elapsed, @speed))
}

// Returns how much of the timeline `elapsed` plays when there's no hurry.
pub fn at_speed(elapsed: Duration, speed: Speed) -> Duration {
  require elapsed >= 0s
  claim result >= 0s
  claim every length: Duration {
    (length <= result) == is_reached(length.micros(), elapsed.micros(), speed, 100)
  }

  scale(elapsed, speed * 1us, 100us, :ceiling)
}

// Returns `length * times / over`. Like any product of a time, that stops where times end.
fn scale(length: Duration, times: Duration, over: Duration, rounding: Round) -> Duration {
  require length >= 0s, times >= 0s, over > 0s
  claim result >= 0s
  claim if rounding == :floor {
    result.micros() * over.micros() <= length.micros() * times.micros()
  }

  claim if rounding == :ceiling {
    is_reached(result.micros(), length.micros(), times.micros(), over.micros())
  }

  micros = length.micros().mul_div(times.micros(), over.micros(), rounding) else return forever
  micros * 1us
}
