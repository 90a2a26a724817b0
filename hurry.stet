// Holdings the game's time into the timeline's, which runs at the speed that the game has set, or
// faster while there's a backlog. Both change the speed of the one playhead and not the schedule,
// so they have no way to reorder anything.

part proofs/hurry

// A percentage of normal speed.
pub type Speed = Int where 10 <= it <= 1000

// Times end here, so this also stands for any that's longer.
pub const forever = Duration.from_ms(Int.max_value())

// What has to be played before a key press is no longer held up, and how much of the game's time
// that may take.
pub data Wait { backlog: Duration, time_left: Duration }

// Says whether a key press needs a frame to play `length`. Its backlog is spread evenly over its
// time, and the speed holds after that.
pub spec fn Wait.needs(self, length: Duration, elapsed: Duration, speed: Speed) -> Bool {
  if elapsed < @time_left {
    is_reached(length.micros(), elapsed.micros(), @backlog.micros(), @time_left.micros())
  } else {
    is_reached(
      length.micros() - @backlog.micros(),
      elapsed.micros() - @time_left.micros(),
      speed,
      100,
    )
  }
}

// Says whether `length` is at most `time * times / over`, rounded up.
pub spec fn is_reached(length: Int, time: Int, times: Int, over: Int) -> Bool {
  (length - 1) * over < time * times
}

fn Wait.need(self, elapsed: Duration, speed: Speed) -> Duration {
  proved require @backlog >= 0s, @time_left >= 0s, elapsed >= 0s
  claim every length: Duration { (length <= result) == @needs(length, elapsed, speed) }

  if elapsed < @time_left {
    scale(@backlog, elapsed, @time_left)
  } else {
    @backlog + at_speed(elapsed - @time_left, speed)
  }
}

// All that decides how much a frame plays. It's worked out afresh for each use, so a key press that
// has been served or undone, or a speed that has been replaced, leaves nothing behind.
pub type Hurry {
  // What the game has set.
  pub readonly speed: Speed,
  pub readonly waits: List<Wait>,
}
  claim every wait in @waits { wait.backlog > 0s and wait.time_left >= 0s }

pub fn Hurry.new(speed: Speed, take waits: List<Wait>) -> Hurry {
  proved require every wait in waits { wait.backlog > 0s and wait.time_left >= 0s }

  Hurry { speed, waits }
}

// Says whether one frame would play `length` of the timeline. A microsecond that has begun counts,
// since frames are rounded up.
pub spec fn Hurry.plays(self, length: Duration, elapsed: Duration) -> Bool {
  is_reached(length.micros(), elapsed.micros(), @speed, 100)
    or any wait in @waits { wait.needs(length, elapsed, @speed) }
}

// Returns how much of the timeline one frame would play.
pub fn Hurry.reach(self, elapsed: Duration) -> Duration {
  require elapsed >= 0s
  claim result >= 0s
  claim every length: Duration { (length <= result) == @plays(length, elapsed) }

  var reach = at_speed(elapsed, @speed)
  for wait in @waits { reach = max(reach, wait.need(elapsed, @speed)) }
  reach
}

// Says whether `length` is within that reach, and stops as soon as it knows.
pub fn Hurry.reaches(self, length: Duration, elapsed: Duration) -> Bool {
  require elapsed >= 0s
  claim result == @plays(length, elapsed)

  length <= at_speed(elapsed, @speed) or @waits.any(wait => length <= wait.need(elapsed, @speed))
}

// Returns how much of the timeline `elapsed` plays when there's no hurry.
fn at_speed(elapsed: Duration, speed: Speed) -> Duration {
  require elapsed >= 0s
  claim result >= 0s
  claim every length: Duration {
    (length <= result) == is_reached(length.micros(), elapsed.micros(), speed, 100)
  }

  scale(elapsed, speed * 1us, 100us)
}

// Returns `length * times / over`, rounded up. Like any product of a time, that stops where times
// end.
fn scale(length: Duration, times: Duration, over: Duration) -> Duration {
  require length >= 0s, times >= 0s, over > 0s
  claim result >= 0s
  claim is_reached(result.micros(), length.micros(), times.micros(), over.micros())

  micros = length.micros().mul_div(times.micros(), over.micros(), :ceiling) else return forever
  micros * 1us
}
