// Turns the game's time into the timeline's, which runs faster while there's a backlog. Hurrying
// changes the speed of the one playhead and not the schedule, so it has no way to reorder anything.

// A plan to play `backlog` of the timeline in `time_left` of the game's time, at a steady speed.
pub type Hurry { pub readonly backlog: Duration = 0s, pub readonly time_left: Duration = 0s }
  claim 0s <= @time_left <= @backlog

pub fn Hurry.new() -> Hurry { Hurry {} }

// Plans to clear a new backlog within `max_lag`. It never slows down, or each key press would put
// off the moves that were already waiting.
pub fn Hurry.plan(edit self, backlog: Duration, max_lag: Duration) {
  require backlog >= 0s, max_lag >= 0s
  claim @backlog == backlog and @time_left <= max_lag

  // The speed, which is the backlog over the time left, doesn't fall.
  claim @time_left.micros() * (old @backlog).micros()
    <= backlog.micros() * (old @time_left).micros()

  at_same_speed = if @backlog == 0s {
    backlog
  } else {
    share(backlog, @time_left, @backlog, :floor)
  }

  self = Hurry { backlog, time_left: min(at_same_speed, max_lag) }
}

// Returns how much of the timeline to play in `elapsed`. Past the backlog, that's at normal speed.
pub fn Hurry.spend(edit self, elapsed: Duration) -> Duration {
  require elapsed >= 0s
  claim result >= elapsed
  claim if elapsed >= old @time_left { result >= old @backlog }
  claim @backlog == max(old @backlog - result, 0s)
    and @time_left == max(old @time_left - elapsed, 0s)
  claim if @time_left == 0s { @backlog == 0s }

  if elapsed >= @time_left {
    length = @backlog + (elapsed - @time_left)
    self = Hurry {}
    return length
  }

  // Rounding up keeps many short frames from adding up to a late finish.
  length = share(@backlog, elapsed, @time_left, :ceiling)
  self = Hurry { backlog: @backlog - length, time_left: @time_left - elapsed }
  length
}

// Returns how much of the timeline the next `elapsed` will play, unless a key is pressed.
pub fn Hurry.reach(self, elapsed: Duration) -> Duration {
  require elapsed >= 0s

  var future = copy self
  future.spend(elapsed)
}

// Returns `total * part / whole`.
fn share(total: Duration, part: Duration, whole: Duration, rounding: Round) -> Duration {
  require total >= 0s, 0s <= part <= whole, whole > 0s

  (total.micros().mul_div(part.micros(), whole.micros(), rounding) else never) * 1us
}
