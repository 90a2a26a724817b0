// The arithmetic of what a key press needs.

part of hurry

// After a frame that gives a key press what it needs, what it needed within some limit is still
// played by then, for its own sake or by the speed.
pub proof fn frame_keeps_need(
  wait: Wait,
  speed: Speed,
  elapsed: Duration,
  played: Duration,
  length: Duration,
  limit: Duration,
) {
  require wait.backlog > 0s, elapsed >= 0s, limit >= 0s, 0s <= played < length
  require not wait.needs(played + 1us, elapsed, speed), wait.needs(length, limit, speed)

  spec rest = Wait { backlog: wait.backlog - played, time_left: wait.time_left - elapsed }
  claim elapsed < limit
  claim is_reached((length - played).micros(), (limit - elapsed).micros(), speed, 100)
    or (rest.backlog > 0s
      and rest.time_left > 0s
      and rest.needs(length - played, limit - elapsed, speed))

  if elapsed < wait.time_left and played < wait.backlog {
    stays_ahead(
      wait.backlog.micros(),
      wait.time_left.micros(),
      elapsed.micros(),
      played.micros(),
      length.micros(),
      limit.micros(),
    )
  }
}

// Playing at least a frame's share leaves each point of the backlog due no later than it was.
proof fn stays_ahead(backlog: Int, time: Int, elapsed: Int, played: Int, length: Int, limit: Int) {
  require 0 <= elapsed < time, 0 <= played < backlog, backlog * elapsed <= played * time
  claim if 0 <= limit < time and length > played and is_reached(length, limit, backlog, time) {
    elapsed < limit
      and length <= backlog
      and is_reached(length - played, limit - elapsed, backlog - played, time - elapsed)
  }

  if 0 <= limit < time and length > played and is_reached(length, limit, backlog, time) {
    spec rest = backlog - (length - 1)
    mul_monotonic(backlog * (time - limit) + 1, rest * time, time - elapsed)
    mul_monotonic((backlog - played) * time, backlog * (time - elapsed), time - limit)
  }
}
