// The arithmetic of a steady speed.

part of hurry

// A hurry that's in time for a wait which the speed misses is in time for all that the speed meets.
proof fn outruns_speed(
  late: Wait,
  waits: [Wait],
  backlog: Duration,
  time_left: Duration,
  speed: Speed,
) {
  spec b = backlog.micros()
  spec t = time_left.micros()

  require late.backlog > 0s, b > 0, t >= 0, every wait in waits { wait.time_left >= 0s }
  require not is_reached(late.backlog.micros(), late.time_left.micros(), speed, 100)
  require t * late.backlog.micros() <= b * late.time_left.micros()

  claim every wait in waits {
    if t > 0 and is_reached(wait.backlog.micros(), wait.time_left.micros(), speed, 100) {
      is_reached(wait.backlog.micros(), wait.time_left.micros(), b, t)
    }
  } by {
    reaches_faster(wait.backlog.micros(), wait.time_left.micros(), b, t, speed)
  }

  mul_monotonic(t * late.backlog.micros(), b * late.time_left.micros(), speed)
}

proof fn reaches_faster(length: Int, limit: Int, backlog: Int, time_left: Int, speed: Speed) {
  require limit >= 0, time_left >= 0, time_left * speed <= backlog * 100
  claim if time_left > 0 and is_reached(length, limit, speed, 100) {
    is_reached(length, limit, backlog, time_left)
  }

  mul_monotonic(time_left * speed, backlog * 100, limit)
}

// A frame that leaves some of a hurry to play puts off nothing.
proof fn frame_keeps_plan(before: Hurry, after: Hurry, elapsed: Duration, played: Duration) {
  spec b = before.backlog.micros()
  spec t = before.time_left.micros()

  require 0s <= elapsed < before.time_left, 0s <= played < before.backlog
  require not is_reached(played.micros() + 1, elapsed.micros(), b, t)
  require after.backlog == before.backlog - played
  require is_reached(after.time_left.micros(), after.backlog.micros(), t, b)

  claim 0s <= after.time_left <= before.time_left - elapsed
  claim every length: Duration {
    every limit: Duration {
      if 0s <= limit < before.time_left
          and length > played
          and is_reached(length.micros(), limit.micros(), b, t) {
        elapsed < limit
          and length <= before.backlog
          and is_reached(
            length.micros() - played.micros(),
            limit.micros() - elapsed.micros(),
            after.backlog.micros(),
            after.time_left.micros(),
          )
      }
    }
  } by {
    stays_ahead(
      b,
      t,
      elapsed.micros(),
      played.micros(),
      after.time_left.micros(),
      length.micros(),
      limit.micros(),
    )
  }
}

// Playing at least a frame's share leaves each point of the backlog due no later than it was.
proof fn stays_ahead(
  backlog: Int,
  time: Int,
  elapsed: Int,
  played: Int,
  time_after: Int,
  length: Int,
  limit: Int,
) {
  require 0 <= elapsed < time, 0 <= played < backlog, backlog * elapsed <= played * time
  require 0 <= time_after <= time - elapsed
  claim if 0 <= limit < time and length > played and is_reached(length, limit, backlog, time) {
    elapsed < limit
      and length <= backlog
      and is_reached(length - played, limit - elapsed, backlog - played, time_after)
  }

  if 0 <= limit < time and length > played and is_reached(length, limit, backlog, time) {
    spec rest = backlog - (length - 1)
    prove rest > 0
    mul_monotonic(backlog * (time - limit) + 1, rest * time, time - elapsed)
    mul_monotonic((backlog - played) * time, backlog * (time - elapsed), time - limit)
  }
}
