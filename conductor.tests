// The calls that are refused. The other examples are in tests/, by subject.

import ./helpers { caused_at, caused_by, endless, long_slide, slide, sparkle }
import ./tests/level { Level, unhurried }

test "a refused call changes nothing" {
  var level = Level([[slide(1, 10, 11)]], unhurried)
  before = copy level.conductor
  expect level.report([slide(2, 20, 21), slide(1, 10, 12)]) fails :wrong_origin(_)
  expect level.report([caused_by(0, slide(2, 20, 21))]) fails :bad_cause(0)
  expect level.report([slide(2, 20, 21, 2h)]) fails :too_long(0)
  too_late = caused_at(0, 101ms, sparkle(21))
  expect level.report([slide(2, 20, 21), too_late]) fails :moment_out_of_range(1)
  expect level.advance(-1us) fails :negative_time

  after = level.conductor
  expect after.board == before.board and after.history == before.history
  expect after.timeline == before.timeline and after.pending == before.pending
  expect after.pace == before.pace and after.speed == before.speed
  expect after.next_move == before.next_move
}

test "a refusal names a bad duration ahead of an earlier bad motion, and takes no move number" {
  (duration, reason) = each(
    (-1ms, "effect 1 has a negative duration"),
    (2h, "effect 1 is too long: only decoration may last over an hour"),
    (100ms, "effect 0 moves piece 1 from where it isn't"),
  )
  var level = Level(), given = "accepted"
  _ = level.report([slide(1, 9, 8), slide(2, 20, 21, duration)]) catch problem {
    given = explain(problem)
  }

  expect given == reason
  expect level.report([slide(1, 10, 11)]) == 0
}

test "an effect may last an hour, but no longer" {
  var level = Level()
  overlong = Effect { pieces: [1], duration: each(1h + 1us, endless) }
  expect level.report([overlong]) fails :too_long(0)
  expect level.report([Effect { pieces: [1], duration: 1h }]) == 0
  expect level.after(10ms) == "start 0.0"
  _ = level.report([slide(1, 10, 11, 500ms)])
  expect level.after(100ms - 1us) == ""
  expect level.after(1us) == "finish 0.0, start 1.0"
  _ = level.advance(250ms)
  expect level.view() == "1:10>11@0.5 2:20 3:30"
}

test "decoration may be endless, unless its mark is ignored" {
  glow = Effect { pieces: [1], duration: endless, is_decoration: true }
  var level = Level()
  drift = Effect { ..slide(1, 10, 11, endless), is_decoration: true }
  expect level.report([glow, drift]) fails :too_long(1)
  expect level.report([glow, caused_by(0, sparkle(50))]) fails :too_long(0)
  expect level.report([glow]) == 0
  _ = level.advance(10ms)
  _ = level.report([slide(1, 10, 11, 500ms)])
  _ = level.advance(250ms)
  expect level.view() == "1:10>11@0.5 2:20 3:30"
}

test "the limit of an hour is measured at normal speed" {
  var level = Level([[slide(1, 10, 9, 1h)]], speed: each(10, 1000))
  expect level.report([slide(1, 9, 8, 1h + 1us)]) fails :too_long(0)
}

test "a speed outside the range is refused, and changes nothing" {
  var level = Level([[long_slide()]], speed: 200)
  for speed in [9, 1001, 0, -100, Int.min_value(), Int.max_value()] {
    expect level.set_speed(speed) fails :speed_out_of_range(_)
  }

  expect level.log(0, 1000) == "0: start 0.0; 300: finish 0.0"
}

test "a negative pace is refused" {
  expect Conductor.new([], Pace { ..unhurried, max_lag: -1us }) fails :negative_time
  expect Conductor.new([], Pace { ..unhurried, max_decorated_backlog: -1us }) fails :negative_time
}
