// The cues and the picture of a frame.

import ../conductor { Pace }
import ../effects { Effect, Motion }
import ../helpers { caused_by, endless, slide, sparkle }
import ./level { Level, unhurried }

test "one long frame has every cue, in order, with the effects as they were reported" {
  click = Effect { causes: [0], duration: 0s, animation: 4, sound: 7 }
  var level = Level([[slide(1, 10, 11), click], [slide(1, 11, 12)]], unhurried)
  var twin = copy level
  expect level.after(1h)
    == "start 0.0, finish 0.0, start 0.1, sound 0.1, finish 0.1, start 1.0, finish 1.0"
  expect twin.advance(1h)[3].clip.effect == click
}

test "time that passed while idle isn't taken from the next move" {
  var level = Level(pace: unhurried)
  expect level.after(endless) == ""
  _ = level.report([slide(1, 10, 11)])
  expect level.after(99ms) == "start 0.0"
}

test "a level isn't idle while it has a cue to return" {
  var level = Level([[slide(1, 10, 11)]], unhurried)
  _ = level.undo()
  expect not level.is_idle()
  expect level.after(0s) == "drop 0.0" and level.is_idle()
}

test "a piece is shown where its animations have got to, and ends in the reported cell" {
  var level =
    Level([[slide(1, 10, 11), caused_by(0, slide(2, 20, 21))], [slide(1, 11, 12)]], unhurried)
  expect level.view() == "1:10 2:20 3:30"
  _ = level.advance(25ms)
  expect level.view() == "1:10>11@0.25 2:20 3:30"
  _ = level.advance(125ms)
  expect level.view() == "1:11>12@0.5 2:20>21@0.5 3:30"
  _ = level.advance(50ms)
  expect level.view() == "1:12 2:21 3:30"
}

test "each piece of a push is shown on its own way, and turns around there" {
  motions = [Motion { piece: 1, from: 10, to: 20 }, Motion { piece: 2, from: 20, to: 21 }]
  var level = Level([[Effect { motions, duration: 100ms }]], unhurried)
  _ = level.advance(75ms)
  expect level.view() == "1:10>20@0.75 2:20>21@0.75 3:30"
  _ = level.undo()
  _ = level.advance(50ms)
  expect level.view() == "1:10>20@0.25 2:20>21@0.25 3:30"
}

test "a piece stays in view until it has left, and a new one waits for its turn to appear" {
  var level = Level([[slide(2, 20, none), slide(0, none, 20)]], unhurried)
  _ = level.advance(50ms)
  expect level.view() == "1:10 2:20>off@0.5 3:30"
  _ = level.advance(100ms)
  expect level.view() == "0:off>20@0.5 1:10 3:30"
  _ = level.advance(50ms)
  expect level.view() == "0:20 1:10 3:30"
}

test "the animations are the effects that are playing, whether or not they move anything" {
  door = Effect { cells: [50], duration: 400ms, animation: 9 }
  var level = Level([[slide(1, 10, 11), door, slide(1, 11, 12)]], unhurried)
  _ = level.advance(50ms)
  expect level.animations().map(it => (it.clip.index, it.progress)) == [(0, 0.5), (1, 0.125)]
}

test "times of any size leave the pieces in the reported cells" (
  max_lag: Duration,
  presses: List<(Duration, Duration, Bool)>,
) {
  var level = Level(pace: Pace { ..unhurried, max_lag: max_lag.abs() }), cell = 10
  for (duration, elapsed, is_undo) in presses {
    if not is_undo {
      var step = slide(1, cell, cell + 1, duration.abs())
      if step.duration > 1h {
        expect level.report([step]) fails :too_long(0)
        step.duration = 1h
      }

      _ = level.report([step, sparkle(cell, duration.abs())])
      cell += 1
    } else if level.undo() is not none {
      cell -= 1
    }

    _ = level.advance(elapsed.abs())
    expect level.animations().all(it => 0.0 <= it.progress <= 1.0)
  }

  _ = level.advance(endless)
  expect level.is_idle() and level.view() == "1:{cell} 2:20 3:30"
}
