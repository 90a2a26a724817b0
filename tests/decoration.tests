// When decoration plays, and when a backlog drops it.

import ../conductor { Pace }
import ../effects { Effect }
import ../helpers { caused_by, slide, sparkle, walk }
import ./level { Level, unhurried }

test "decoration waits for its cell, but holds nothing up" {
  var level =
    Level([[slide(1, 10, 11), sparkle(11, 1s)], [slide(2, 20, 21)], [slide(1, 11, 12)]], unhurried)
  expect level.after(99ms) == "start 0.0, start 1.0"
  expect level.after(1ms) == "finish 0.0, start 0.1, sound 0.1, finish 1.0, start 2.0"
}

test "decoration that has to wait isn't a reason to hurry" {
  move: List<Effect> = each([sparkle(11)], [slide(2, 20, 20, 0s), sparkle(11)])
  var level = Level([[slide(1, 10, 11, 1s)], move])
  _ = level.advance(100ms)
  expect level.view() == "1:10>11@0.1 2:20 3:30"
}

test "decoration outside a bump can be overtaken" {
  decorated = [sparkle(11), slide(3, 30, 31)]
  var level = Level([[slide(1, 10, 11, 2s)], decorated, [slide(2, 20, 21)]])
  expect level.after(1999ms) == "start 0.0, start 1.1, start 2.0, finish 1.1, finish 2.0"
  expect level.after(1ms) == "finish 0.0, start 1.0, sound 1.0"
}

test "decoration outside a bump may wait past the lag, and end after all the moves have" {
  chain: List<Effect> = [slide(1, 10, 11, 210ms), caused_by(0, slide(1, 11, 14, 70ms))]
  decorated = [sparkle(14, 70ms), slide(2, 20, 21, 0s)]
  var level = Level([chain, decorated], Pace { ..Pace.standard(), max_lag: 0s })
  expect level.after(280ms).ends_with("finish 0.1, start 1.0, sound 1.0")
  expect level.after(69ms) == ""
  expect level.after(1ms) == "finish 1.0"
}

test "a long backlog drops the decoration that's waiting, apart from the newest move's" {
  moves: List<List<Effect>> =
    List.filled_by(4, i => [slide(1, 10 + i, 11 + i), caused_by(0, sparkle(11 + i))])
  var level = Level(moves[..3])
  expect level.after(0s) == "start 0.0"
  _ = level.report(moves[3])
  expect level.after(0s) == "drop 0.1, drop 1.1, drop 2.1"
  expect level.after(1s).ends_with("finish 3.0, start 3.1, sound 3.1, finish 3.1")
}

test "a long backlog of undos drops the decoration that's waiting" {
  var level = Level([[slide(2, 20, 21, 10s), caused_by(0, sparkle(21))]])
  for move in walk([100; 4]) {
    _ = level.report(move)
    _ = level.advance(100ms)
  }

  for _ in 0..3 { _ = level.undo() }
  expect level.after(0s) == "start 4.0<"
  _ = level.undo()
  expect level.after(0s) == "drop 0.1"
}

test "the backlog that drops decoration is measured at normal speed" {
  var level = Level([[slide(1, 10, 9, 300ms), caused_by(0, sparkle(9, 80ms))]], speed: 400)
  _ = level.report([slide(1, 9, 8)])
  expect level.log(0, 500) == "0: drop 0.1, start 0.0; 75: finish 0.0, start 1.0; 100: finish 1.0"

  level = Level([[slide(1, 10, 9, 200ms), caused_by(0, sparkle(9, 80ms))]], speed: 10)
  _ = level.report([slide(1, 9, 8)])
  expect level.after(100ms) == "start 0.0, finish 0.0, start 0.1, sound 0.1, start 1.0"
}

test "decoration that has started is played to its end" {
  var level = Level([[sparkle(50)]])
  _ = level.advance(0s)
  for move in walk([100; 5]) { _ = level.report(move) }
  expect level.after(25ms) == "start 1.0, finish 0.0, finish 1.0, start 2.0"
}

test "an effect that moves a piece or causes another isn't dropped, whatever it's marked" {
  drift = Effect { ..slide(2, 20, 21), is_decoration: true }
  var level = Level([[drift, sparkle(50), caused_by(1, sparkle(51))]] + walk([100; 5]))
  expect level.after(0s) == "drop 0.2, start 0.0, start 0.1, sound 0.1, start 1.0"
}
