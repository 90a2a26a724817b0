// Which effects play together, and which wait, in moves with no moment.

import ../effects { Effect, Motion }
import ../helpers { caused_by, slide }
import ./level { Level, unhurried }

test "unrelated effects play together, in a move and across moves" {
  var level = Level([[slide(1, 10, 11), slide(2, 20, 21, 50ms)], [slide(3, 30, 31)]], unhurried)
  expect level.after(0s) == "start 0.0, start 0.1, start 1.0"
  expect level.after(99ms) == "finish 0.1"
  expect not level.is_idle()
  expect level.after(1ms) == "finish 0.0, finish 1.0"
  expect level.is_idle()
}

test "an effect waits for all of its causes" {
  last = Effect { ..slide(3, 30, 31), causes: [0, 1] }
  var level = Level([[slide(1, 10, 11), slide(2, 20, 21, 50ms), last]], unhurried)
  expect level.after(99ms) == "start 0.0, start 0.1, finish 0.1"
  expect level.after(1ms) == "finish 0.0, start 0.2"
}

test "effects that share a piece or a cell take turns" {
  second = each(
    slide(1, 11, 12),
    slide(2, 20, 10),
    slide(2, 20, 11),
    Effect { ..slide(2, 20, 21), pieces: [1] },
    Effect { ..slide(2, 20, 21), cells: [15] },
  )
  var level = Level([[Effect { ..slide(1, 10, 11), cells: [15] }], [second]], unhurried)
  expect level.after(99ms) == "start 0.0"
  expect level.after(1ms) == "finish 0.0, start 1.0"
}

test "a move doesn't begin ahead of an unrelated one that's still waiting" {
  var level = Level([[slide(1, 10, 11)], [slide(1, 11, 12)], [slide(2, 20, 21)]], unhurried)
  expect level.after(99ms) == "start 0.0"
  expect level.after(1ms) == "finish 0.0, start 1.0, start 2.0"
}

test "a move doesn't wait for an unrelated chain reaction" {
  var level =
    Level([[slide(1, 10, 11), caused_by(0, slide(2, 20, 21))], [slide(3, 30, 31)]], unhurried)
  expect level.after(0s) == "start 0.0, start 1.0"
}

test "two pieces can swap in one effect" {
  motions = [Motion { piece: 1, from: 10, to: 20 }, Motion { piece: 2, from: 20, to: 10 }]
  var level = Level([[Effect { motions, duration: 100ms }]], unhurried)
  expect level.after(100ms) == "start 0.0, finish 0.0"
}
