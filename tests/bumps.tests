// When a bump plays, and when it's dropped for being late or overtaken.

import ../conductor { Pace }
import ../effects { Effect }
import ../helpers { caused_by, endless, slide, thud }
import ./hurries { held_up_move, three_quick_keys }
import ./level { Level }

// A bump of piece 1 has come 80 ms before the end of that piece's slide, and is still waiting.
fn waiting_bump(came_at: Duration, waited: Duration, pace: Pace = Pace.standard()) -> Level {
  var level = Level([[slide(1, 10, 11, came_at + 80ms)]], pace)
  _ = level.advance(came_at)
  _ = level.report([thud(1)])
  expect level.after(waited) == ""
  level
}

test "bumps behind a long slide are dropped, and never sound" {
  var level = Level([[slide(1, 10, 11, 2s)]])
  expect level.after(100ms) == "start 0.0"
  for move in 1..=3 {
    expect level.report([thud(1)]) == move
    expect level.after(100ms) == "drop {move}.0"
  }

  _ = level.report([slide(2, 20, 21)])
  expect level.after(0s) == "start 4.0"
  expect level.after(100ms - 1us) == ""
  expect level.after(1us) == "finish 4.0"
  expect level.after(1500ms - 1us) == ""
  expect level.after(1us) == "finish 0.0" and level.is_idle()
}

test "a bump may wait for the whole lag, but no longer" {
  early = each(10ms, 1us)
  var level = Level([[slide(1, 10, 11, 600ms)]])
  _ = level.advance(500ms - early)
  _ = level.report([thud(1)])
  expect level.after(early) == "drop 1.0"
  _ = level.report([thud(1)])
  expect level.after(100ms - 1us) == ""
  expect level.after(1us) == "finish 0.0, start 2.0, sound 2.0"
  expect level.after(80ms - 1us) == ""
  expect level.after(1us) == "finish 2.0"
}

test "a bump's wait is measured on the game's clock at any speed" {
  (speed, longest) = each((50, 50ms), (200, 200ms))
  var level = Level([[slide(1, 10, 11, longest)]], speed: speed)
  _ = level.report([thud(1)])
  expect level.log(0, 100) == "0: start 0.0; 100: finish 0.0, start 1.0, sound 1.0"

  level = Level([[slide(1, 10, 11, longest + 1us)]], speed: speed)
  _ = level.report([thud(1)])
  expect level.after(1h) == "drop 1.0, start 0.0, finish 0.0"
}

test "a bump loses only its late effects, and can still be undone" {
  var level = Level([[slide(1, 10, 11, 600ms)]])
  _ = level.advance(100ms)
  _ = level.report([thud(1), thud(2)])
  expect level.after(0s) == "drop 1.0, start 1.1, sound 1.1"
  expect level.after(80ms - 1us) == ""
  expect level.after(1us) == "finish 1.1"
  expect level.after(120ms) == ""
  expect level.undo() == 1
  expect level.after(300ms - 1us) == ""
  expect level.after(1us) == "finish 0.0" and level.is_idle()
}

test "a hurry that's under way shortens a bump's wait" {
  (too_early, in_time) = each((40ms, 60ms), (50ms - 1us, 50ms))
  var level = Level([[slide(1, 10, 11, 400ms)], [slide(1, 11, 12, 50ms)]])
  _ = level.advance(too_early)
  _ = level.report([thud(1)])
  expect level.after(in_time - too_early) == "drop 2.0"
  _ = level.report([thud(1)])
  expect level.after(100ms - in_time) == "finish 0.0, start 1.0"
  expect level.after(50ms - 1us) == ""
  expect level.after(1us) == "finish 1.0, start 3.0, sound 3.0"
}

test "a bump counts only on the hurry that the held-up key presses need" {
  var level = three_quick_keys()
  _ = level.log(80, 170)
  _ = level.report([thud(1)])
  expect level.log(170, 180) == "170: drop 3.0; 180: finish 1.0, start 2.0"
  _ = level.report([thud(1)])
  expect level.log(180, 500) == "280: finish 2.0, start 4.0, sound 4.0; 360: finish 4.0"
}

test "a new bump counts on the hurry that a lower speed has just begun" {
  var level = held_up_move()
  level.set_speed(50)
  _ = level.report([thud(1)])
  expect level.log(20, 200) == "100: finish 0.0, start 1.0; 120: finish 1.0, start 2.0, sound 2.0"
}

test "a lower speed drops a bump that would be late, counting from its key press" {
  var level = waiting_bump(came_at: 0ms, waited: 50ms)
  level.set_speed(60)
  expect level.log(50, 200) == "100: finish 0.0, start 1.0, sound 1.0"

  level = waiting_bump(came_at: 0ms, waited: 50ms)
  level.set_speed(59)
  expect level.after(0s) == "drop 1.0"
  expect level.after(1h) == "finish 0.0"
  expect level.undo() == 1
}

test "a bump is kept if the speed is put back before the next frame" {
  var level = waiting_bump(came_at: 0ms, waited: 50ms)
  level.set_speed(10)
  level.set_speed(100)
  expect level.log(50, 500) == "80: finish 0.0, start 1.0, sound 1.0; 160: finish 1.0"
}

test "a report measures a waiting bump against the whole lag, and a frame against what's left" {
  (at_report, at_frame, cues) = each(
    (10, 100, "50: drop 1.0; 80: finish 0.0"),
    (40, 100, "80: finish 0.0, start 1.0, sound 1.0; 160: finish 1.0"),
    (40, 40, "50: drop 1.0; 125: finish 0.0"),
  )
  var level = Level([[slide(1, 10, 11, 80ms)], [thud(1)]])
  expect level.log(0, 50) == "0: start 0.0"
  level.set_speed(at_report)
  _ = level.report([])
  level.set_speed(at_frame)
  expect level.log(50, 500) == cues
}

test "a later move's hurry keeps a bump in time at a lower speed, until that move is undone" {
  var level = Level([[slide(1, 10, 9, 80ms)]])
  _ = level.report([thud(1)])
  _ = level.report([slide(1, 9, 8)])
  level.set_speed(10)
  expect level.log(0, 50) == "0: start 0.0"

  var undone = copy level
  expect level.log(50, 100) == "100: finish 0.0, start 1.0, sound 1.0, start 2.0"
  _ = undone.undo()
  expect undone.log(50, 1000) == "50: drop 2.0, drop 1.0; 450: finish 0.0"
}

test "a bump is dropped if a later move would start sooner, at any pace" {
  slowest = Pace { max_lag: endless, max_decorated_backlog: endless }
  var level = waiting_bump(came_at: 520ms, waited: 30ms, pace: each(Pace.standard(), slowest))
  _ = level.report([slide(2, 20, 21)])
  expect level.after(0s) == "drop 1.0, start 2.0"
  expect level.after(100ms - 1us) == "finish 0.0"
  expect level.after(1us) == "finish 2.0" and level.is_idle()
}

test "a bump is dropped if a later bump, or a later move's decoration, would start sooner" {
  var level = waiting_bump(came_at: 520ms, waited: 30ms)
  _ = level.report([each(slide(1, 11, 12), thud(1)), thud(2)])
  expect level.after(0s) == "drop 1.0, start 2.1, sound 2.1"
  expect level.after(50ms).starts_with("finish 0.0, start 2.0")
}

test "a bump starts first if a later move would start at the same instant" {
  var level = waiting_bump(came_at: 520ms, waited: 30ms)
  _ = level.report([slide(1, 11, 12)])
  expect level.after(50ms - 1us) == ""
  expect level.after(1us) == "finish 0.0, start 1.0, sound 1.0, start 2.0"
  expect level.after(80ms - 1us) == ""
  expect level.after(1us) == "finish 1.0"
  expect level.after(20ms - 1us) == ""
  expect level.after(1us) == "finish 2.0"
}

test "a bump is kept if a later move is empty, or its free pieces wait for the rest of it" {
  held_up = slide(1, 11, 12)
  move: List<Effect> =
    each([], [held_up, caused_by(0, slide(2, 20, 21))], [held_up, slide(2, 20, 12)])
  var level = waiting_bump(came_at: 520ms, waited: 30ms)
  _ = level.report(move)
  expect level.after(50ms).starts_with("finish 0.0, start 1.0, sound 1.0")
}

test "an undone bump turns around if it's playing, and doesn't sound again" {
  var level = Level([[thud(1)]])
  expect level.log(0, 30) == "0: start 0.0, sound 0.0"
  _ = level.undo()
  expect level.log(30, 500) == "30: turn_around 0.0<; 60: finish 0.0<"
}

test "an undone bump is dropped if it's waiting, and never sounds" {
  var level = Level([[slide(1, 10, 11, 80ms)], [thud(1)]])
  expect level.log(0, 30) == "0: start 0.0"
  _ = level.undo()
  expect level.log(30, 500) == "30: drop 1.0; 80: finish 0.0"
}

test "a thud that causes dust isn't a bump, and so causes a hurry" {
  dust = caused_by(0, Effect { pieces: [1], duration: 80ms, is_decoration: true })
  var level = Level([[slide(1, 10, 11, 2s)]])
  expect level.log(0, 100) == "0: start 0.0"
  _ = level.report([thud(1), dust])
  expect level.log(100, 500)
    == "200: finish 0.0, start 1.0, sound 1.0; 280: finish 1.0, start 1.1; 360: finish 1.1"
}
