// How fast the queue plays when key presses are held up.

import ../conductor { Pace }
import ../effects { Effect }
import ../helpers { caused_by, in_cell, slide, sparkle, walk }
import ./level { Level }

// At 80 ms, a third slide has just come behind a hurried one of 3 s and one of 160 ms.
pub fn three_quick_keys() -> Level {
  var level = Level(walk([3000, 160]))
  expect level.log(0, 80) == "0: start 0.0"
  _ = level.report([slide(1, 12, 13)])
  level
}

// At 20 ms and speed 100, a second move has 60 ms left to wait, with no hurry.
pub fn held_up_move() -> Level {
  var level = Level([[slide(1, 10, 9, 80ms)]])
  _ = level.report([slide(1, 9, 8, 10ms)])
  _ = level.advance(20ms)
  level
}

test "a backlog is played within the lag, and the newest move at normal speed" {
  var level = Level(walk([100; 5]))
  expect level.after(25ms) == "start 0.0, finish 0.0, start 1.0"
  expect level.after(75ms) == "finish 1.0, start 2.0, finish 2.0, start 3.0, finish 3.0, start 4.0"
  _ = level.advance(50ms)
  expect level.view() == "1:14>15@0.5 2:20 3:30"
}

test "a long move isn't hurried until it holds up another" {
  var level = Level([[slide(1, 10, 11, 1s)], [slide(2, 20, 21)]])
  _ = level.advance(200ms)
  expect level.view() == "1:10>11@0.2 2:21 3:30"
  _ = level.report([slide(1, 11, 12)])
  _ = level.advance(50ms)
  expect level.view() == "1:10>11@0.6 2:21 3:30"
}

test "a move is hurried if only its later effects are held up" {
  held_up = [slide(2, 20, 21, 10ms), caused_by(0, slide(1, 11, 12))]
  var level = Level([[slide(1, 10, 11, 1s)], held_up])
  _ = level.advance(150ms)
  expect level.view() == "1:11>12@0.5 2:21 3:30"
}

test "the backlog lasts until a piece is free, even if the next move only needs it later" {
  first = [slide(1, 10, 11, 500ms), caused_by(0, sparkle(11))]
  second = [slide(2, 20, 21, 600ms), caused_by(0, slide(1, 11, 12))]
  var level = Level([first, second])
  expect level.after(100ms) == "drop 0.1, start 0.0, start 1.0, finish 0.0"
  expect level.after(100ms) == "finish 1.0, start 1.1"
}

test "a hurry speeds up everything that's playing, related or not" {
  door: List<Effect> = [in_cell(50, 1s)]
  var level = Level([door] + walk([400, 100]))
  expect level.log(0, 1000)
    == "0: start 0.0, start 1.0; 100: finish 1.0, start 2.0; 200: finish 2.0; 700: finish 0.0"
}

test "a hurry slows down once its most urgent key press is served" {
  var level = three_quick_keys()
  expect level.log(80, 140) == "100: finish 0.0, start 1.0"
  expect level.view() == "1:11>12@0.5 2:20 3:30"
  expect level.log(140, 500) == "180: finish 1.0, start 2.0; 280: finish 2.0"
}

test "a hurry speeds up for a later key press that's more urgent" {
  var level = Level(walk([200, 900]))
  expect level.log(0, 50) == "0: start 0.0"
  _ = level.report([slide(1, 12, 13)])
  expect level.log(50, 500)
    == "60: finish 0.0, start 1.0; 150: finish 1.0, start 2.0; 250: finish 2.0"
}

test "many undos are hurried like many moves" {
  var level = Level(walk([100; 5]))
  _ = level.advance(1s)
  for move in reverse 0..5 { expect level.undo() == move }
  _ = level.advance(125ms)
  expect level.view() == "1:10>11@0.75 2:20 3:30"
}

test "with no lag allowed, a frame of no length plays the backlog of moves and of undos" {
  var level = Level(walk([100; 3]), Pace { ..Pace.standard(), max_lag: 0s })
  expect level.log(0, 40) == "0: start 0.0, finish 0.0, start 1.0, finish 1.0, start 2.0"
  expect level.undo() == 2 and level.undo() == 1
  expect level.log(40, 140) == "40: turn_around 2.0<, finish 2.0<, start 1.0<; 140: finish 1.0<"
  expect level.view() == "1:11 2:20 3:30"
}

test "undo drops a move that hasn't started, and the hurry that it caused" {
  var level = Level([[slide(1, 10, 11, 1s)], [slide(1, 11, 12)]])
  expect level.undo() == 1
  expect level.after(100ms) == "drop 1.0, start 0.0"
  expect level.view() == "1:10>11@0.1 2:20 3:30"
}

test "a hurry ends once the key press that needed it is undone" {
  var level = Level(walk([100, 500, 100]))
  level.undo_after(10)
  expect level.log(10, 1000) == "10: drop 2.0; 50: finish 0.0, start 1.0; 550: finish 1.0"
}

test "an undo and a key in one frame skip nothing" {
  var level = Level(walk([100, 500, 100]))
  _ = level.advance(16_666us)
  _ = level.undo()
  _ = level.report([slide(1, 12, 14)])
  expect level.after(0s) == "drop 2.0"
  expect level.view() == "1:10>11@0.99996 2:20 3:30"
  expect level.after(50ms) == "finish 0.0, start 1.0"
  expect level.view() == "1:11>12@0.499996 2:20 3:30"
  expect level.after(50ms) == "finish 1.0, start 3.0"
}

test "forgetting the history doesn't end a hurry" {
  var level = Level(walk([100; 5]))
  level.forget_history()
  _ = level.advance(150ms)
  expect level.view() == "1:14>15@0.5 2:20 3:30"
}

test "a hurry isn't multiplied by the speed" {
  var level = Level([[slide(1, 10, 9, 150ms)]], speed: 200)
  _ = level.report([slide(1, 9, 8)])
  expect level.log(0, 500) == "0: start 0.0; 75: finish 0.0, start 1.0; 125: finish 1.0"

  level = Level([[slide(1, 10, 9, 400ms)]], speed: 200)
  _ = level.report([slide(1, 9, 8)])
  expect level.log(0, 500) == "0: start 0.0; 100: finish 0.0, start 1.0; 150: finish 1.0"
}

test "a lower speed gives a move that's held up no more than its lag" {
  var level = held_up_move()
  level.set_speed(10)
  expect level.log(20, 500) == "100: finish 0.0, start 1.0; 200: finish 1.0"
}

test "a lower speed begins no hurry for a move that will still be in time" {
  var level = held_up_move()
  _ = level.advance(55ms)
  level.set_speed(25)
  expect level.log(75, 500) == "95: finish 0.0, start 1.0; 135: finish 1.0"
}

test "a speed that's put back before the next frame doesn't hurry a move" {
  var level = held_up_move()
  level.set_speed(10)
  level.set_speed(100)
  expect level.log(20, 500) == "80: finish 0.0, start 1.0; 90: finish 1.0"
}

test "an earlier move keeps its own limit, whether a later one comes before or after the speed" {
  var level = held_up_move()
  _ = level.advance(40ms)
  is_speed_first = each(true, false)
  if is_speed_first { level.set_speed(10) }
  _ = level.report([slide(1, 8, 7, 10ms)])
  level.set_speed(10)
  expect level.log(60, 500)
    == "100: finish 0.0, start 1.0; 160: finish 1.0, start 2.0; 260: finish 2.0"
}

test "undos that were queued while the key was held keep their limit when it's let go" {
  var level = Level([[slide(1, 10, 9)]], speed: 1000)
  _ = level.report([slide(1, 9, 8, 800ms)])
  _ = level.advance(1s)
  expect level.undo() == 1 and level.undo() == 0
  expect level.log(0, 50) == "0: start 1.0<"
  level.set_speed(100)
  expect level.log(50, 500) == "100: finish 1.0<, start 0.0<; 200: finish 0.0<"
}

test "a speed that no frame used leaves no hurry behind" {
  var level = Level(walk([800, 100]), speed: 1000)
  if each(false, true) {
    level.set_speed(100)
    level.set_speed(1000)
  }

  expect level.log(0, 60) == "0: start 0.0"
  level.set_speed(100)
  expect level.log(60, 500) == "100: finish 0.0, start 1.0; 200: finish 1.0"
}
