// Undoing a move with no moment, undone decoration, and the history.

import ../effects { Effect }
import ../helpers { caused_at, caused_by, endless_glow, slide, sparkle, walk }
import ./level { Level, unhurried }

test "undo turns a half-finished effect around where it is" {
  var level = Level([[slide(1, 10, 11)]], unhurried)
  _ = level.advance(75ms)
  expect level.undo() == 0
  expect level.view() == "1:10>11@0.75 2:20 3:30"
  expect level.after(50ms) == "turn_around 0.0<"
  expect level.view() == "1:10>11@0.25 2:20 3:30"
  expect level.after(25ms) == "finish 0.0<"
  expect level.view() == "1:10 2:20 3:30" and level.is_idle()
}

test "undo plays a finished move backward, effects before causes, with no sound or decoration" {
  fall = Effect { ..slide(2, 20, none), causes: [0], sound: 3 }
  var level = Level([[slide(1, 10, 11), fall, caused_by(1, sparkle(20))]], unhurried)
  _ = level.advance(1s)
  _ = level.undo()
  expect level.view() == "1:11 3:30"
  expect level.after(1s) == "start 0.1<, finish 0.1<, start 0.0<, finish 0.0<"
  expect level.view() == "1:10 2:20 3:30"
}

test "undo in the middle of a chain reaction unwinds it from there, at normal speed" {
  chain = [slide(1, 10, 11), caused_by(0, slide(2, 20, 21, 1s)), caused_by(1, slide(3, 30, 31))]
  var level = Level([chain])
  _ = level.advance(600ms)
  _ = level.undo()
  expect level.after(499ms) == "drop 0.2, turn_around 0.1<"
  expect level.after(1ms) == "finish 0.1<, start 0.0<"
}

test "a move that's made during an undo waits for the piece to get back" {
  var level = Level([[slide(1, 10, 11)]], unhurried)
  _ = level.advance(40ms)
  _ = level.undo()
  expect level.report([slide(1, 10, 9)]) == 1
  expect level.after(39ms) == "turn_around 0.0<"
  expect level.after(1ms) == "finish 0.0<, start 1.0"
}

test "a long run of undos goes back through each move's cells" {
  var level = Level(walk([100; 100]))
  for move in reverse 0..100 {
    expect level.undo() == move
    _ = level.advance(1s)
    expect level.view() == "1:{10 + move} 2:20 3:30"
  }
}

test "undo turns decoration around too, even if its cell is in use" {
  var level = Level([[sparkle(11, 1s)], [slide(1, 10, 11)]], unhurried)
  _ = level.advance(200ms)
  expect level.undo() == 1 and level.undo() == 0
  expect level.after(50ms) == "turn_around 0.0<, start 1.0<"
  expect level.animations().map(it => it.progress) == [0.5, 0.15]
}

test "an undone glow goes back if that ends within a second of the rest of the undo" {
  var level = Level([[slide(1, 10, 11), caused_by(0, endless_glow())]])
  level.undo_after(1200)
  expect level.log(1200, 2300)
    == "1200: turn_around 0.1<, start 0.0<; 1300: finish 0.0<; 2300: finish 0.1<"
}

test "an undone glow goes out at once if it would end over a second after the rest of the undo" {
  time = each(1201, 600_000)
  var level = Level([[slide(1, 10, 11), caused_by(0, endless_glow())]])
  level.undo_after(time)
  expect level.log(time, time + 100)
    == "{time}: turn_around 0.1<, finish 0.1<, start 0.0<; {time + 100}: finish 0.0<"
  expect level.is_idle()
}

test "an undone glow that was a move by itself has a second from the undo to get back" {
  (time, cues) = each(
    (1000, "1000: turn_around 0.0<; 2000: finish 0.0<"),
    (1001, "1001: turn_around 0.0<, finish 0.0<"),
  )
  var level = Level([[endless_glow()]])
  level.undo_after(time)
  expect level.log(time, 2000) == cues and level.is_idle()
}

test "an undone glow that goes out at once is listed at progress 0 until the next frame" {
  var level = Level([[endless_glow()]])
  level.undo_after(5000)
  expect level.animations().map(it => (it.clip.is_backward, it.progress)) == [(true, 0.0)]
  expect not level.is_idle()
  expect level.after(0s) == "turn_around 0.0<, finish 0.0<" and level.is_idle()
}

test "on undo, a long trail goes back with the slide that it follows" {
  trail = caused_at(0, 200ms, Effect { ..endless_glow(), duration: 2800ms })
  var level = Level([[slide(1, 10, 11, 3s), trail]])
  level.undo_after(2000)
  expect level.log(2000, 4000)
    == "2000: turn_around 0.1<, turn_around 0.0<; 3800: finish 0.1<; 4000: finish 0.0<"
}

test "undone decoration's second is at normal speed, and other decoration doesn't lengthen it" {
  (speed, cues) =
    each((50, "200: finish 0.1<; 2200: finish 0.2<"), (200, "50: finish 0.1<; 550: finish 0.2<"))
  var level = Level([[endless_glow(), slide(2, 20, 21), caused_by(1, sparkle(21, 2s))]], unhurried)
  _ = level.advance(1200ms)
  level.set_speed(speed)
  _ = level.undo()
  expect level.after(0s) == "turn_around 0.2<, turn_around 0.0<, finish 0.0<, start 0.1<"
  expect level.log(0, 3000) == cues
}

test "undone decoration's second counts from the end of an undo that has to wait" {
  (time, last) = each((1700, "1600: finish 0.1<"), (1701, "600: finish 0.0<"))
  first: List<Effect> = [slide(1, 10, 11), caused_by(0, endless_glow())]
  var level = Level([first, [slide(1, 11, 12, 500ms)]], unhurried)
  level.undo_after(time)
  _ = level.undo()
  expect level.log(0, 2000).ends_with(last) and level.is_idle()
}

test "a move with no effects can be undone, but a forgotten one can't" {
  var level = Level([[slide(1, 10, 11)], []], unhurried)
  expect level.undo() == 1
  level.forget_history()
  expect level.undo() is none
  _ = level.advance(1s)
  expect level.view() == "1:11 2:20 3:30"
}

test "forgetting the history keeps the cues that are waiting to be returned" {
  var level = Level([[slide(1, 10, 11)]], unhurried)
  _ = level.undo()
  level.forget_history()
  expect level.after(0s) == "drop 0.0"
}

test "moves after a forgotten one get new numbers, and undo goes back as far as it" {
  var level = Level([[slide(1, 10, 11)]], unhurried)
  _ = level.advance(each(0s, 1s))
  level.forget_history()
  expect level.report([slide(1, 11, 12)]) == 1
  expect level.undo() == 1 and level.undo() is none
  _ = level.advance(1s)
  expect level.view() == "1:11 2:20 3:30"
}
