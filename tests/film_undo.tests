// Undoing a move that has a moment, which plays like a film in reverse.

import ../conductor { Pace }
import ../effects { Effect }
import ../helpers { caused_at, coin, endless, in_cell, long_slide, slide, sparkle }
import ./level { Level, unhurried, with_a_coin }
import ./moments { delayed_effect, four_tiles, switch_door_and_fall }

// At 500 ms the slide is playing, the coin has been over for 250 ms and a switch for 50 ms. A
// second move, which has involved the coin since it was over, is undone along with them.
fn undone_behind(length: Duration, pace: Pace) -> Level {
  switch = caused_at(0, 400ms, in_cell(14, 50ms))
  var level = Level([[long_slide(), coin(), switch]], pace, pieces: with_a_coin)
  _ = level.advance(250ms)
  _ = level.report([Effect { pieces: [2], duration: length }])
  level.undo_after(250)
  _ = level.undo()
  expect level.after(0s) == "turn_around 0.0<, start 1.0<"
  level
}

// The slide and the coin come at 0, and an unrelated move of two steps at 100 ms. Both are undone.
fn undone_twice_at(time: Int) -> Level {
  var level = Level([[long_slide(), coin()]], pieces: with_a_coin)
  _ = level.advance(100ms)
  _ = level.report([slide(3, 20, 21, 10ms), slide(3, 21, 22, 90ms)])
  level.undo_after(time - 100)
  _ = level.undo()
  level
}

test "undo puts the coin back as the slide passes it again" {
  var level = Level([[long_slide(), coin()]], pieces: with_a_coin)
  level.undo_after(1000)
  expect level.log(1000, 1400) == "1000: start 0.0<; 1350: start 0.1<; 1400: finish 0.1<"
  expect level.view() == "1:10>16@{1.0 / 3.0} 2:12 3:20"
  expect level.log(1400, 2000) == "1600: finish 0.0<"
}

test "with no moment, undo puts the coin back first" {
  var level = Level([[long_slide(), Effect { ..coin(), moments: [] }]], pieces: with_a_coin)
  level.undo_after(1000)
  expect level.log(1000, 2000)
    == "1000: start 0.1<; 1050: finish 0.1<, start 0.0<; 1650: finish 0.0<"
}

test "an early undo drops the coin, turns it around, or plays it backward" {
  (time, cues) = each(
    (100, "100: drop 0.1, turn_around 0.0<; 200: finish 0.0<"),
    (220, "220: turn_around 0.1<, turn_around 0.0<; 240: finish 0.1<; 440: finish 0.0<"),
    (400, "400: turn_around 0.0<; 550: start 0.1<; 600: finish 0.1<; 800: finish 0.0<"),
  )
  var level = Level([[long_slide(), coin()]], pieces: with_a_coin)
  level.undo_after(time)
  expect level.log(time, 1000) == cues
  expect level.view() == "1:10 2:12 3:20"
}

test "undo plays a fall, a slide, a door and a switch like a film in reverse" {
  var level = Level([switch_door_and_fall()], pieces: with_a_coin)
  level.undo_after(2000)
  expect level.log(2000, 3000)
    == "2000: start 0.3<; 2100: finish 0.3<, start 0.0<; 2350: start 0.2<; "
      + "2550: finish 0.2<, start 0.1<; 2600: finish 0.1<; 2700: finish 0.0<"
}

test "on undo, tiles follow each other back along their row" {
  var level = four_tiles()
  level.undo_after(1000)
  expect level.log(1000, 2000)
    == "1000: start 0.3<; 1030: start 0.2<; 1060: start 0.1<; 1090: start 0.0<; "
      + "1300: finish 0.3<; 1330: finish 0.2<; 1360: finish 0.1<; 1390: finish 0.0<"
}

test "undo leaves out the time in which a move was only waiting" {
  var level = delayed_effect()
  level.undo_after(1000)
  expect level.log(1000, 2000)
    == "1000: start 1.1<; 1100: finish 1.1<, start 1.0<; 1200: finish 1.0<"
}

test "a moment on decoration makes an undo a film too, and decoration's time is left out" {
  glint = caused_at(0, 0s, sparkle(50, 1s))
  var level = Level([[slide(1, 10, 11), slide(3, 20, 21, 300ms), glint]], pieces: with_a_coin)
  level.undo_after(500)
  expect level.log(500, 2000)
    == "500: turn_around 0.2<, start 0.1<; 700: start 0.0<; 800: finish 0.1<, finish 0.0<; "
      + "1000: finish 0.2<"
}

test "a move that was cut short where times end is undone one movement at a time" {
  var level = Level([[sparkle(50, endless)]], unhurried)
  _ = level.advance(endless - 50ms)
  _ = level.report([slide(1, 10, 11), caused_at(0, 0s, slide(1, 11, 12))])
  level.undo_after(1000)
  expect level.log(0, 1000) == "0: start 1.1<; 100: finish 1.1<, start 1.0<; 200: finish 1.0<"
}

test "an earlier key press that holds the coin's cell puts off the slide's undo too" {
  var level = Level([[long_slide(), coin()]], pieces: with_a_coin)
  _ = level.advance(600ms)
  _ = level.report([slide(3, 20, 12, 80ms)])
  level.undo_after(400)
  _ = level.undo()
  expect level.log(1000, 2000)
    == "1000: start 1.0<; 1080: finish 1.0<, start 0.0<; 1430: start 0.1<; 1480: finish 0.1<; "
      + "1680: finish 0.0<"
}

test "an undo doesn't put off what has finished if the earlier key press is over in time" {
  var level = undone_behind(40ms, unhurried)
  expect level.log(500, 2000)
    == "540: finish 1.0<; 550: start 0.2<; 600: finish 0.2<; 750: start 0.1<; 800: finish 0.1<; "
      + "1000: finish 0.0<"
}

test "an undo puts off all that has finished alike, and doesn't hold back what has turned around" {
  var level = undone_behind(200ms, unhurried)
  expect level.log(500, 2000)
    == "700: finish 1.0<, start 0.2<; 750: finish 0.2<; 900: start 0.1<; 950: finish 0.1<; "
      + "1000: finish 0.0<"
}

test "an undo's wait for an earlier key press is hurried, even once it has turned around" {
  var level = undone_behind(200ms, Pace.standard())
  expect level.log(500, 2000)
    == "600: finish 1.0<, start 0.2<; 650: finish 0.2<; 800: start 0.1<; 850: finish 0.1<; "
      + "900: finish 0.0<"
}

test "an unrelated move doesn't wait for the rest of an undo with moments, or change it" {
  var level = Level([[long_slide(), coin()]], pieces: with_a_coin)
  level.undo_after(1000)
  _ = level.advance(10ms)
  _ = level.report([slide(3, 20, 21)])
  expect level.log(1010, 2000)
    == "1010: start 1.0; 1110: finish 1.0; 1350: start 0.1<; 1400: finish 0.1<; 1600: finish 0.0<"
}

test "a later move waits for an undo that's put off, unless some of it has turned around" {
  var level = undone_behind(200ms, unhurried)
  _ = level.report([slide(3, 20, 21)])
  expect level.after(0s) == "start 2.0"

  level = Level([[long_slide(), coin()]], pieces: with_a_coin)
  _ = level.advance(600ms)
  _ = level.report([in_cell(12, 80ms)])
  level.undo_after(400)
  _ = level.undo()
  _ = level.report([slide(3, 20, 21)])
  expect level.log(1000, 1100) == "1000: start 1.0<; 1080: finish 1.0<, start 0.0<, start 2.0"
}

test "an undo that has turned around doesn't wait for an unrelated one to begin" {
  var level = undone_twice_at(260)
  expect level.log(260, 1000)
    == "260: turn_around 0.0<, start 1.1<; 270: start 0.1<; 320: finish 0.1<; "
      + "350: finish 1.1<, start 1.0<; 360: finish 1.0<; 520: finish 0.0<"
}

test "an undo that turns nothing around waits for an unrelated one to begin" {
  var level = undone_twice_at(1000)
  expect level.log(1000, 2000)
    == "1000: start 1.1<; 1090: finish 1.1<, start 1.0<, start 0.0<; 1100: finish 1.0<; "
      + "1440: start 0.1<; 1490: finish 0.1<; 1690: finish 0.0<"
}

test "an undo waits for another to begin if it turns only decoration around, or has no moment" {
  move: List<Effect> = each(
    [in_cell(50, 100ms), caused_at(0, 0s, sparkle(51, 1s))],
    [in_cell(50, 100ms), in_cell(51, 1s)],
  )
  var level = Level([move, [slide(3, 30, 31, 10ms), slide(3, 31, 32, 90ms)]])
  level.undo_after(200)
  _ = level.undo()
  expect level.log(200, 290)
    == "200: turn_around 0.1<, start 1.1<; 290: finish 1.1<, start 1.0<, start 0.0<"
}

test "an unrelated undo isn't a backlog for one that has turned around" {
  var level = Level([[long_slide(), coin()]], pieces: with_a_coin)
  _ = level.report([slide(3, 20, 21, 10ms), slide(3, 21, 22, 240ms)])
  level.undo_after(260)
  _ = level.undo()
  expect level.log(260, 1000).ends_with("510: finish 1.0<; 520: finish 0.0<")
}
