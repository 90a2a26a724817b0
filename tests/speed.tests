// The speed that the game sets. hurries.tests and bumps.tests have what it does to those.

import ../helpers { coin, endless, long_slide, sparkle }
import ./level { Level, with_a_coin }

test "at speed 200, a move and its undo take half as long" {
  var level = Level([[long_slide(), coin()]], speed: 200, pieces: with_a_coin)
  expect level.log(0, 150) == "0: start 0.0; 100: start 0.1, sound 0.1; 125: finish 0.1"
  expect level.view() == "1:10>16@0.5 3:20"
  expect level.log(150, 1000) == "300: finish 0.0"
  _ = level.undo()
  expect level.log(1000, 2000)
    == "1000: start 0.0<; 1175: start 0.1<; 1200: finish 0.1<; 1300: finish 0.0<"
}

test "at any speed, the cues give durations and moments as they were reported" {
  var level = Level([[long_slide(), coin()]], speed: each(10, 200, 1000), pieces: with_a_coin)
  expect level.advance(1h).map(cue => cue.clip.effect)
    == [long_slide(), coin(), coin(), coin(), long_slide()]
}

test "at speed 50, a move and its undo take twice as long" {
  var level = Level([[long_slide(), coin()]], speed: 50, pieces: with_a_coin)
  expect level.log(0, 600) == "0: start 0.0; 400: start 0.1, sound 0.1; 500: finish 0.1"
  _ = level.undo()
  expect level.view() == "1:10>16@0.5 3:20"
  expect level.log(600, 2000)
    == "600: turn_around 0.0<; 700: start 0.1<; 800: finish 0.1<; 1200: finish 0.0<"
}

test "a new speed applies to what's playing and what's waiting, and nothing jumps" {
  var level = Level([[long_slide(), coin()]], pieces: with_a_coin)
  expect level.log(0, 100) == "0: start 0.0"
  expect level.view() == "1:10>16@{1.0 / 6.0} 2:12 3:20"
  level.set_speed(200)
  expect level.view() == "1:10>16@{1.0 / 6.0} 2:12 3:20"
  expect level.log(100, 200) == "150: start 0.1, sound 0.1; 175: finish 0.1"
  expect level.view() == "1:10>16@0.5 3:20"
  level.set_speed(25)
  expect level.view() == "1:10>16@0.5 3:20"
  expect level.log(200, 2000) == "1400: finish 0.0"
}

test "setting the speed isn't a move, and an undo doesn't take it back" {
  var level = Level([[long_slide(), coin()]], pieces: with_a_coin)
  _ = level.advance(1s)
  level.set_speed(500)
  expect level.is_idle() and level.undo() == 0
  expect level.log(1000, 2000)
    == "1000: start 0.0<; 1070: start 0.1<; 1080: finish 0.1<; 1120: finish 0.0<"
  expect level.report([long_slide()]) == 1
  expect level.log(2000, 3000) == "2000: start 1.0; 2120: finish 1.0"
}

test "what a frame plays is rounded up to a microsecond" {
  var level = Level([[long_slide()]], speed: 10)
  _ = level.advance(1us)
  expect level.view() == "1:10>16@{1.0 / 600_000.0} 2:20 3:30"
  _ = level.advance(25us)
  expect level.view() == "1:10>16@{4.0 / 600_000.0} 2:20 3:30"
  expect level.after(endless) == "finish 0.0" and level.is_idle()
}

test "the longest frame ends everything at any speed, even endless decoration" {
  var level = Level([[long_slide(), sparkle(50, endless)]], speed: each(10, 99, 1000))
  expect level.after(endless) == "start 0.0, start 0.1, sound 0.1, finish 0.0, finish 0.1"
  expect level.is_idle()
}

test "a frame that would play past the end of time finishes a move" {
  var level = Level([[long_slide()]], speed: each(101, 1000))
  expect level.after(endless - 1us) == "start 0.0, finish 0.0"
}
