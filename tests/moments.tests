// Effects that start partway through their causes.

import ../effects { CauseMoment, Effect }
import ../helpers { caused_at, caused_by, coin, in_cell, long_slide, slide, sparkle }
import ./level { Level, with_a_coin }

pub fn switch_door_and_fall() -> List<Effect> {
  switch = caused_at(0, 100ms, in_cell(11, 50ms))
  door = caused_by(1, in_cell(15, 200ms))
  [long_slide(), switch, door, caused_at(0, 300ms, slide(1, 16, none))]
}

// Tiles in cells 4, 3, 2 and 1, each of which follows the one before it for three cells.
pub fn four_tiles() -> Level {
  cells = [4, 3, 2, 1]
  var move = List<Effect>()
  for index, cell in cells {
    tile = Effect { ..slide(cell, cell, cell + 3, 300ms), cells: [cell + 1, cell + 2] }
    move.push(if index == 0 { tile } else { caused_at(index - 1, 30ms, tile) })
  }

  Level([move], pieces: cells.map(cell => (cell, cell)))
}

// The second move's effect has to wait for the first move's cell, long after its cause is over.
pub fn delayed_effect() -> Level {
  Level([[in_cell(50, 400ms)], [slide(1, 10, 11), caused_at(0, 50ms, in_cell(50, 100ms))]])
}

test "a coin is taken as the slide passes it, or with no moment once the slide is over" {
  var level = Level([[long_slide(), coin()]], pieces: with_a_coin)
  expect level.log(0, 1000)
    == "0: start 0.0; 200: start 0.1, sound 0.1; 250: finish 0.1; 600: finish 0.0"

  level = Level([[long_slide(), Effect { ..coin(), moments: [] }]], pieces: with_a_coin)
  expect level.log(0, 1000)
    == "0: start 0.0; 600: finish 0.0, start 0.1, sound 0.1; 650: finish 0.1"
}

test "an effect shares its chain's cells, but waits to move the same piece" {
  var level = Level([switch_door_and_fall()], pieces: with_a_coin)
  expect level.log(0, 1000)
    == "0: start 0.0; 100: start 0.1; 150: finish 0.1, start 0.2; 350: finish 0.2; "
      + "600: finish 0.0, start 0.3; 700: finish 0.3"
}

test "a piece's movements take turns, even with an effect between them that only involves it" {
  glow = caused_at(0, 100ms, Effect { pieces: [1], duration: 1s })
  var level = Level([[long_slide(), glow, caused_at(1, 0s, slide(1, 16, 17))]])
  expect level.log(0, 700)
    == "0: start 0.0; 100: start 0.1; 600: finish 0.0, start 0.2; 700: finish 0.2"
}

test "tiles follow each other along a row" {
  var level = four_tiles()
  expect level.log(0, 1000)
    == "0: start 0.0; 30: start 0.1; 60: start 0.2; 90: start 0.3; "
      + "300: finish 0.0; 330: finish 0.1; 360: finish 0.2; 390: finish 0.3"
}

test "decoration may have a moment, takes turns with its cause's other effects, and is dropped" {
  sparkles = [caused_at(0, 200ms, sparkle(12, 80ms)), caused_at(0, 400ms, sparkle(14, 80ms))]
  var level = Level([[long_slide(), coin(), sparkles[0], sparkles[1]]], pieces: with_a_coin)
  var hurried = copy level
  expect level.log(0, 1000)
    == "0: start 0.0; 200: start 0.1, sound 0.1; 250: finish 0.1, start 0.2, sound 0.2; "
      + "330: finish 0.2; 400: start 0.3, sound 0.3; 480: finish 0.3; 600: finish 0.0"

  _ = hurried.advance(100ms)
  _ = hurried.report([slide(1, 16, 17)])
  expect hurried.log(100, 1000)
    == "100: drop 0.2, drop 0.3; 120: start 0.1, sound 0.1; 130: finish 0.1; "
      + "200: finish 0.0, start 1.0; 300: finish 1.0"
}

test "an effect with a moment still waits for an earlier move's cell" {
  var level = delayed_effect()
  expect level.log(0, 1000)
    == "0: start 0.0, start 1.0; 25: finish 1.0; 100: finish 0.0, start 1.1; 200: finish 1.1"
}

test "the first and last moments follow the cause's cues, and a refused move takes no number" {
  var level = Level()
  cause = Effect { ..long_slide(), sound: 1 }
  nothing = Effect { duration: 50ms }
  expect level.report([
    cause,
    caused_at(0, each(-1us, 600ms + 1us), nothing),
  ]) fails :moment_out_of_range(1)
  expect level.report([cause, caused_at(0, 0s, nothing), caused_at(0, 600ms, nothing)]) == 0
  expect level.log(0, 1000)
    == "0: start 0.0, sound 0.0, start 0.1; 50: finish 0.1; 600: finish 0.0, start 0.2; "
      + "650: finish 0.2"
}

test "an effect waits for the later of two moments, and for a cause that has none" {
  (other, cues) = each((100ms, "300: start 0.2"), (400ms, "400: finish 0.1, start 0.2"))
  moments = [300ms, 200ms].map(at => CauseMoment { cause: 0, at })
  last = Effect { causes: [0, 1], moments, duration: 1s }
  var level = Level([[long_slide(), slide(3, 20, 21, other), last]], pieces: with_a_coin)
  _ = level.advance(100ms)
  expect level.log(100, 500) == cues
}

test "a cause with a moment isn't decoration, and an unrelated move doesn't wait for its effect" {
  var level =
    Level([[sparkle(50, 600ms), caused_at(0, 300ms, in_cell(51, 50ms))]], pieces: with_a_coin)
  _ = level.report([slide(3, 20, 21)])
  expect level.log(0, 100) == "0: start 0.0, sound 0.0, start 1.0; 100: finish 1.0"
  _ = level.report([in_cell(50, 10ms)])
  expect level.log(100, 200) == "140: start 0.1; 150: finish 0.1; 200: finish 0.0, start 2.0"
}
