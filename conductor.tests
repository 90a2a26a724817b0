import ./effects { CauseMoment, Motion }
import ./helpers { caused_at, caused_by, slide, sparkle, three_pieces, thud }

// What the C++ header passes for Duration::max().
const endless = Duration.from_ms(Int.max_value())

const unhurried = Pace { max_lag: 1h, max_decorated_backlog: 1h }

fn level(moves: [List<Effect>] = [], pace: Pace = unhurried) -> Conductor {
  var conductor = Conductor.new(three_pieces(), pace)
  for move in moves { _ = conductor.report(move) }
  conductor
}

// Advances, and lists the cues. "start 1.0" is the start of move 1's first effect, and "start 1.0<"
// is the start of that effect going backward.
fn Conductor.after(edit self, elapsed: Duration) -> Text {
  @advance(elapsed).map(cue_name).join(", ")
}

fn cue_name(cue: Cue) -> Text {
  direction = if cue.clip.is_backward { "<" } else { "" }
  "{cue.kind.name} {cue.clip.move}.{cue.clip.index}{direction}"
}

// Lists the poses. "1:10" is piece 1 in cell 10, and "1:10>11@0.5" is halfway from there to 11.
fn Conductor.view(self) -> Text {
  @poses()
    .map(pose => match pose.position {
      :resting(cell) => "{pose.piece}:{cell}"
      :moving(it) => "{pose.piece}:{cell_name(it.from)}>{cell_name(it.to)}@{it.progress}"
    })
    .join(" ")
}

fn cell_name(cell: Int?) -> Text {
  if cell is some(number) { "{number}" } else { "off" }
}

test "a refused call changes nothing" {
  var conductor = level([[slide(1, 10, 11)]])
  before = copy conductor
  expect conductor.report([slide(2, 20, 21), slide(1, 10, 12)]) fails :wrong_origin(_)
  expect conductor.report([caused_by(0, slide(2, 20, 21))]) fails :bad_cause(0)
  expect conductor.report([slide(2, 20, 21, 2h)]) fails :too_long(0)
  too_late = caused_at(0, 101ms, sparkle(21))
  expect conductor.report([slide(2, 20, 21), too_late]) fails :moment_out_of_range(1)
  expect conductor.advance(-1us) fails :negative_time
  expect conductor.board == before.board and conductor.history == before.history
  expect conductor.timeline == before.timeline and conductor.pending == before.pending
  expect conductor.pace == before.pace and conductor.speed == before.speed
  expect conductor.next_move == before.next_move
}

test "an effect may last an hour, but no longer" {
  var conductor = level([], Pace.standard())
  overlong = Effect { pieces: [1], duration: each(1h + 1us, endless) }
  expect conductor.report([overlong]) fails :too_long(0)
  expect conductor.report([Effect { pieces: [1], duration: 1h }]) == 0
  expect conductor.after(10ms) == "start 0.0"
  _ = conductor.report([slide(1, 10, 11, 500ms)])
  expect conductor.after(100ms - 1us) == ""
  expect conductor.after(1us) == "finish 0.0, start 1.0"
  _ = conductor.advance(250ms)
  expect conductor.view() == "1:10>11@0.5 2:20 3:30"
}

test "decoration may be endless, unless its mark is ignored" {
  glow = Effect { pieces: [1], duration: endless, is_decoration: true }
  var conductor = level([], Pace.standard())
  drift = Effect { ..slide(1, 10, 11, endless), is_decoration: true }
  expect conductor.report([glow, drift]) fails :too_long(1)
  expect conductor.report([glow, caused_by(0, sparkle(50))]) fails :too_long(0)
  expect conductor.report([glow]) == 0
  _ = conductor.advance(10ms)
  _ = conductor.report([slide(1, 10, 11, 500ms)])
  _ = conductor.advance(250ms)
  expect conductor.view() == "1:10>11@0.5 2:20 3:30"
}

test "a negative pace is refused" {
  expect Conductor.new([], Pace { ..unhurried, max_lag: -1us }) fails :negative_time
  expect Conductor.new([], Pace { ..unhurried, max_decorated_backlog: -1us }) fails :negative_time
}

// Plays from one time to another, in ms, and lists the cues with their times. Each has to fall on
// an exact ms. At another speed that's checked to 20 µs, so that no frame is rounded up.
fn Conductor.log(edit self, from: Int, to: Int) -> Text {
  var lines = List<Text>()
  last_frame = if @speed == 100 { 1us } else { 20us }
  for time in from..=to {
    if time > from { expect @after(1ms - last_frame) == "" }
    cues = @after(if time > from { last_frame } else { 0s })
    if not cues.is_empty() { lines.push("{time}: {cues}") }
  }

  lines.join("; ")
}

// A level with piece 2 in the way of the long slide, and a move reported at 0.
fn icy_level(move: [Effect], pace: Pace = Pace.standard()) -> Conductor {
  placements = [(1, 10), (2, 12), (3, 20)].map(((piece, cell)) => Placement { piece, cell })
  var conductor = Conductor.new(placements, pace)
  expect conductor.report(move) == 0
  conductor
}

fn long_slide() -> Effect {
  Effect { ..slide(1, 10, 16, 600ms), cells: [11, 12, 13, 14, 15] }
}

fn coin() -> Effect {
  caused_at(0, 200ms, Effect { ..slide(2, 12, none, 50ms), sound: 3 })
}

fn in_cell(cell: Cell, duration: Duration) -> Effect { Effect { cells: [cell], duration } }

fn switch_door_and_fall() -> List<Effect> {
  switch = caused_at(0, 100ms, in_cell(11, 50ms))
  door = caused_by(1, in_cell(15, 200ms))
  [long_slide(), switch, door, caused_at(0, 300ms, slide(1, 16, none))]
}

// Tiles in cells 4, 3, 2 and 1, each of which follows the one before it for three cells.
fn four_tiles() -> Conductor {
  cells = [4, 3, 2, 1]
  var conductor = Conductor.new(cells.map(cell => Placement { piece: cell, cell }), Pace.standard())
  var move = List<Effect>()
  for index, cell in cells {
    tile = Effect { ..slide(cell, cell, cell + 3, 300ms), cells: [cell + 1, cell + 2] }
    move.push(if index == 0 { tile } else { caused_at(index - 1, 30ms, tile) })
  }

  _ = conductor.report(move)
  conductor
}

// The second move's effect has to wait for the first move's cell, long after its cause is over.
fn delayed_effect() -> Conductor {
  var conductor = icy_level([in_cell(50, 400ms)])
  _ = conductor.report([slide(1, 10, 11), caused_at(0, 50ms, in_cell(50, 100ms))])
  conductor
}

fn Conductor.undo_after(edit self, ms: Int) {
  _ = @advance(ms * 1ms)
  expect @undo() is not none
}

test "undo puts the coin back as the slide passes it again" {
  var conductor = icy_level([long_slide(), coin()])
  conductor.undo_after(1000)
  expect conductor.log(1000, 1400) == "1000: start 0.0<; 1350: start 0.1<; 1400: finish 0.1<"
  expect conductor.view() == "1:10>16@{1.0 / 3.0} 2:12 3:20"
  expect conductor.log(1400, 2000) == "1600: finish 0.0<"
}

test "an unrelated move doesn't wait for the rest of that undo, or change it" {
  var conductor = icy_level([long_slide(), coin()])
  conductor.undo_after(1000)
  _ = conductor.advance(10ms)
  _ = conductor.report([slide(3, 20, 21)])
  expect conductor.log(1010, 2000)
    == "1010: start 1.0; 1110: finish 1.0; 1350: start 0.1<; 1400: finish 0.1<; 1600: finish 0.0<"
}

test "with no moment, undo puts the coin back first" {
  var conductor = icy_level([long_slide(), Effect { ..coin(), moments: [] }])
  conductor.undo_after(1000)
  expect conductor.log(1000, 2000)
    == "1000: start 0.1<; 1050: finish 0.1<, start 0.0<; 1650: finish 0.0<"
}

test "an early undo drops the coin, turns it around, or plays it backward" {
  (time, cues) = each(
    (100, "100: drop 0.1, turn_around 0.0<; 200: finish 0.0<"),
    (220, "220: turn_around 0.1<, turn_around 0.0<; 240: finish 0.1<; 440: finish 0.0<"),
    (400, "400: turn_around 0.0<; 550: start 0.1<; 600: finish 0.1<; 800: finish 0.0<"),
  )
  var conductor = icy_level([long_slide(), coin()])
  conductor.undo_after(time)
  expect conductor.log(time, 1000) == cues
  expect conductor.view() == "1:10 2:12 3:20"
}

test "undo plays a fall, a slide, a door and a switch like a film in reverse" {
  var conductor = icy_level(switch_door_and_fall())
  conductor.undo_after(2000)
  expect conductor.log(2000, 3000)
    == "2000: start 0.3<; 2100: finish 0.3<, start 0.0<; 2350: start 0.2<; "
      + "2550: finish 0.2<, start 0.1<; 2600: finish 0.1<; 2700: finish 0.0<"
}

test "tiles follow each other back" {
  var conductor = four_tiles()
  conductor.undo_after(1000)
  expect conductor.log(1000, 2000)
    == "1000: start 0.3<; 1030: start 0.2<; 1060: start 0.1<; 1090: start 0.0<; "
      + "1300: finish 0.3<; 1330: finish 0.2<; 1360: finish 0.1<; 1390: finish 0.0<"
}

test "undo leaves out the time in which a move was only waiting" {
  var conductor = delayed_effect()
  conductor.undo_after(1000)
  expect conductor.log(1000, 2000)
    == "1000: start 1.1<; 1100: finish 1.1<, start 1.0<; 1200: finish 1.0<"
}

test "an earlier key press that holds the coin's cell puts off the slide too" {
  var conductor = icy_level([long_slide(), coin()])
  _ = conductor.advance(600ms)
  _ = conductor.report([slide(3, 20, 12, 80ms)])
  conductor.undo_after(400)
  _ = conductor.undo()
  expect conductor.log(1000, 2000)
    == "1000: start 1.0<; 1080: finish 1.0<, start 0.0<; 1430: start 0.1<; 1480: finish 0.1<; "
      + "1680: finish 0.0<"
}

// At 500 ms the slide is playing, the coin has been over for 250 ms and a switch for 50 ms. A
// second move, which has involved the coin since it was over, is undone along with them.
fn undone_behind(length: Duration, pace: Pace) -> Conductor {
  switch = caused_at(0, 400ms, in_cell(14, 50ms))
  var conductor = icy_level([long_slide(), coin(), switch], pace)
  _ = conductor.advance(250ms)
  _ = conductor.report([Effect { pieces: [2], duration: length }])
  conductor.undo_after(250)
  _ = conductor.undo()
  expect conductor.after(0s) == "turn_around 0.0<, start 1.0<"
  conductor
}

test "what has finished isn't put off if the earlier key press is over in time" {
  var conductor = undone_behind(40ms, unhurried)
  expect conductor.log(500, 2000)
    == "540: finish 1.0<; 550: start 0.2<; 600: finish 0.2<; 750: start 0.1<; 800: finish 0.1<; "
      + "1000: finish 0.0<"
}

test "what has finished is put off alike, and what has turned around isn't held back" {
  var conductor = undone_behind(200ms, unhurried)
  expect conductor.log(500, 2000)
    == "700: finish 1.0<, start 0.2<; 750: finish 0.2<; 900: start 0.1<; 950: finish 0.1<; "
      + "1000: finish 0.0<"
}

test "that wait is hurried" {
  var conductor = undone_behind(200ms, Pace.standard())
  expect conductor.log(500, 2000)
    == "600: finish 1.0<, start 0.2<; 650: finish 0.2<; 800: start 0.1<; 850: finish 0.1<; "
      + "900: finish 0.0<"
}

test "a later move waits for an undo that's put off, unless some of it has turned around" {
  var conductor = undone_behind(200ms, unhurried)
  _ = conductor.report([slide(3, 20, 21)])
  expect conductor.after(0s) == "start 2.0"

  conductor = icy_level([long_slide(), coin()])
  _ = conductor.advance(600ms)
  _ = conductor.report([in_cell(12, 80ms)])
  conductor.undo_after(400)
  _ = conductor.undo()
  _ = conductor.report([slide(3, 20, 21)])
  expect conductor.log(1000, 1100) == "1000: start 1.0<; 1080: finish 1.0<, start 0.0<, start 2.0"
}

test "a moment on decoration makes a film too, and decoration's time is left out of it" {
  glint = caused_at(0, 0s, sparkle(50, 1s))
  var conductor = icy_level([slide(1, 10, 11), slide(3, 20, 21, 300ms), glint])
  conductor.undo_after(500)
  expect conductor.log(500, 2000)
    == "500: turn_around 0.2<, start 0.1<; 700: start 0.0<; 800: finish 0.1<, finish 0.0<; "
      + "1000: finish 0.2<"
}

test "a move that was cut short where times end is undone one movement at a time" {
  var conductor = level([[sparkle(50, endless)]])
  _ = conductor.advance(endless - 50ms)
  _ = conductor.report([slide(1, 10, 11), caused_at(0, 0s, slide(1, 11, 12))])
  conductor.undo_after(1000)
  expect conductor.log(0, 1000) == "0: start 1.1<; 100: finish 1.1<, start 1.0<; 200: finish 1.0<"
}

// A level with pieces 1 and 2 in cells 10 and 12, and a move reported at 0.
fn icy_level_at(speed: Int, move: [Effect]) -> Conductor {
  placements = [(1, 10), (2, 12)].map(((piece, cell)) => Placement { piece, cell })
  var conductor = Conductor.new(placements, Pace.standard())
  conductor.set_speed(speed)
  expect conductor.report(move) == 0
  conductor
}

test "at speed 200, a move and its undo take half as long" {
  var conductor = icy_level_at(200, [long_slide(), coin()])
  expect conductor.log(0, 150) == "0: start 0.0; 100: start 0.1, sound 0.1; 125: finish 0.1"
  expect conductor.view() == "1:10>16@0.5"
  expect conductor.log(150, 1000) == "300: finish 0.0"
  _ = conductor.undo()
  expect conductor.log(1000, 2000)
    == "1000: start 0.0<; 1175: start 0.1<; 1200: finish 0.1<; 1300: finish 0.0<"
}

test "at any speed, the cues give durations and moments as they were reported" {
  var conductor = icy_level_at(each(10, 200, 1000), [long_slide(), coin()])
  expect conductor.advance(1h).map(cue => cue.clip.effect)
    == [long_slide(), coin(), coin(), coin(), long_slide()]
}

test "at speed 50, a move and its undo take twice as long" {
  var conductor = icy_level_at(50, [long_slide(), coin()])
  expect conductor.log(0, 600) == "0: start 0.0; 400: start 0.1, sound 0.1; 500: finish 0.1"
  _ = conductor.undo()
  expect conductor.view() == "1:10>16@0.5"
  expect conductor.log(600, 2000)
    == "600: turn_around 0.0<; 700: start 0.1<; 800: finish 0.1<; 1200: finish 0.0<"
}

test "a new speed applies to what's playing and what's waiting, and nothing jumps" {
  var conductor = icy_level_at(100, [long_slide(), coin()])
  expect conductor.log(0, 100) == "0: start 0.0"
  expect conductor.view() == "1:10>16@{1.0 / 6.0} 2:12"
  conductor.set_speed(200)
  expect conductor.view() == "1:10>16@{1.0 / 6.0} 2:12"
  expect conductor.log(100, 200) == "150: start 0.1, sound 0.1; 175: finish 0.1"
  expect conductor.view() == "1:10>16@0.5"
  conductor.set_speed(25)
  expect conductor.view() == "1:10>16@0.5"
  expect conductor.log(200, 2000) == "1400: finish 0.0"
}

test "setting the speed isn't a move, and an undo doesn't take it back" {
  var conductor = icy_level([long_slide(), coin()])
  _ = conductor.advance(1s)
  conductor.set_speed(500)
  expect conductor.is_idle() and conductor.undo() == 0
  expect conductor.log(1000, 2000)
    == "1000: start 0.0<; 1070: start 0.1<; 1080: finish 0.1<; 1120: finish 0.0<"
  expect conductor.report([long_slide()]) == 1
  expect conductor.log(2000, 3000) == "2000: start 1.0; 2120: finish 1.0"
}

test "the limit of an hour is measured at normal speed" {
  var conductor = icy_level_at(each(10, 1000), [slide(1, 10, 9, 1h)])
  expect conductor.report([slide(1, 9, 8, 1h + 1us)]) fails :too_long(0)
}

test "a speed outside the range is refused, and changes nothing" {
  var conductor = icy_level_at(200, [long_slide()])
  for speed in [9, 1001, 0, -100, Int.min_value(), Int.max_value()] {
    expect conductor.set_speed(speed) fails :speed_out_of_range(_)
  }

  expect conductor.log(0, 1000) == "0: start 0.0; 300: finish 0.0"
}

test "what a frame plays is rounded up to a microsecond" {
  var conductor = icy_level_at(10, [long_slide()])
  _ = conductor.advance(1us)
  expect conductor.view() == "1:10>16@{1.0 / 600_000.0} 2:12"
  _ = conductor.advance(25us)
  expect conductor.view() == "1:10>16@{4.0 / 600_000.0} 2:12"
  expect conductor.after(endless) == "finish 0.0" and conductor.is_idle()
}

test "the longest frame ends everything at any speed, even endless decoration" {
  var conductor = icy_level_at(each(10, 99, 1000), [long_slide(), sparkle(50, endless)])
  expect conductor.after(endless) == "start 0.0, start 0.1, sound 0.1, finish 0.0, finish 0.1"
  expect conductor.is_idle()
}

test "a frame that would play past the end of time finishes a move" {
  var conductor = icy_level_at(each(101, 1000), [long_slide()])
  expect conductor.after(endless - 1us) == "start 0.0, finish 0.0"
}

// The slide and the coin come at 0, and an unrelated move of two steps at 100 ms. Both are undone.
fn undone_twice_at(time: Int) -> Conductor {
  placements = [(1, 10), (2, 12), (3, 30)].map(((piece, cell)) => Placement { piece, cell })
  var conductor = Conductor.new(placements, Pace.standard())
  _ = conductor.report([long_slide(), coin()])
  _ = conductor.advance(100ms)
  _ = conductor.report([slide(3, 30, 31, 10ms), slide(3, 31, 32, 90ms)])
  conductor.undo_after(time - 100)
  _ = conductor.undo()
  conductor
}

test "an undo that has turned around doesn't wait for an unrelated one to begin" {
  var conductor = undone_twice_at(260)
  expect conductor.log(260, 1000)
    == "260: turn_around 0.0<, start 1.1<; 270: start 0.1<; 320: finish 0.1<; "
      + "350: finish 1.1<, start 1.0<; 360: finish 1.0<; 520: finish 0.0<"
}

test "an undo that turns nothing around takes its turn" {
  var conductor = undone_twice_at(1000)
  expect conductor.log(1000, 2000)
    == "1000: start 1.1<; 1090: finish 1.1<, start 1.0<, start 0.0<; 1100: finish 1.0<; "
      + "1440: start 0.1<; 1490: finish 0.1<; 1690: finish 0.0<"
}

test "so does one that turns only decoration around, or whose move has no moment" {
  move: List<Effect> = each(
    [in_cell(50, 100ms), caused_at(0, 0s, sparkle(51, 1s))],
    [in_cell(50, 100ms), in_cell(51, 1s)],
  )
  var conductor = level([move, [slide(3, 30, 31, 10ms), slide(3, 31, 32, 90ms)]], Pace.standard())
  conductor.undo_after(200)
  _ = conductor.undo()
  expect conductor.log(200, 290)
    == "200: turn_around 0.1<, start 1.1<; 290: finish 1.1<, start 1.0<, start 0.0<"
}

test "an unrelated undo isn't a backlog for one that has turned around" {
  var conductor = icy_level([long_slide(), coin()])
  _ = conductor.report([slide(3, 20, 21, 10ms), slide(3, 21, 22, 240ms)])
  conductor.undo_after(260)
  _ = conductor.undo()
  expect conductor.log(260, 1000).ends_with("510: finish 1.0<; 520: finish 0.0<")
}
