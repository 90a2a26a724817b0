import ./effects { CauseMoment, Motion }
import ./helpers { caused_at, caused_by, slide, sparkle, three_pieces, thud }

// What the C++ header passes for Duration::max().
const endless = Duration.from_ms(Int.max_value())

const unhurried = Pace { max_lag: 1h, max_decorated_backlog: 1h }

fn level(moves: [List<Effect>] = [], pace: Pace = unhurried) -> Conductor {
  var conductor = Conductor.new(three_pieces(), pace)
  for move in moves { _ = conductor.report(move) }
  conductor
}

// Advances, and lists the cues. "start 1.0" is the start of move 1's first effect, and "start 1.0<"
// is the start of that effect going backward.
fn Conductor.after(edit self, elapsed: Duration) -> Text {
  @advance(elapsed).map(cue_name).join(", ")
}

fn cue_name(cue: Cue) -> Text {
  direction = if cue.clip.is_backward { "<" } else { "" }
  "{cue.kind.name} {cue.clip.move}.{cue.clip.index}{direction}"
}

// Lists the poses. "1:10" is piece 1 in cell 10, and "1:10>11@0.5" is halfway from there to 11.
fn Conductor.view(self) -> Text {
  @poses()
    .map(pose => match pose.position {
      :resting(cell) => "{pose.piece}:{cell}"
      :moving(it) => "{pose.piece}:{cell_name(it.from)}>{cell_name(it.to)}@{it.progress}"
    })
    .join(" ")
}

fn cell_name(cell: Int?) -> Text {
  if cell is some(number) { "{number}" } else { "off" }
}

test "a refused call changes nothing" {
  var conductor = level([[slide(1, 10, 11)]])
  before = copy conductor
  expect conductor.report([slide(2, 20, 21), slide(1, 10, 12)]) fails :wrong_origin(_)
  expect conductor.report([caused_by(0, slide(2, 20, 21))]) fails :bad_cause(0)
  expect conductor.report([slide(2, 20, 21, 2h)]) fails :too_long(0)
  too_late = caused_at(0, 101ms, sparkle(21))
  expect conductor.report([slide(2, 20, 21), too_late]) fails :moment_out_of_range(1)
  expect conductor.advance(-1us) fails :negative_time
  expect conductor.board == before.board and conductor.history == before.history
  expect conductor.timeline == before.timeline and conductor.pending == before.pending
  expect conductor.pace == before.pace and conductor.speed == before.speed
  expect conductor.next_move == before.next_move
}

test "an effect may last an hour, but no longer" {
  var conductor = level([], Pace.standard())
  overlong = Effect { pieces: [1], duration: each(1h + 1us, endless) }
  expect conductor.report([overlong]) fails :too_long(0)
  expect conductor.report([Effect { pieces: [1], duration: 1h }]) == 0
  expect conductor.after(10ms) == "start 0.0"
  _ = conductor.report([slide(1, 10, 11, 500ms)])
  expect conductor.after(100ms - 1us) == ""
  expect conductor.after(1us) == "finish 0.0, start 1.0"
  _ = conductor.advance(250ms)
  expect conductor.view() == "1:10>11@0.5 2:20 3:30"
}

test "decoration may be endless, unless its mark is ignored" {
  glow = Effect { pieces: [1], duration: endless, is_decoration: true }
  var conductor = level([], Pace.standard())
  drift = Effect { ..slide(1, 10, 11, endless), is_decoration: true }
  expect conductor.report([glow, drift]) fails :too_long(1)
  expect conductor.report([glow, caused_by(0, sparkle(50))]) fails :too_long(0)
  expect conductor.report([glow]) == 0
  _ = conductor.advance(10ms)
  _ = conductor.report([slide(1, 10, 11, 500ms)])
  _ = conductor.advance(250ms)
  expect conductor.view() == "1:10>11@0.5 2:20 3:30"
}

test "a negative pace is refused" {
  expect Conductor.new([], Pace { ..unhurried, max_lag: -1us }) fails :negative_time
  expect Conductor.new([], Pace { ..unhurried, max_decorated_backlog: -1us }) fails :negative_time
}

// Plays from one time to another, in ms, and lists the cues with their times. Each has to fall on
// an exact ms. At another speed that's checked to 20 µs, so that no frame is rounded up.
fn Conductor.log(edit self, from: Int, to: Int) -> Text {
  var lines = List<Text>()
  last_frame = if @speed == 100 { 1us } else { 20us }
  for time in from..=to {
    if time > from { expect @after(1ms - last_frame) == "" }
    cues = @after(if time > from { last_frame } else { 0s })
    if not cues.is_empty() { lines.push("{time}: {cues}") }
  }

  lines.join("; ")
}

// A level with piece 2 in the way of the long slide, and a move reported at 0.
fn icy_level(move: [Effect], pace: Pace = Pace.standard()) -> Conductor {
  placements = [(1, 10), (2, 12), (3, 20)].map(((piece, cell)) => Placement { piece, cell })
  var conductor = Conductor.new(placements, pace)
  expect conductor.report(move) == 0
  conductor
}

fn long_slide() -> Effect {
  Effect { ..slide(1, 10, 16, 600ms), cells: [11, 12, 13, 14, 15] }
}

fn coin() -> Effect {
  caused_at(0, 200ms, Effect { ..slide(2, 12, none, 50ms), sound: 3 })
}

// A level with pieces 1 and 2 in cells 10 and 12, and a move reported at 0.
fn icy_level_at(speed: Int, move: [Effect]) -> Conductor {
  placements = [(1, 10), (2, 12)].map(((piece, cell)) => Placement { piece, cell })
  var conductor = Conductor.new(placements, Pace.standard())
  conductor.set_speed(speed)
  expect conductor.report(move) == 0
  conductor
}

test "at speed 200, a move and its undo take half as long" {
  var conductor = icy_level_at(200, [long_slide(), coin()])
  expect conductor.log(0, 150) == "0: start 0.0; 100: start 0.1, sound 0.1; 125: finish 0.1"
  expect conductor.view() == "1:10>16@0.5"
  expect conductor.log(150, 1000) == "300: finish 0.0"
  _ = conductor.undo()
  expect conductor.log(1000, 2000)
    == "1000: start 0.0<; 1175: start 0.1<; 1200: finish 0.1<; 1300: finish 0.0<"
}

test "at any speed, the cues give durations and moments as they were reported" {
  var conductor = icy_level_at(each(10, 200, 1000), [long_slide(), coin()])
  expect conductor.advance(1h).map(cue => cue.clip.effect)
    == [long_slide(), coin(), coin(), coin(), long_slide()]
}

test "at speed 50, a move and its undo take twice as long" {
  var conductor = icy_level_at(50, [long_slide(), coin()])
  expect conductor.log(0, 600) == "0: start 0.0; 400: start 0.1, sound 0.1; 500: finish 0.1"
  _ = conductor.undo()
  expect conductor.view() == "1:10>16@0.5"
  expect conductor.log(600, 2000)
    == "600: turn_around 0.0<; 700: start 0.1<; 800: finish 0.1<; 1200: finish 0.0<"
}

test "a new speed applies to what's playing and what's waiting, and nothing jumps" {
  var conductor = icy_level_at(100, [long_slide(), coin()])
  expect conductor.log(0, 100) == "0: start 0.0"
  expect conductor.view() == "1:10>16@{1.0 / 6.0} 2:12"
  conductor.set_speed(200)
  expect conductor.view() == "1:10>16@{1.0 / 6.0} 2:12"
  expect conductor.log(100, 200) == "150: start 0.1, sound 0.1; 175: finish 0.1"
  expect conductor.view() == "1:10>16@0.5"
  conductor.set_speed(25)
  expect conductor.view() == "1:10>16@0.5"
  expect conductor.log(200, 2000) == "1400: finish 0.0"
}

test "setting the speed isn't a move, and an undo doesn't take it back" {
  var conductor = icy_level([long_slide(), coin()])
  _ = conductor.advance(1s)
  conductor.set_speed(500)
  expect conductor.is_idle() and conductor.undo() == 0
  expect conductor.log(1000, 2000)
    == "1000: start 0.0<; 1070: start 0.1<; 1080: finish 0.1<; 1120: finish 0.0<"
  expect conductor.report([long_slide()]) == 1
  expect conductor.log(2000, 3000) == "2000: start 1.0; 2120: finish 1.0"
}

test "the limit of an hour is measured at normal speed" {
  var conductor = icy_level_at(each(10, 1000), [slide(1, 10, 9, 1h)])
  expect conductor.report([slide(1, 9, 8, 1h + 1us)]) fails :too_long(0)
}

test "a speed outside the range is refused, and changes nothing" {
  var conductor = icy_level_at(200, [long_slide()])
  for speed in [9, 1001, 0, -100, Int.min_value(), Int.max_value()] {
    expect conductor.set_speed(speed) fails :speed_out_of_range(_)
  }

  expect conductor.log(0, 1000) == "0: start 0.0; 300: finish 0.0"
}

test "what a frame plays is rounded up to a microsecond" {
  var conductor = icy_level_at(10, [long_slide()])
  _ = conductor.advance(1us)
  expect conductor.view() == "1:10>16@{1.0 / 600_000.0} 2:12"
  _ = conductor.advance(25us)
  expect conductor.view() == "1:10>16@{4.0 / 600_000.0} 2:12"
  expect conductor.after(endless) == "finish 0.0" and conductor.is_idle()
}

test "the longest frame ends everything at any speed, even endless decoration" {
  var conductor = icy_level_at(each(10, 99, 1000), [long_slide(), sparkle(50, endless)])
  expect conductor.after(endless) == "start 0.0, start 0.1, sound 0.1, finish 0.0, finish 0.1"
  expect conductor.is_idle()
}

test "a frame that would play past the end of time finishes a move" {
  var conductor = icy_level_at(each(101, 1000), [long_slide()])
  expect conductor.after(endless - 1us) == "start 0.0, finish 0.0"
}
