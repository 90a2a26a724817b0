// A level for the examples to play, which writes its cues and its poses as text.

import ../conductor { Conductor, Pace }
import ../cues { Cue, MoveNumber }
import ../effects { Cell, Effect, Piece, Placement }
import ../picture { Animation }

pub const unhurried = Pace { max_lag: 1h, max_decorated_backlog: 1h }

// Pieces and their cells, with piece 2 in the way of the long slide.
pub const with_a_coin: List<(Piece, Cell)> = [(1, 10), (2, 12), (3, 20)]

pub type Level { pub readonly conductor: Conductor, speed: Int = 100 }

// Begins a level, sets any speed, and reports some moves with no frame between them.
pub fn Level.new(
  moves: [List<Effect>] = [],
  pace: Pace = Pace.standard(),
  speed: Int? = none,
  pieces: [(Piece, Cell)] = [(1, 10), (2, 20), (3, 30)],
) -> Level {
  placements = pieces.map(((piece, cell)) => Placement { piece, cell })
  var level = Level { conductor: Conductor.new(placements, pace) }
  if speed is some(percent) { level.set_speed(percent) }
  for number, move in moves { expect level.report(move) == number }
  level
}

pub fn Level.report(edit self, effects: [Effect]) -> MoveNumber { @conductor.report(effects) }

pub fn Level.undo(edit self) -> MoveNumber? { @conductor.undo() }

pub fn Level.forget_history(edit self) { @conductor.forget_history() }

pub fn Level.set_speed(edit self, percent: Int) {
  @conductor.set_speed(percent)
  @speed = percent
}

pub fn Level.advance(edit self, elapsed: Duration) -> List<Cue> { @conductor.advance(elapsed) }

pub fn Level.animations(self) -> List<Animation> { @conductor.animations() }

pub fn Level.is_idle(self) -> Bool { @conductor.is_idle() }

// Advances, and lists the cues. "start 1.0" is the start of move 1's first effect, and "start 1.0<"
// is the start of that effect going backward.
pub fn Level.after(edit self, elapsed: Duration) -> Text {
  @advance(elapsed).map(cue_name).join(", ")
}

// Plays from one time to another, in ms, and lists the cues with their times. Each has to fall on
// an exact ms. At another speed that's checked to 20 µs, so that no frame is rounded up.
pub fn Level.log(edit self, from: Int, to: Int) -> Text {
  var lines = List<Text>()
  last_frame = if @speed == 100 { 1us } else { 20us }
  for time in from..=to {
    if time > from { expect @after(1ms - last_frame) == "" }
    cues = @after(if time > from { last_frame } else { 0s })
    if not cues.is_empty() { lines.push("{time}: {cues}") }
  }

  lines.join("; ")
}

pub fn Level.undo_after(edit self, ms: Int) {
  _ = @advance(ms * 1ms)
  expect @undo() is not none
}

// Lists the poses. "1:10" is piece 1 in cell 10, and "1:10>11@0.5" is halfway from there to 11.
pub fn Level.view(self) -> Text {
  @conductor.poses()
    .map(pose => match pose.position {
      :resting(cell) => "{pose.piece}:{cell}"
      :moving(it) => "{pose.piece}:{cell_name(it.from)}>{cell_name(it.to)}@{it.progress}"
    })
    .join(" ")
}

fn cue_name(cue: Cue) -> Text {
  direction = if cue.clip.is_backward { "<" } else { "" }
  "{cue.kind.name} {cue.clip.move}.{cue.clip.index}{direction}"
}

fn cell_name(cell: Cell?) -> Text {
  if cell is some(number) { "{number}" } else { "off" }
}
