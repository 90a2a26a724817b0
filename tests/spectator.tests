// Watches random play at any pace, speed and frame rate, and checks the rules in NOTES.md from
// outside. It knows nothing about scheduling, and sees only what a game would.

import ../conductor { Conductor, Pace }
import ../cues { Clip, Cue }
import ../effects { Cell, Effect, Motion, Piece }
import ../picture { Animation, Pose, Travel }
import ./game { Game, are_related, has_moments, is_bump, counts_as_decoration, moments_of, tick }

type Stage = waiting | playing | played | rewinding | rewound | dropped

data SeenMove {
  effects: List<Effect>,
  stages: List<Stage>,
  // When it was reported, or when it was undone.
  pressed_at: Duration,
  is_undone: Bool = false,
  // Whether an effect that had finished has started backward.
  is_replaying: Bool = false,
}

type Spectator {
  max_lag: Duration,
  clock: Duration = 0s,
  moves: List<SeenMove> = [],
  // Where the cues have left each piece that isn't moving.
  resting: Map<Piece, Cell>,
  moving: Set<Piece> = Set(),
  // How far each effect had got when it was last seen playing, by its move and its index.
  progress: Map<(Int, Int), F64> = Map(),
}

fn Spectator.see(edit self, cue: Cue) {
  clip = cue.clip
  move = copy @moves[clip.move]
  expect clip.effect == move.effects[clip.index]
  expect move.is_undone or not clip.is_backward

  next: Stage = match (move.stages[clip.index], cue.kind, clip.is_backward) {
    (:waiting, :start, false) => :playing
    (:waiting, :drop, false) => :dropped
    (:playing, :sound, false) => :playing
    (:playing, :finish, false) => :played
    (:playing, :turn_around, true) | (:played, :start, true) => :rewinding
    (:rewinding, :finish, true) => :rewound
    else => panic("a cue is out of turn")
  }

  @moves[clip.move].stages[clip.index] = next

  match cue.kind {
    :start => @see_start(clip)
    :finish => @see_finish(clip)
    :drop => {
      expect move.is_undone or counts_as_decoration(move.effects, clip.index)
    }
    :sound | :turn_around => {}
  }
}

fn Spectator.see_start(edit self, clip: Clip) {
  move = copy @moves[clip.move]
  if clip.is_backward {
    @moves[clip.move].is_replaying = true

    // What it caused by finishing has been taken back first.
    for index, effect in move.effects {
      is_partway = moments_of(effect, clip.index).max() is some(at) and at < clip.effect.duration
      if effect.causes.has(clip.index)
          and not is_partway
          and not counts_as_decoration(move.effects, index) {
        expect move.stages[index] is :rewound | :dropped
      }
    }
  } else {
    // Rules 1 and 4.
    for cause in clip.effect.causes {
      is_partway =
        moments_of(clip.effect, cause).max() is some(at) and at < move.effects[cause].duration
      expect move.stages[cause] == :played or (is_partway and move.stages[cause] == :playing)
    }

    expect @moves[..clip.move].all(has_begun)
  }

  // Rules 2 and 5.
  for motion in clip.effect.motions {
    expect not @moving.has(motion.piece)
    expect @resting.swap_remove(motion.piece)
      == (if clip.is_backward { motion.to } else { motion.from })
    @moving.add(motion.piece)
  }
}

fn Spectator.see_finish(edit self, clip: Clip) {
  _ = @progress.swap_remove((clip.move, clip.index))
  for motion in clip.effect.motions {
    _ = @moving.swap_remove(motion.piece)
    end = if clip.is_backward { motion.from } else { motion.to }
    if end is some(cell) { @resting[motion.piece] = cell }
  }
}

// Says whether all that a key press did directly has started, apart from decoration. All of a bump
// has to have started or been dropped.
fn has_begun(move: SeenMove) -> Bool {
  if is_bump(move.effects) { return not move.stages.has(:waiting) }
  for index, effect in move.effects {
    is_direct = effect.causes.is_empty() and not counts_as_decoration(move.effects, index)
    if is_direct and move.stages[index] == :waiting { return false }
  }

  true
}

fn Spectator.watch_frame(edit self, edit conductor: Conductor, elapsed: Duration) {
  @clock += elapsed
  for cue in conductor.advance(elapsed) { @see(cue) }

  playing = conductor.animations()
  @see_progress(playing, elapsed)
  expect conductor.poses() == @expected_poses(playing)
}

// What's playing is what the cues have started, and it keeps going the way that they said.
fn Spectator.see_progress(edit self, playing: [Animation], elapsed: Duration) {
  expect playing.size
    == @moves.sum(move => move.stages.count(stage => stage is :playing | :rewinding))

  for animation in playing {
    Animation { clip, progress } = animation
    expect @moves[clip.move].stages[clip.index]
      == (if clip.is_backward { Stage.rewinding } else { :playing })
    expect 0.0 <= progress <= 1.0
    if not clip.is_backward { @expect_moments_passed(animation) }

    // Rule 5. A frame of no length moves nothing, unless no lag is allowed.
    if @progress.put((clip.move, clip.index), progress) is some(before) {
      has_gone_on = if clip.is_backward { progress < before } else { progress > before }
      if elapsed > 0s {
        expect has_gone_on
      } else {
        expect progress == before or (has_gone_on and @max_lag == 0s)
      }
    }
  }
}

// Rule 1. A cause that's still playing has reached the moment of each effect that has started.
fn Spectator.expect_moments_passed(self, cause: Animation) {
  move = @moves[cause.clip.move]
  for index, effect in move.effects {
    if move.stages[index] is :waiting | :dropped { continue }
    for at in moments_of(effect, cause.clip.index) {
      expect cause.progress >= F64(at.micros()) / F64(cause.clip.effect.duration.micros())
    }
  }
}

// Rule 5. A piece is where the cues left it, or on the path of the effect that's moving it.
fn Spectator.expected_poses(self, playing: [Animation]) -> List<Pose> {
  var poses = @resting.map((piece, cell) => Pose { piece, position: :resting(cell) })
  for animation in playing {
    Animation { clip, progress } = animation
    for motion in clip.effect.motions {
      travel = Travel {
        from: motion.from,
        to: motion.to,
        progress,
        animation: clip.effect.animation,
      }

      poses.push(Pose { piece: motion.piece, position: :moving(travel) })
    }
  }

  poses.sorted_by(pose => pose.piece)
}

// Rules 6 and 7. Once the lag is over, no effect of a move or an undo is waiting for an earlier
// one, and no effect of a bump is waiting at all.
fn Spectator.expect_no_lag(self) {
  for move in @moves {
    if @clock - move.pressed_at < @max_lag { continue }
    if is_bump(move.effects) { expect not move.stages.has(:waiting) }
    for index in 0..move.effects.size {
      if move.is_due(index) { expect move.is_held_up_by_itself(index) }
    }
  }
}

// Says whether an effect that has to be shown has yet to start, in the way that its move is going.
fn SeenMove.is_due(self, index: Size) -> Bool {
  @stages[index] == (if @is_undone { Stage.played } else { :waiting })
    and not counts_as_decoration(@effects, index)
}

fn SeenMove.is_held_up_by_itself(self, index: Size) -> Bool {
  // In a film, an effect waits for all that played after it, related or not.
  is_film = @is_undone and has_moments(@effects)
  if is_film and @is_replaying { return true }
  for other in 0..@effects.size {
    is_ahead = if @is_undone { other > index } else { other < index }
    is_unfinished = @is_due(other) or @stages[other] is :playing | :rewinding
    is_linked = are_related(@effects[index], @effects[other])
      or @effects[max(index, other)].causes.has(min(index, other))
    is_in_the_way = if is_film {
      @stages[other] == :rewinding
    } else {
      is_ahead and is_unfinished and is_linked
    }

    if is_in_the_way and not counts_as_decoration(@effects, other) { return true }
  }

  false
}

test "the rules hold at any pace and frame rate" (seed: Int) { watch(seed, sets_speed: false) }

test "the rules hold while the speed changes" (seed: Int) { watch(seed, sets_speed: true) }

fn watch(seed: Int, sets_speed: Bool) {
  var game = Game.new(seed)
  pace = Pace { max_lag: game.below(6) * 17ms, max_decorated_backlog: game.below(4) * 50ms }
  var conductor = Conductor.new(game.placements(), pace)
  var spectator = Spectator { max_lag: pace.max_lag, resting: game.cells }
  frame_share = 1 + game.below(6)

  for _ in 0..200 {
    before = conductor.poses()
    if game.below(40) == 0 {
      game.forget_history()
      conductor.forget_history()
    }

    if sets_speed and game.below(4) == 0 {
      conductor.set_speed(game.speed())
      expect conductor.poses() == before  // Rule 5.
    }

    match game.below(3 + frame_share) {
      0..=1 => {
        effects = game.move()
        _ = conductor.report(effects)
        stages = effects.map(_ => Stage.waiting)
        spectator.moves.push(SeenMove { effects, stages, pressed_at: spectator.clock })
        expect conductor.poses() == before  // Rule 5.
      }
      2 => for _ in 0..=game.below(3) {
        game.undo()
        if conductor.undo() is some(move) {
          spectator.moves[move].is_undone = true
          spectator.moves[move].pressed_at = spectator.clock
        }

        expect conductor.poses() == before  // Rule 5.
      }
      else => {
        spectator.watch_frame(edit conductor, game.below(4) * game.below(15_000) * 1us)
        spectator.expect_no_lag()
        if conductor.is_idle() { expect spectator.resting == game.cells }  // Rule 3.
      }
    }
  }

  // Rule 6. After the lag, no more is left than a move's own length, which is four effects of 70 ms
  // at most. Only decoration that was waiting for the last of those can play after that.
  if sets_speed { conductor.set_speed(100) }
  spectator.watch_frame(edit conductor, pace.max_lag + 4 * 70ms)
  for move in spectator.moves {
    for index, stage in move.stages {
      expect stage is :played | :rewound | :dropped or counts_as_decoration(move.effects, index)
    }
  }

  spectator.watch_frame(edit conductor, 70ms)
  expect conductor.is_idle()
  expect spectator.resting == game.cells
  for move in spectator.moves {
    expect move.stages.all(stage => stage is :played | :rewound | :dropped)
  }
}

// Plays some ticks, and returns how far a move's effects were in the middle of each, apart from
// decoration.
fn film_of(
  edit conductor: Conductor,
  move: Int,
  effects: [Effect],
  ticks: Int,
) -> List<List<(Int, F64)>> {
  var frames = List<List<(Int, F64)>>()
  for _ in 0..ticks {
    _ = conductor.advance(tick / 2)
    playing = conductor.animations()
      .filter(it => it.clip.move == move and not counts_as_decoration(effects, it.clip.index))
    frames.push(playing.map(it => (Int(it.clip.index), it.progress)).sorted_by(it => it.0))
    _ = conductor.advance(tick / 2)
  }

  frames
}

// Rule 8.
test "an undo shows the frames of a move with moments in reverse, with no gaps" (seed: Int) {
  var game = Game.new(seed)
  var conductor = Conductor.new(game.placements(), Pace { max_lag: 1h, max_decorated_backlog: 1h })
  for _ in 0..20 {
    effects = game.move(8)
    move = conductor.report(effects)
    if not has_moments(effects) { continue }

    seen =
      film_of(edit conductor, move, effects, game.below(60)).filter(frame => not frame.is_empty())
    game.undo()
    _ = conductor.undo()
    expect film_of(edit conductor, move, effects, seen.size + 1) == seen.reversed() + [[]]
  }
}

// Rule 8.
test "unrelated keys don't change an undo's frames, once its move has turned around" (seed: Int) {
  var game = Game.new(seed)
  var conductor = Conductor.new(game.placements(), Pace { max_lag: 1h, max_decorated_backlog: 1h })
  for _ in 0..20 {
    _ = conductor.advance(1h)
    effects = game.move(8)
    move = conductor.report(effects)
    others = game.below(4)
    for _ in 0..others { _ = conductor.report(game.unrelated_move()) }

    seen = film_of(edit conductor, move, effects, 1 + game.below(15))
      .filter(frame => not frame.is_empty())
    is_playing = conductor.animations()
      .any(it => it.clip.move == move and not counts_as_decoration(effects, it.clip.index))
    if not has_moments(effects) or not is_playing { continue }

    for _ in 0..=others {
      game.undo()
      _ = conductor.undo()
    }

    if game.below(2) == 0 { _ = conductor.report(game.unrelated_move()) }
    expect film_of(edit conductor, move, effects, seen.size + 1) == seen.reversed() + [[]]
  }
}

test "hurrying changes the cues only by dropping decoration" (seed: Int) {
  var game = Game.new(seed)
  var calm = Conductor.new(game.placements(), Pace { max_lag: 1h, max_decorated_backlog: 1h })
  var hurried = Conductor.new(game.placements(), Pace.standard())
  for _ in 0..30 {
    effects = game.move()
    expect calm.report(effects) == hurried.report(effects)
  }

  var cues = List<Cue>()
  while not hurried.is_idle() { cues.append(hurried.advance(game.below(20_000) * 1us)) }

  dropped = cues.filter(cue => cue.kind == :drop).map(cue => cue.clip)
  expect dropped.all(clip => clip.effect.is_decoration)
  expect cues.filter(cue => cue.kind != :drop)
    == calm.advance(1h).filter(cue => not dropped.has(cue.clip))
}

fn play_out(edit conductor: Conductor, edit game: Game) -> List<Cue> {
  var cues = List<Cue>()
  while not conductor.is_idle() {
    if game.below(20) == 0 { conductor.set_speed(game.speed()) }
    cues.append(conductor.advance(game.below(30_000) * 1us))
  }

  cues
}

// Rule 9.
test "a move that's played or undone alone has the same cues at every speed" (seed: Int) {
  var game = Game.new(seed)
  pace = Pace { max_lag: game.below(6) * 17ms, max_decorated_backlog: game.below(4) * 50ms }
  var normal = Conductor.new(game.placements(), pace)
  var other = Conductor.new(game.placements(), pace)
  for _ in 0..20 {
    other.set_speed(game.speed())
    if game.below(3) == 0 {
      game.undo()
      expect other.undo() == normal.undo()
    } else {
      effects = game.move(8)
      expect other.report(effects) == normal.report(effects)
    }

    expect play_out(edit other, edit game) == normal.advance(1h)
  }
}

// Rule 6. Only the keys that are still held up, and the speed that's set, decide a frame.
test "a speed that's put back before the next frame changes no frame" (seed: Int) {
  var game = Game.new(seed)
  pace = Pace { max_lag: game.below(8) * 27ms, max_decorated_backlog: 1h }
  var steady = Conductor.new(game.placements(), pace)
  var fickle = Conductor.new(game.placements(), pace)
  for _ in 0..100 {
    if game.below(2) == 0 {
      effects = game.move()
      expect fickle.report(effects) == steady.report(effects)
    }

    fickle.set_speed(game.speed())
    speed = game.speed()
    fickle.set_speed(speed)
    steady.set_speed(speed)
    elapsed = game.below(10_000) * 1us
    expect fickle.advance(elapsed) == steady.advance(elapsed)
    expect fickle.poses() == steady.poses()
  }
}

test "a slide gets its whole time, however long the effects that it waits for" (
  seed: Int,
  lengths: List<Duration>,
) {
  endless = Duration.from_ms(Int.max_value())
  var game = Game.new(seed)
  var conductor = Conductor.new(game.placements(), Pace { ..Pace.standard(), max_lag: 0s })
  for length in lengths {
    var effects = game.move()
    for edit effect in effects {
      if game.below(3) == 0 { effect.duration = [length.abs(), 1h, endless][game.below(3)] }
    }

    // A cause that has just been shortened takes its moments with it.
    durations = effects.map(effect => effect.duration)
    for edit effect in effects {
      for edit moment in effect.moments { moment.at = min(moment.at, durations[moment.cause]) }
    }

    _ = conductor.report(effects) catch :too_long(_) {
      game.undo()
      continue
    }

    // An undo has to be waited for too, whether its move has just begun or is over.
    if game.below(3) == 0 {
      _ = conductor.advance([1ms, endless][game.below(2)])
      game.undo()
      _ = conductor.undo()
    }
  }

  // This needs every piece and cell of the game's. With no lag allowed, it starts at once.
  motions: List<Motion> = [Motion { piece: 6, from: none, to: 0 }]
  pieces = List.filled_by(6, piece => piece)
  cells = List.filled_by(20, cell => cell)
  _ = conductor.report([Effect { motions, pieces, cells, duration: 500ms }])
  _ = conductor.advance(250ms)
  halfway = Travel { from: none, to: 0, progress: 0.5, animation: 0 }
  expect conductor.poses().last() == Pose { piece: 6, position: :moving(halfway) }
}
