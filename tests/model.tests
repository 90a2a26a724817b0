// Compares the library with a slow model. The model has no timetable. Whenever an effect finishes
// or reaches a moment, it looks through everything that's unfinished, and starts whatever nothing
// is in the way of. To measure a backlog, or to see when a bump would start, it plays a copy of
// itself.

import ../conductor { Conductor, Pace }
import ../cues { Clip, Cue }
import ../effects { Effect }
import ./game {
  Game, are_related, chain_of, has_moments, is_bump, counts_as_decoration, moments_of,
  move_one_piece, tick,
}

data Job {
  clip: Clip,
  // The key press that it came from, which is a move or an undo.
  press: Int,
  counts_as_decoration: Bool,
  is_opening: Bool,
  chain: Set<Int> = Set(),
  has_started: Bool = false,
  played: Duration,
  // For a finished effect of a move that's undone like a film, how much comes before it starts.
  film_wait: Duration? = none,
  // Whether it waits for earlier key presses to begin.
  begins_in_order: Bool = true,
}

type Model {
  pace: Pace,
  jobs: List<Job> = [],
  moves: List<List<Effect>> = [],
  undoable: List<Size> = [],
  presses: Int = 0,
  // For each finished effect, by its move and its index, how long its move has played since.
  played_since: Map<Int, Map<Int, Duration>> = Map(),
  // The undos like a film that have begun.
  begun_films: Set<Int> = Set(),
  cues: List<Cue> = [],
  // None until the game sets it.
  speed: Int? = none,
  clock: Duration = 0s,
  // When each key was pressed, on that clock.
  pressed_at: Map<Int, Duration> = Map(),
}

fn Model.press(edit self) {
  @presses += 1
  @pressed_at[@presses] = @clock
}

fn Model.lag_left(self, press: Int) -> Duration { @pressed_at[press] + @pace.max_lag - @clock }

// Returns how many microseconds are played in so many of the game's, with no hurry.
fn Model.at_speed(self, elapsed: Int) -> Int { (elapsed * (@speed else 100)).ceil_div(100) }

fn Model.report(edit self, effects: [Effect]) {
  @press()
  for index, effect in effects {
    @jobs.push(Job {
      clip: Clip { move: @moves.size, index, effect },
      press: @presses,
      counts_as_decoration: counts_as_decoration(effects, index),
      is_opening: effect.causes.is_empty(),
      chain: chain_of(effects, index),
      played: 0s,
    })
  }

  @undoable.push(@moves.size)
  @moves.push(effects)
  @drop_decoration()
  @drop_bumps()
}

// A bump has to start within the lag, and an earlier one before the new move does.
fn Model.drop_bumps(edit self) {
  in_time = @starts_within(@pace.max_lag)
  starts = @starts_within(1h)
  first = starts.find_where(clip => clip.move == @moves.size - 1) else starts.size
  for job in replace(edit @jobs, []) {
    is_kept = in_time.has(job.clip) and (job.press == @presses or starts[..first].has(job.clip))
    if is_bump(@moves[job.clip.move]) and not job.has_started and not is_kept {
      @cues.push(Cue { kind: :drop, clip: job.clip })
    } else {
      @jobs.push(job)
    }
  }
}

// A bump that's waiting has to start within what's left of its lag.
fn Model.drop_late_bumps(edit self) {
  late = @jobs
    .filter(job => is_bump(@moves[job.clip.move]) and not job.has_started)
    .filter(job => not @starts_within(@lag_left(job.press)).has(job.clip))
    .map(job => job.clip)
  @jobs.retain(job => not late.has(job.clip))
  for clip in late { @cues.push(Cue { kind: :drop, clip }) }
}

// Lists, in order, what would start in some time on the game's clock if no key were pressed.
fn Model.starts_within(self, elapsed: Duration) -> List<Clip> {
  var future = Model { pace: @pace, jobs: @jobs, begun_films: @begun_films }
  future.play(@frame_length(elapsed)).filter(cue => cue.kind == :start).map(cue => cue.clip)
}

fn Model.undo(edit self) {
  move = @undoable.pop() else return
  @press()
  unfinished = @jobs.filter(job => job.clip.move == move)
  @jobs.retain(job => job.clip.move != move)
  for job in reverse unfinished {
    if job.has_started {
      clip = Clip { ..job.clip, is_backward: true }
      @cues.push(Cue { kind: :turn_around, clip })
      @jobs.push(Job { ..job, clip, press: @presses })
    } else {
      @cues.push(Cue { kind: :drop, clip: job.clip })
    }
  }

  effects = @moves[move]
  is_film = has_moments(effects)
  has_begun = is_film and unfinished.any(job => job.has_started and not job.counts_as_decoration)
  if has_begun { @begun_films.add(@presses) }

  for index, effect in reverse effects {
    if counts_as_decoration(effects, index) or unfinished.any(job => job.clip.index == index) {
      continue
    }

    clip = Clip { move, index, effect, is_backward: true }
    is_opening =
      is_film or not @jobs.any(job => not job.counts_as_decoration and is_cause(clip, job.clip))
    @jobs.push(Job {
      clip,
      press: @presses,
      counts_as_decoration: false,
      is_opening,
      played: effect.duration,
      film_wait: if is_film { @played_since[move][index] } else { none },
      begins_in_order: not has_begun,
    })
  }

  // Decoration that would get back over a second after the rest has nowhere left to go.
  rest = @time_to_finish(@presses)
  for edit job in @jobs {
    if job.press == @presses and job.counts_as_decoration and job.played > rest + 1s {
      job.played = 0s
    }
  }

  @drop_decoration()
}

// Measures how long a key press has yet to play at normal speed, apart from its decoration.
fn Model.time_to_finish(self, press: Int) -> Duration {
  var future = Model { pace: @pace, jobs: @jobs, begun_films: @begun_films }, total = 0s
  future.start_and_finish()
  while future.jobs.any(job => job.press == press and not job.counts_as_decoration) {
    total += future.play_to_next_change(1h)
  }

  total
}

// A long backlog drops decoration after a move and after an undo alike.
fn Model.drop_decoration(edit self) {
  if @backlogs().all((_, backlog) => backlog <= @pace.max_decorated_backlog) { return }
  for job in replace(edit @jobs, []) {
    if job.counts_as_decoration and not job.has_started and job.press != @presses {
      @cues.push(Cue { kind: :drop, clip: job.clip })
    } else {
      @jobs.push(job)
    }
  }
}

// Measures the backlog ahead of each key press that has one.
fn Model.backlogs(self) -> Map<Int, Duration> {
  var future = Model { pace: @pace, jobs: @jobs, begun_films: @begun_films }
  var backlogs = Map<Int, Duration>(), total = 0s
  future.start_and_finish()
  loop {
    held_up = future.held_up_presses()
    if held_up.is_empty() { return backlogs }
    total += future.play_to_next_change(1h)
    for press in held_up { backlogs[press] = total }
  }
}

// Lists the key presses that an earlier one is holding up.
fn Model.held_up_presses(self) -> Set<Int> {
  var presses = Set<Int>()
  for at, job in @jobs {
    if job.has_started or job.counts_as_decoration or presses.has(job.press) { continue }
    if @jobs[..at].any(earlier => earlier.press != job.press and @is_in_the_way(earlier, job)) {
      presses.add(job.press)
    }
  }

  presses
}

fn Model.advance(edit self, elapsed: Duration) -> List<Cue> {
  // A game that never sets the speed loses no bump here.
  if @speed is not none { @drop_late_bumps() }
  length = @frame_length(elapsed)
  @clock += elapsed
  @play(length)
}

// A frame plays the most that any held-up key press needs, or what the speed gives.
fn Model.frame_length(self, elapsed: Duration) -> Duration {
  needs = @backlogs().map((press, backlog) => {
    lag = @lag_left(press)
    if elapsed < lag {
      (backlog.micros() * elapsed.micros()).ceil_div(lag.micros())
    } else {
      backlog.micros() + @at_speed((elapsed - lag).micros())
    }
  })

  max(needs.max() else 0, @at_speed(elapsed.micros())) * 1us
}

fn Model.play(edit self, length: Duration) -> List<Cue> {
  var left = length
  @start_and_finish()
  while left > 0s { left -= @play_to_next_change(left) }
  replace(edit @cues, [])
}

// Returns how much it played.
fn Model.play_to_next_change(edit self, limit: Duration) -> Duration {
  // A film stands still while an effect that's due can't start.
  put_off = Set.of(@jobs.filter(job => job.film_wait == 0s).map(job => job.press))
  var length = limit
  for job in @jobs {
    if job.film_wait is some(wait) and not put_off.has(job.press) { length = min(length, wait) }
    left = if job.clip.is_backward { job.played } else { job.clip.effect.duration - job.played }
    if job.has_started { length = min(length, left) }
    if job.has_started and not job.clip.is_backward {
      for other in @jobs {
        if other.press != job.press { continue }
        for at in moments_of(other.clip.effect, job.clip.index) {
          if at > job.played { length = min(length, at - job.played) }
        }
      }
    }
  }

  for edit job in @jobs {
    if job.has_started {
      job.played += if job.clip.is_backward { -length } else { length }
    } else if job.film_wait is some(wait) and not put_off.has(job.press) {
      job.film_wait = wait - length
    }
  }

  playing = @jobs.filter(
    job => job.has_started and not job.counts_as_decoration and not job.clip.is_backward
  )
  for move in Set.of(playing.map(job => job.clip.move)) {
    for _, edit time in @played_since.get_or_insert(move, Map()) { time += length }
  }

  @start_and_finish()
  length
}

fn Model.start_and_finish(edit self) {
  var unfinished = List<Job>()
  for job in copy @jobs {
    clip = job.clip
    has_started = job.has_started or @may_start(job, unfinished)
    if has_started and not job.has_started {
      if job.film_wait is not none { @begun_films.add(job.press) }
      @cues.push(Cue { kind: :start, clip })
      if clip.effect.sound is not none and not clip.is_backward {
        @cues.push(Cue { kind: :sound, clip })
      }
    }

    if has_started and job.played == (if clip.is_backward { 0s } else { clip.effect.duration }) {
      @cues.push(Cue { kind: :finish, clip })
      @played_since.get_or_insert(clip.move, Map())[clip.index] = 0s
    } else {
      unfinished.push(Job {
        ..job,
        has_started,
        film_wait: if has_started { none } else { job.film_wait },
      })
    }
  }

  @jobs = unfinished
}

fn Model.may_start(self, job: Job, ahead: [Job]) -> Bool {
  wait = job.film_wait else return not ahead.any(earlier => @is_in_the_way(earlier, job))
  wait == 0s and not @jobs.any(peer => {
    peer.press == job.press
      and peer.film_wait is not none
      and ahead.any(earlier => earlier.press != job.press and @is_in_the_way(earlier, peer))
  })
}

fn Model.is_in_the_way(self, earlier: Job, later: Job) -> Bool {
  if earlier.counts_as_decoration { return false }
  is_yet_to_begin =
    earlier.is_opening and not earlier.has_started and not @begun_films.has(earlier.press)
  if earlier.press != later.press and is_yet_to_begin and later.begins_in_order { return true }
  if earlier.press == later.press and later.chain.has(earlier.clip.index) {
    return move_one_piece(earlier.clip.effect, later.clip.effect)
      or (is_cause(earlier.clip, later.clip) and not has_reached_moment(earlier, later))
  }

  if later.clip.is_backward and is_cause(later.clip, earlier.clip) { return true }
  are_related(earlier.clip.effect, later.clip.effect)
}

fn has_reached_moment(cause: Job, result: Job) -> Bool {
  moments = moments_of(result.clip.effect, cause.clip.index)
  cause.has_started and moments.max() is some(at) and cause.played >= at
}

fn is_cause(cause: Clip, result: Clip) -> Bool {
  cause.move == result.move and result.effect.causes.has(cause.index)
}

// The kinds of game that are compared.
table Style        | max_effects: Int | rounds: Int | sets_speed: Bool {
  plain            | 4                | 200         | false
  long_chains      | 12               | 30          | false
  speeds           | 4                | 200         | true
  glows            | 4                | 200         | false
  glows_and_speeds | 4                | 200         | true
  unrelated_moves  | 8                | 100         | false
}

test "the library gives the model's cues and progress in every frame" (seed: Int) {
  var game = Game.new(seed)
  compare(edit game, :plain, Pace { max_lag: 1h, max_decorated_backlog: 1h }, tick)
}

test "the library hurries as the model does, after moves and after undos" (seed: Int) {
  var game = Game.new(seed)
  pace = Pace { max_lag: game.below(6) * 17ms, max_decorated_backlog: game.below(8) * 25ms }
  compare(edit game, :plain, pace, (1 + game.below(30_000)) * 1us)
}

test "the library gives the model's cues for long chains" (seed: Int) {
  var game = Game.new(seed)
  compare(edit game, :long_chains, Pace.standard(), 3 * tick)
}

test "the library plays as the model does while the speed changes" (seed: Int) {
  var game = Game.new(seed)
  pace = Pace { max_lag: game.below(8) * 27ms, max_decorated_backlog: game.below(8) * 50ms }
  compare(edit game, :speeds, pace, (1 + game.below(10_000)) * 1us)
}

test "the library takes long decoration back as the model does" (seed: Int) {
  var game = Game.new(seed)
  pace = Pace { max_lag: [100ms, 1h][game.below(2)], max_decorated_backlog: 1h }
  style: Style = if game.below(2) == 0 { :glows_and_speeds } else { :glows }
  compare(edit game, style, pace, 20 * tick)
}

test "the library undoes as the model does among unrelated moves" (seed: Int) {
  var game = Game.new(seed)
  pace = Pace { max_lag: [20ms, 1h][game.below(2)], max_decorated_backlog: game.below(4) * 25ms }
  compare(edit game, :unrelated_moves, pace, tick)
}

// Plays one game on both. Each frame lasts a whole number of `unit`s.
fn compare(edit game: Game, style: Style, pace: Pace, unit: Duration) {
  var conductor = Conductor.new(game.placements(), pace), model = Model { pace }
  frame_share = 4 + 4 * game.below(3)
  undo_run = 1 + game.below(8)
  for _ in 0..style.rounds {
    if game.below(40) == 0 {
      game.forget_history()
      conductor.forget_history()
      model.undoable.clear()
    }

    if style.sets_speed and game.below(4) == 0 {
      speed = game.speed()
      conductor.set_speed(speed)
      model.speed = speed
    }

    match game.below(4 + frame_share) {
      0..=1 => {
        effects = next_move(edit game, style)
        expect conductor.report(effects) == model.moves.size
        model.report(effects)
      }
      // Longer runs of undos are rarer, so that there are moves for them to undo.
      2..=3 => if game.below(undo_run) == 0 {
        for _ in 0..undo_run {
          game.undo()
          expect conductor.undo() == model.undoable.last()
          model.undo()
        }
      }
      else => {
        elapsed = unit * game.below(6)
        expect conductor.advance(elapsed) == model.advance(elapsed)
      }
    }

    playing = model.jobs
      .filter(job => job.has_started)
      .map(job => (job.clip, F64(job.played.micros()) / F64(job.clip.effect.duration.micros())))
    expect conductor.animations().map(it => (it.clip, it.progress)) == playing
    expect conductor.is_idle() == (model.jobs.is_empty() and model.cues.is_empty())
  }
}

fn next_move(edit game: Game, style: Style) -> List<Effect> {
  is_unrelated = style is :unrelated_moves and game.below(2) == 0
  var effects = if is_unrelated { game.unrelated_move() } else { game.move(style.max_effects) }
  for index in 0..effects.size {
    if style is :glows | :glows_and_speeds and counts_as_decoration(effects, index) {
      effects[index].duration = [tick * game.below(400), 2h][game.below(2)]
    }
  }

  // This decoration is still waiting when later moves have been shown and undone.
  if game.below(5) == 0 {
    effects.push(Effect { duration: 1s })
    effects.push(Effect { causes: [effects.size - 1], duration: tick, is_decoration: true })
  }

  effects
}
