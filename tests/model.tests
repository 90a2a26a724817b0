// Compares the library, unhurried, with a slow model. The model has no timetable. At each tick it
// looks through everything that's unfinished, and starts whatever nothing is in the way of.

import ../conductor { Conductor, Pace }
import ../cues { Clip, Cue }
import ../effects { Effect }
import ./game { Game, is_dispensable, tick }

data Job {
  clip: Clip,
  // The key press that it came from, which is a move or an undo.
  press: Int,
  is_dispensable: Bool,
  is_opening: Bool,
  has_started: Bool = false,
  played: Duration,
}

type Model {
  jobs: List<Job> = [],
  moves: List<List<Effect>> = [],
  undoable: List<Size> = [],
  presses: Int = 0,
  cues: List<Cue> = [],
}

fn Model.report(edit self, effects: [Effect]) {
  @presses += 1
  for index, effect in effects {
    @jobs.push(Job {
      clip: Clip { move: @moves.size, index, effect },
      press: @presses,
      is_dispensable: is_dispensable(effects, index),
      is_opening: effect.causes.is_empty(),
      played: 0s,
    })
  }

  @undoable.push(@moves.size)
  @moves.push(effects)
}

fn Model.undo(edit self) {
  move = @undoable.pop() else return
  @presses += 1
  unfinished = @jobs.filter(job => job.clip.move == move)
  @jobs.retain(job => job.clip.move != move)
  for job in reverse unfinished {
    if job.has_started {
      clip = Clip { ..job.clip, is_backward: true }
      @cues.push(Cue { kind: :turn_around, clip })
      @jobs.push(Job { ..job, clip, press: @presses })
    } else {
      @cues.push(Cue { kind: :drop, clip: job.clip })
    }
  }

  effects = @moves[move]
  for index, effect in reverse effects {
    if is_dispensable(effects, index) or unfinished.any(job => job.clip.index == index) { continue }
    clip = Clip { move, index, effect, is_backward: true }
    is_opening = not @jobs.any(job => not job.is_dispensable and is_cause(clip, job.clip))
    @jobs.push(Job {
      clip,
      press: @presses,
      is_dispensable: false,
      is_opening,
      played: effect.duration,
    })
  }
}

fn Model.advance(edit self, ticks: Int) -> List<Cue> {
  @start_and_finish()
  for _ in 0..ticks {
    for edit job in @jobs {
      if job.has_started {
        job.played += if job.clip.is_backward { -tick } else { tick }
      }
    }

    @start_and_finish()
  }

  replace(edit @cues, [])
}

fn Model.start_and_finish(edit self) {
  var unfinished = List<Job>()
  for job in copy @jobs {
    clip = job.clip
    has_started = job.has_started or not unfinished.any(earlier => is_in_the_way(earlier, job))
    if has_started and not job.has_started {
      @cues.push(Cue { kind: :start, clip })
      if clip.effect.sound is not none and not clip.is_backward {
        @cues.push(Cue { kind: :sound, clip })
      }
    }

    if has_started and job.played == (if clip.is_backward { 0s } else { clip.effect.duration }) {
      @cues.push(Cue { kind: :finish, clip })
    } else {
      unfinished.push(Job { ..job, has_started })
    }
  }

  @jobs = unfinished
}

fn is_in_the_way(earlier: Job, later: Job) -> Bool {
  if earlier.is_dispensable { return false }
  if earlier.press != later.press and earlier.is_opening and not earlier.has_started { return true }
  if is_cause(earlier.clip, later.clip) or is_cause(later.clip, earlier.clip) { return true }
  things(earlier.clip.effect).has_any(things(later.clip.effect))
}

fn is_cause(cause: Clip, result: Clip) -> Bool {
  cause.move == result.move and result.effect.causes.has(cause.index)
}

fn things(effect: Effect) -> Set<Text> {
  var names =
    Set.of(effect.pieces.map(piece => "piece {piece}") + effect.cells.map(cell => "cell {cell}"))
  for motion in effect.motions {
    names.add("piece {motion.piece}")
    if motion.from is some(cell) { names.add("cell {cell}") }
    if motion.to is some(cell) { names.add("cell {cell}") }
  }

  names
}

test "the library gives the model's cues and progress in every frame" (seed: Int) {
  var game = Game.new(seed), model = Model {}
  var conductor = Conductor.new(game.placements(), Pace { max_lag: 1h, max_decorated_backlog: 1h })
  for _ in 0..200 {
    if game.below(40) == 0 {
      game.forget_history()
      conductor.forget_history()
      model.undoable.clear()
    }

    match game.below(8) {
      0..=1 => {
        effects = game.move()
        expect conductor.report(effects) == model.moves.size
        model.report(effects)
      }
      2..=3 => {
        game.undo()
        expect conductor.undo() == model.undoable.last()
        model.undo()
      }
      else => {
        ticks = game.below(6)
        expect conductor.advance(tick * ticks) == model.advance(ticks)
      }
    }

    playing = model.jobs
      .filter(job => job.has_started)
      .map(job => (job.clip, F64(job.played.micros()) / F64(job.clip.effect.duration.micros())))
    expect conductor.animations().map(it => (it.clip, it.progress)) == playing
    expect conductor.is_idle() == (model.jobs.is_empty() and model.cues.is_empty())
  }
}
