// Schedules the animations for puzzle moves that have already happened. The claims cite the
// rules in NOTES.md by number, and promises.stet defines their terms.

// A panic would end the game, so every index, sum and contract has to be proved.
must only panic explicitly

part promises, laws, proofs/conductor

import ./board { Board, places_each_once }
import ./cues { Clip, Cue, MoveNumber, is_cause, is_earlier_move }
import ./effects {
  Cell, Effect, Piece, Placement, Problem, are_playable, are_related, are_short_enough, cell_after,
  check_effects, counts_as_decoration, has_causes_first, has_moments, has_moments_in_causes,
  is_bump, move_same_piece,
}
import ./history { PastMove, can_take_back, cell_after_moves }
import ./hurry { Hurry, Speed, forever }
import ./overlap { Span, are_times }
import ./picture { Animation, Pose }
import ./steps
import ./timeline { Entry, Timeline }
import ./transcript

// How hard to hurry.
pub data Pace {
  // The longest that a move waits for earlier ones, on the game's clock. A bump that would wait
  // longer is dropped.
  max_lag: Duration,
  // With more backlog than this, measured at normal speed, earlier moves lose their decoration.
  max_decorated_backlog: Duration,
}

export fn Pace.standard() -> Pace { Pace { max_lag: 100ms, max_decorated_backlog: 200ms } }

// The animations of one level.
pub type Conductor {
  pace: Pace,
  board: Board,
  timeline: Timeline = Timeline.new(),
  speed: Speed = 100,
  next_move: MoveNumber = 0,
  // The moves that can be undone, with the latest last.
  history: List<PastMove> = [],
  // Where the pieces were before those moves.
  first_board: ProofOnly<Board>,
  // Cues that arose between frames. The game gets them with the next frame's.
  pending: List<Cue> = [],
  // Every cue that the game has been given, in order.
  given: ProofOnly<List<Cue>> = proof_only([]),
}
  // Rules 1, 2 and 4, and what it takes for the next frame to keep them.
  claim transcript.has_starts_after_causes(@given)
  claim transcript.has_one_movement_at_a_time(@given)
  claim transcript.has_moves_in_order(@given)
  claim transcript.accounts_for_causes(@given, @timeline.entries)
  claim transcript.accounts_for_starts(@given, @timeline.entries)
  claim transcript.accounts_for_moves(@given, @timeline.entries, @next_move)
  claim every cue in @pending { cue.kind is :drop | :turn_around }
  claim @pace.max_lag >= 0s
  claim every entry in @timeline.entries {
    entry.step.clip.is_backward or entry.step.clip.move < @next_move
  }
  claim every past in @history {
    are_playable(past.effects) and are_short_enough(past.effects)
  }
  claim every past in @history {
    are_times(past.spans)
      and (past.spans.size == past.effects.size or not has_moments(past.effects))
  }
  // Rule 3 rests on these, however many moves are undone.
  claim every piece: Piece { @board.cell_of(piece) == @reported_cell(piece) }
  claim every piece: Piece { can_take_back(@history, piece, @first_board.cell_of(piece)) }
  claim every pub method { @pace == old @pace }
  claim every pub method except [set_speed] { @speed == old @speed }
  // Rule 6.
  claim every entry in @timeline.entries { entry.is_on_time(@timeline.now, @pace.max_lag) }
  // Rule 10.
  claim timeline.has_no_lingering_decoration(@timeline.entries, @timeline.now)
  // Rule 4, for bumps. That's false on the way into `drop_bumps`.
  claim every pub method {
    if (old self).has_bumps_in_order() { @has_bumps_in_order() }
  }

// Begins a level, with its pieces at rest.
export fn Conductor.new(placements: [Placement], pace: Pace) -> Conductor fails Problem {
  claim succeeds
    == (pace.max_lag >= 0s and pace.max_decorated_backlog >= 0s and places_each_once(placements))
  claim if succeeds {
    result.is_idle() and result.history.is_empty() and result.pace == pace and result.speed == 100
  }

  claim if succeeds { result.has_bumps_in_order() }

  claim if succeeds {
    every piece: Piece {
      every cell: Cell {
        (result.reported_cell(piece) == cell) == placements.has(Placement { piece, cell })
      }
    }
  }

  if pace.max_lag < 0s or pace.max_decorated_backlog < 0s { fail :negative_time }
  board = Board.new(placements)
  Conductor { pace, board, first_board: proof_only(board) }
}

// Queues a move's effects, which are listed in the order that they happened, and returns the move's
// number.
export fn Conductor.report(edit self, effects: [Effect]) -> MoveNumber fails Problem {
  claim succeeds == (old self).accepts(effects)
  claim if fails { identical(self, old self) } else { @has_queued(result, effects) }
  claim @timeline.now == old @timeline.now
  claim if succeeds { @has_related_taking_turns(result, effects) }  // Rule 2.
  claim if succeeds { @has_recorded(result, effects, old self) }    // Rule 3.
  claim if succeeds { @keeps_others_but_bumps(old self, result) }   // Rule 4.
  claim if succeeds { @has_dropped_decoration(result) }             // Rule 4.
  claim if succeeds { @starts_bumps_within(@pace.max_lag) }         // Rule 7.

  check_effects(effects)
  destinations = @board.destinations(effects)

  move = @next_move
  @next_move += 1
  origins = @board.origins(destinations)
  @board.apply(destinations)
  first_start = @timeline.add(effects, steps.forward(move, effects))
  spans: List<Span> = if has_moments(effects) { @timeline.last_spans(effects.size) } else { [] }
  @history.push(PastMove { move, effects, origins, spans })
  proof transcript.report_keeps_causes(
    @given,
    old @timeline.entries,
    @timeline.entries,
    move,
    effects,
  )

  spec scheduled = @timeline.entries
  @drop_decoration(move)
  @drop_bumps(move, first_start)
  proof drops_leave_the_move_queued(self, scheduled, (old @timeline.entries).size, move, effects)
  move
}

// Call this when the game has undone its latest move. It returns that move's number, or none if
// there are no moves to undo. To redo a move, report it again.
export fn Conductor.undo(edit self) -> MoveNumber? {
  claim identical(@first_board, old @first_board) and @next_move == old @next_move
  claim @timeline.now == old @timeline.now

  // Rule 3. After any run of undos, `reported_cell` goes by just the moves that are left.
  claim if (old @history).last() is some(latest) {
    result == latest.move and identical(@history + [latest], old @history)
  } else {
    result is none and identical(self, old self)
  }

  // Rule 4.
  claim if result is some(move) {
    @keeps_others(old self, move) and @has_dropped_decoration(move)
  }

  // Rule 5.
  claim if result is some(move) { @has_turned_around_or_dropped(old self, move) }

  // Rule 6. An undo has its whole lag. That rule says less of one that doesn't begin in order.
  claim every entry in @timeline.entries { entry.age == 0s or (old @timeline.entries).has(entry) }
  claim if result is some(move) {
    timeline.begins_in_order_unless_turned_around(@timeline.entries, old @timeline.entries, move)
  }

  past = try @history.pop()
  @board.apply(past.origins)
  @pending.append(@timeline.rewind(past.move, steps.forward(past.move, past.effects), past.spans))
  @drop_decoration(past.move)
  past.move
}

// Frees the memory that's kept for undoing the moves so far. They're still shown.
export fn Conductor.forget_history(edit self) {
  claim identical(self, Conductor { ..old self, history: [], first_board: @first_board })

  @first_board = proof_only(@board)
  @history.clear()
}

// Sets the speed from the next frame on, as a percentage of normal. A level begins at 100.
export fn Conductor.set_speed(edit self, percent: Int) fails Problem {
  claim succeeds == (10 <= percent <= 1000)
  claim if fails { identical(self, old self) } else { @speed == percent }

  // It isn't a move, and changes nothing else. So only the last speed before a frame counts in it.
  claim identical(self, Conductor { ..old self, speed: @speed })

  @speed = Speed.of(percent) else fail :speed_out_of_range(percent)
}

// Call this once a frame, with the time since the last call. It returns what has happened, in
// order.
export fn Conductor.advance(edit self, elapsed: Duration) -> List<Cue> fails Problem {
  spec frame = Frame { before: old self, elapsed }
  claim fails == (elapsed < 0s)
  claim if fails { identical(self, old self) } else { @has_only_given(result, old self) }
  claim if succeeds {
    frame.gives_what_is_due(result) and frame.loses_no_cue(result, @timeline)
  }

  claim if succeeds { starts_after_moments(result, @timeline) }                  // Rule 1.
  claim if succeeds { frame.starts_moves_in_order(result) }                      // Rule 4.
  claim if succeeds { frame.moves_only_with_time(@timeline) }                    // Rule 5.
  claim if succeeds { frame.plays_what_is_needed(@timeline) }                    // Rule 6.
  claim if succeeds { timeline.is_caught_up(@timeline.entries, @pace.max_lag) }  // Rule 6.
  claim if succeeds { frame.keeps_bumps_in_time(@timeline) }                     // Rule 7.

  if elapsed < 0s { fail :negative_time }

  hurry = @hurry()
  length = if elapsed == forever { forever } else { hurry.reach(elapsed) }

  // `set_speed` leaves this to the frame, since only the last speed that was set counts.
  @pending.append(@timeline.drop_bumps_at_frame(hurry, @pace.max_lag))
  spec trimmed = @timeline
  played = @timeline.play(length, elapsed)
  proof frame_keeps_promises(frame, trimmed, @timeline, @pending, played)

  cues = replace(edit @pending, []) + played
  @given = proof_only(@given + cues)
  cues
}

// Returns where to draw each piece that's in view, in order of their numbers.
export fn Conductor.poses(self) -> List<Pose> {
  // Rule 3. When the queue is empty, the pieces are in exactly the cells that the game reported.
  claim if @is_idle() {
    every pose in result {
      pose.position is :resting(cell) and @reported_cell(pose.piece) == cell
    }
  }

  claim if @is_idle() {
    every piece: Piece {
      @reported_cell(piece) is none or any pose in result { pose.piece == piece }
    }
  }

  // Rule 5. At any time, a piece is shown once, where its first motion in the queue has it.
  claim every pose in result {
    picture.is_shown_right(pose.position, pose.piece, @board, @timeline)
  }

  claim every piece: Piece {
    picture.is_shown_right(none, piece, @board, @timeline)
      or any pose in result { pose.piece == piece }
  }

  claim every j in 0..result.size {
    every i in 0..j { result[i].piece < result[j].piece }
  }

  // So each piece that a playing effect moves is seen to move, from and to the reported cells.
  claim every playing in @animations() {
    every motion in playing.clip.effect.motions {
      any pose in result {
        pose.piece == motion.piece
          and pose.position is :moving(travel)
          and travel.from == motion.from
          and travel.to == motion.to
          and identical(travel.progress, playing.progress)
      }
    }
  }

  shown = picture.poses(@board, @timeline)
  proof picture.playing_pieces_move(shown, @board, @timeline)
  shown
}

// Returns the effects that are playing, including those that move nothing.
export fn Conductor.animations(self) -> List<Animation> {
  claim every entry in @timeline.entries {
    not entry.has_started or any playing in result { playing.clip == entry.step.clip }
  }

  claim every playing in result {
    any entry in @timeline.entries { entry.has_started and playing.clip == entry.step.clip }
  }

  // Rule 2. No piece is in two movement animations at once.
  claim every j in 0..result.size {
    every i in 0..j {
      not move_same_piece(result[i].clip.effect, result[j].clip.effect)
    }
  }

  // Rule 1. An effect doesn't play while any of its causes is waiting, or is playing short of its
  // moment or without one.
  claim every playing in result {
    every entry in @timeline.entries {
      if is_cause(entry.step.clip, playing.clip) {
        entry.has_started and entry.has_reached_moment(playing.clip, @timeline.now)
      }
    }
  }

  // Rule 4. Nor while an earlier move has yet to begin.
  claim every playing in result {
    every entry in @timeline.entries {
      if entry.step.is_direct() and is_earlier_move(entry.step.clip, playing.clip) {
        entry.has_started
      }
    }
  }

  // The search takes far longer without this.
  prove every j in 0..@timeline.entries.size {
    every i in 0..j {
      (earlier, later) = (@timeline.entries[i], @timeline.entries[j])
      not (later.has_started and move_same_piece(earlier.step.clip.effect, later.step.clip.effect))
    }
  }

  picture.animations(@timeline)
}

// Returns true if there's nothing left to show, and no cue left to return.
export fn Conductor.is_idle(self) -> Bool { @timeline.entries.is_empty() and @pending.is_empty() }

// Returns a sentence for the programmer about a refused call.
export fn explain(problem: Problem) -> Text { problem.text() }

fn Conductor.hurry(self) -> Hurry { @timeline.hurry(@speed, @pace.max_lag) }

// timeline/dropping.stet decides what this and `drop_bumps` drop. They keep the cues for the next
// frame.
fn Conductor.drop_decoration(edit self, newest: MoveNumber) {
  claim @keeps_others(old self, newest) and @has_dropped_decoration(newest)

  // Hurrying drops only decoration, and changes nothing's place in the schedule.
  claim every entry in old @timeline.entries {
    (entry.step.counts_as_decoration and entry.step.clip.move != newest)
      or @timeline.entries.has(entry)
  }

  claim every entry in @timeline.entries { (old @timeline.entries).has(entry) }

  @pending.append(@timeline.drop_decoration(newest, @pace.max_decorated_backlog))
  proof transcript.dropping_keeps_causes(@given, old @timeline, @timeline.entries)
}

// A bump that's late or overtaken would answer no key press.
fn Conductor.drop_bumps(edit self, newest: MoveNumber, first_start: Duration?) {
  proved require if first_start is some(start) { start >= @timeline.now }
  claim identical(self, Conductor { ..old self, timeline: @timeline, pending: @pending })
  claim @timeline.now == old @timeline.now and @timeline.backlog() == old @timeline.backlog()
  claim (old @pending).is_prefix_of(@pending) and @starts_bumps_within(@pace.max_lag)
  claim every entry in @timeline.entries { (old @timeline.entries).has(entry) }
  claim every entry in old @timeline.entries {
    is_overtaken =
      entry.step.clip.move != newest and first_start is some(start) and start < entry.start
    if entry.is_waiting_bump() and (@is_late_by_whole_lag(entry) or is_overtaken) {
      @has_dropped(entry.step.clip) and not @timeline.entries.has(entry)
    } else {
      @timeline.entries.has(entry)
    }
  }

  if not @timeline.may_have_bump_ahead() { return }
  deadlines = @timeline.deadlines(newest, first_start, @speed, @pace.max_lag)
  @pending.append(@timeline.drop_bumps_at_report(deadlines))
  proof transcript.dropping_keeps_causes(@given, old @timeline, @timeline.entries)
}
