// What the claims in conductor.stet mean. None of this runs.

part of conductor

// Where the game has put a piece, by its placements and the moves that it hasn't undone.
spec fn Conductor.reported_cell(self, piece: Piece) -> Cell? {
  cell_after_moves(@history, piece, @first_board.cell_of(piece))
}

spec fn Conductor.has_bumps_in_order(self) -> Bool {
  timeline.has_bumps_in_order(@timeline.entries)
}

// Says whether a key press for one move has lost no cue, and has left the other moves' effects as
// they were. The exception is decoration that's waiting behind a long backlog, which gets a cue.
spec fn Conductor.keeps_others(self, before: Conductor, move: MoveNumber) -> Bool {
  before.pending.is_prefix_of(@pending)
    and every entry in before.timeline.entries { @keeps(entry, move) }
}

spec fn Conductor.keeps(self, entry: Entry, move: MoveNumber) -> Bool {
  is_dropped =
    @is_far_behind() and is_earlier_decoration(entry, move) and @has_dropped(entry.step.clip)
  is_forward_in(entry, move) or is_dropped or @timeline.entries.has(entry)
}

spec fn Conductor.has_dropped(self, clip: Clip) -> Bool { @pending.has(Cue { kind: :drop, clip }) }

spec fn Conductor.has_dropped_decoration(self, newest: MoveNumber) -> Bool {
  not @is_far_behind()
    or every entry in @timeline.entries { not is_earlier_decoration(entry, newest) }
}

spec fn Conductor.is_far_behind(self) -> Bool { @timeline.backlog() > @pace.max_decorated_backlog }

spec fn is_earlier_decoration(entry: Entry, newest: MoveNumber) -> Bool {
  entry.step.counts_as_decoration and not entry.has_started and entry.step.clip.move != newest
}

spec fn is_forward_in(entry: Entry, move: MoveNumber) -> Bool {
  entry.step.clip.move == move and not entry.step.clip.is_backward
}

spec fn Conductor.is_overtaken(self, entry: Entry, move: MoveNumber) -> Bool {
  any later in @timeline.entries { is_forward_in(later, move) and later.start < entry.start }
}

// Says whether an entry is a bump's that won't start within what's left of its lag.
spec fn Conductor.is_late(self, entry: Entry) -> Bool {
  entry.is_late(@timeline.now, @hurry(), @pace.max_lag)
}

spec fn Conductor.is_late_by_whole_lag(self, entry: Entry) -> Bool {
  entry.start > @timeline.now + @hurry().reach(@pace.max_lag)
}

spec fn Conductor.starts_bumps_within(self, limit: Duration) -> Bool {
  has_bumps_within(@timeline, @hurry(), limit)
}

// The limit is on the game's clock.
spec fn has_bumps_within(queue: Timeline, hurry: Hurry, limit: Duration) -> Bool {
  every entry in queue.entries {
    not entry.is_waiting_bump() or (limit >= 0s and hurry.plays(entry.start - queue.now, limit))
  }
}

// Terms for `report` and `undo`.

// Says whether a move makes sense, and begins where its pieces are.
spec fn Conductor.accepts(self, effects: [Effect]) -> Bool {
  has_causes_first(effects)
    and has_moments_in_causes(effects)
    and are_playable(effects)
    and are_short_enough(effects)
    and @board.can_play(effects)
}

// Every effect is queued, so the rules about the queue leave none out, unless it's in a bump and
// has its cue to drop. What those rules call decoration, or a bump, is just what the game reported
// as that.
spec fn Conductor.has_queued(self, move: MoveNumber, effects: [Effect]) -> Bool {
  every index in 0..effects.size {
    clip = Clip { move, index, effect: effects[index] }
    (is_bump(effects) and @has_dropped(clip))
      or any entry in @timeline.entries { is_new_entry(entry, move, effects, index) }
  }
}

spec fn is_new_entry(entry: Entry, move: MoveNumber, effects: [Effect], index: Size) -> Bool {
  entry.step.clip == Clip { move, index, effect: effects[index] }
    and not entry.has_started
    and entry.age == 0s
    and entry.step.counts_as_decoration == counts_as_decoration(effects, index)
    and entry.step.is_in_bump == is_bump(effects)
}

// A move's related effects take turns, unless one is in the other's chain.
spec fn Conductor.has_related_taking_turns(self, move: MoveNumber, effects: [Effect]) -> Bool {
  every a in @timeline.entries {
    every b in @timeline.entries {
      if is_forward_in(a, move)
          and is_forward_in(b, move)
          and a.step.clip.index < b.step.clip.index {
        timeline.take_turns(a, b, effects)
      }
    }
  }
}

// Says whether a move has taken the next number, moved its pieces and been added to the history.
spec fn Conductor.has_recorded(
  self,
  move: MoveNumber,
  effects: [Effect],
  before: Conductor,
) -> Bool {
  move == before.next_move
    and @next_move == move + 1
    and identical(@first_board, before.first_board)
    and (every piece: Piece {
      @board.cell_of(piece) == cell_after(effects, piece, before.board.cell_of(piece))
    })
    and @history.last() is some(past)
    and past.move == move
    and past.effects == effects
    and identical(@history, before.history + [past])
}

// This is `keeps_others`, except that a report may also drop a bump that's late or overtaken.
spec fn Conductor.keeps_others_but_bumps(self, before: Conductor, move: MoveNumber) -> Bool {
  before.pending.is_prefix_of(@pending) and every entry in before.timeline.entries {
    is_late_or_overtaken =
      entry.is_waiting_bump() and (@is_late_by_whole_lag(entry) or @is_overtaken(entry, move))
    @keeps(entry, move) or (is_late_or_overtaken and @has_dropped(entry.step.clip))
  }
}

// What was playing of an undone move turns around where it is, and what was waiting is dropped.
spec fn Conductor.has_turned_around_or_dropped(self, before: Conductor, move: MoveNumber) -> Bool {
  every entry in before.timeline.entries {
    if is_forward_in(entry, move) {
      @pending.has(entry.undo_cue())
        and (not entry.has_started or @timeline.has_turned_around(entry))
    }
  }
}

// Terms for `advance`.

// Says whether a frame has added its cues to the transcript, kept none back, and changed nothing
// else but the queue. Conductor's claims about the transcript then hold of those cues.
spec fn Conductor.has_only_given(self, cues: [Cue], before: Conductor) -> Bool {
  @given == before.given + cues
    and @pending.is_empty()
    and identical(@board, before.board)
    and identical(@history, before.history)
    and identical(@first_board, before.first_board)
    and @next_move == before.next_move
}

// One call of `advance`. Its methods are given the cues that it returns, or the queue that it
// leaves.
spec data Frame { before: Conductor, elapsed: Duration }

// What's left of the queue once the bumps that have become late are dropped.
spec fn Frame.queue(self) -> [Entry] {
  @before.timeline.entries.filter(entry => not @before.is_late(entry))
}

// A frame plays as far as the speed or the hurry reaches, whichever is faster.
spec fn Frame.until(self) -> Duration {
  if @elapsed == forever {
    forever
  } else {
    @before.timeline.now + @before.hurry().reach(max(@elapsed, 0s))
  }
}

// After the cues from earlier calls and for late bumps, it has just those that fall in that time.
spec fn Frame.gives_what_is_due(self, cues: [Cue]) -> Bool {
  first_played =
    @before.pending.size + @before.timeline.entries.count(entry => @before.is_late(entry))
  first_played <= cues.size
    and timeline.has_all_due(cues, @queue(), @until())
    and timeline.are_all_due(cues[first_played..], @queue(), @until())
}

// No cue is lost, and an effect only leaves the queue with its cue to finish, or to drop.
spec fn Frame.loses_no_cue(self, cues: [Cue], after: Timeline) -> Bool {
  @before.pending.is_prefix_of(cues)
    and (every entry in @before.timeline.entries {
      not @before.is_late(entry) or cues.has(Cue { kind: :drop, clip: entry.step.clip })
    })
    and every entry in @queue() {
      clip = entry.step.clip
      is_told = entry.has_started or cues.has(Cue { kind: :start, clip })
      (is_told and cues.has(Cue { kind: :finish, clip })) or any kept in after.entries {
        kept.step == entry.step and (is_told or not kept.has_started)
      }
    }
}

// The transcript can't tell how far a cause has played. One that's still in the queue has reached
// the moment of each effect that starts.
spec fn starts_after_moments(cues: [Cue], after: Timeline) -> Bool {
  every cue in cues {
    every entry in after.entries {
      if cue.kind is :start and is_cause(entry.step.clip, cue.clip) {
        entry.has_reached_moment(cue.clip, after.now)
      }
    }
  }
}

// Nor can it tell when an effect's mark as decoration is ignored, or which moves are bumps.
spec fn Frame.starts_moves_in_order(self, cues: [Cue]) -> Bool {
  timeline.waits_for_earlier_moves(cues, @before.timeline.entries)
    and if @before.has_bumps_in_order() { timeline.waits_for_bumps(cues, @queue()) }
}

// A frame of no length moves nothing, unless no lag is allowed.
spec fn Frame.moves_only_with_time(self, after: Timeline) -> Bool {
  if @elapsed == 0s and @before.pace.max_lag > 0s {
    every entry in @queue() {
      entry.end <= @before.timeline.now
        or (after.now == @before.timeline.now
          and any kept in after.entries { kept.step == entry.step })
    }
  }
}

// It plays all that the speed gives or a key press that's held up needs, and no more. The playhead
// of an empty queue has gone back to 0.
spec fn Frame.plays_what_is_needed(self, after: Timeline) -> Bool {
  if not after.entries.is_empty() {
    after.now == @until()
      and timeline.is_played_until(after.entries, @queue(), @until(), @elapsed)
      and if @elapsed < forever {
        every length: Duration {
          (length <= after.now - @before.timeline.now)
            == @before.timeline.plays(length, @elapsed, @before.speed, @before.pace.max_lag)
        }
      }
  }
}

// No bump waits past its lag, whatever came since its key press, and frames alone never make one
// late. Frames of any length count a bump's wait down, and when that's over it has started.
spec fn Frame.keeps_bumps_in_time(self, after: Timeline) -> Bool {
  max_lag = @before.pace.max_lag
  hurry = after.hurry(@before.speed, max_lag)
  (every entry in after.entries {
    if entry.is_waiting_bump() {
      entry.age < max_lag and not entry.is_late(after.now, hurry, max_lag)
    }
  })
    and every limit: Duration {
      if @before.starts_bumps_within(limit) {
        if @elapsed < limit {
          has_bumps_within(after, hurry, limit - @elapsed)
        } else {
          every entry in after.entries { not entry.is_waiting_bump() }
        }
      }
    }
}
