// What the claims in conductor.stet mean. None of this runs.

part of conductor

// Where the game has put a piece, by its placements and the moves that it hasn't undone.
spec fn Conductor.reported_cell(self, piece: Piece) -> Cell? {
  cell_after_moves(@history, piece, @first_board.cell_of(piece))
}

spec fn Conductor.has_bumps_in_order(self) -> Bool {
  timeline.has_bumps_in_order(@timeline.entries)
}

// Says whether a key press for one move has lost no cue, and has left the other moves' effects as
// they were. The exception is decoration that's waiting behind a long backlog, which gets a cue.
spec fn Conductor.keeps_others(self, before: Conductor, move: MoveNumber) -> Bool {
  before.pending.is_prefix_of(@pending)
    and every entry in before.timeline.entries { @keeps(entry, move) }
}

spec fn Conductor.keeps(self, entry: Entry, move: MoveNumber) -> Bool {
  is_dropped =
    @is_far_behind() and is_earlier_decoration(entry, move) and @has_dropped(entry.step.clip)
  is_forward_in(entry, move) or is_dropped or @timeline.entries.has(entry)
}

spec fn Conductor.has_dropped(self, clip: Clip) -> Bool { @pending.has(Cue { kind: :drop, clip }) }

spec fn Conductor.has_dropped_decoration(self, newest: MoveNumber) -> Bool {
  not @is_far_behind()
    or every entry in @timeline.entries { not is_earlier_decoration(entry, newest) }
}

spec fn Conductor.is_far_behind(self) -> Bool { @timeline.backlog() > @pace.max_decorated_backlog }

spec fn is_earlier_decoration(entry: Entry, newest: MoveNumber) -> Bool {
  entry.step.counts_as_decoration and not entry.has_started and entry.step.clip.move != newest
}

spec fn is_forward_in(entry: Entry, move: MoveNumber) -> Bool {
  entry.step.clip.move == move and not entry.step.clip.is_backward
}

spec fn Conductor.is_overtaken(self, entry: Entry, move: MoveNumber) -> Bool {
  any later in @timeline.entries { is_forward_in(later, move) and later.start < entry.start }
}

// Says whether an entry is a bump's that won't start within what's left of its lag.
spec fn Conductor.is_late(self, entry: Entry) -> Bool {
  entry.is_late(@timeline.now, @hurry(), @pace.max_lag)
}

spec fn Conductor.is_late_by_whole_lag(self, entry: Entry) -> Bool {
  entry.start > @timeline.now + @hurry().reach(@pace.max_lag)
}

spec fn Conductor.starts_bumps_within(self, limit: Duration) -> Bool {
  has_bumps_within(@timeline, @hurry(), limit)
}

// The limit is on the game's clock.
spec fn has_bumps_within(queue: Timeline, hurry: Hurry, limit: Duration) -> Bool {
  every entry in queue.entries {
    not entry.is_waiting_bump() or (limit >= 0s and hurry.plays(entry.start - queue.now, limit))
  }
}
