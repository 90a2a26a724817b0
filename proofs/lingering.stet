// Why undone decoration never lingers.

part of timeline

// Says whether a timeline is an earlier one, with one undo's lingering decoration ended.
spec fn Timeline.has_ended_lingering(self, before: Timeline, move: MoveNumber) -> Bool {
  @now == before.now and @entries.size == before.entries.size and every i, entry in before.entries {
    is_ended =
      entry.is_decoration_turned_around_in(move) and before.would_linger_at(entry.end, move)
    @entries[i] == if is_ended { Entry { ..entry, end: @now } } else { entry }
  }
}

proof fn ending_keeps_the_rest(before: Timeline, after: Timeline, move: MoveNumber) {
  require after.has_ended_lingering(before, move)
  require every entry in before.entries {
    entry.is_decoration_turned_around_in(move) or not entry.lingers(before.entries, before.now)
  }

  claim has_no_lingering_decoration(after.entries, after.now)
  claim every entry in before.entries {
    after.entries.has(entry) or entry.lingers(before.entries, before.now)
  }

  claim every entry in after.entries {
    before.entries.has(entry) or any earlier in before.entries {
      entry == Entry { ..earlier, end: after.now } and earlier.lingers(before.entries, before.now)
    }
  }

  claim every entry: Entry {
    every turned in before.entries {
      if entry.step.clip.move == move and turned.is_turned_around_from(entry, before.now) {
        after.has_turned_around(entry)
      }
    }
  }
}

pub proof fn frame_leaves_none_lingering(
  before: Timeline,
  after: Timeline,
  now: Duration,
  elapsed: Duration,
) {
  require has_no_lingering_decoration(before.entries, before.now), now >= before.now
  require is_played_until(after.entries, before.entries, now, elapsed)
  require after.entries.is_empty() or after.now == now
  claim has_no_lingering_decoration(after.entries, after.now)
}

pub proof fn others_leave_none_lingering(before: [Entry], after: [Entry], now: Duration) {
  require has_no_lingering_decoration(before, now)
  require every entry in before {
    entry.step.counts_as_decoration or not entry.step.clip.is_backward or after.has(entry)
  }

  claim every entry in before { not entry.lingers(after, now) }
}
