// Gives steps their times, and adds them to the queue. There are three ways to do that: for a move
// with no moment or its undo, for a move with moments, and for the undo of that.

part of timeline

// Schedules a move's steps, each as early as it can be. It returns when the first of them starts.
pub fn Timeline.add(edit self, effects: [Effect], take steps: List<Step>) -> Duration? {
  proved require @can_take(steps), are_steps_of(steps, effects)
  claim is_extended(@entries, old @entries, steps)
  claim all_take_turns(@entries[(old @entries).size..], effects)
  claim if result is some(first_start) {
    (every i in (old @entries).size..@entries.size { first_start <= @entries[i].start })
      and any i in (old @entries).size..@entries.size { first_start == @entries[i].start }
  } else {
    steps.is_empty()
  }

  first = @entries.size
  if has_moments(effects) {
    @schedule_overlapping(effects, steps, @ready_at(steps))
  } else {
    @schedule(steps, @ready_at(steps))
  }

  @entries[first..].min_by(entry => entry.start)?.start
}

// Returns when each of the latest steps to be added will play.
pub fn Timeline.last_spans(self, count: Size) -> List<Span> {
  claim result.size == min(count, @entries.size) and are_times(result)

  @entries.last_items(count).map(entry => Span { start: entry.start, end: entry.end })
}

// Returns when a new key press with these steps would have no earlier one left to wait for.
fn Timeline.ready_at(self, steps: [Step], begins_in_order: Bool = true) -> Duration {
  claim result >= @now
  claim every step in steps {
    every entry in @entries {
      step.counts_as_decoration or is_clear_by(entry, step, result, begins_in_order)
    }
  }

  opened_at = if begins_in_order { @summary.opened_at } else { @now }
  var time = @now
  for step in steps {
    if not step.counts_as_decoration { time = @summary.free_at(step.needs, max(time, opened_at)) }
  }

  time
}

// Returns the same for one of its steps, which is ready by its own start.
fn Timeline.step_ready_at(self, step: Step, press_ready_at: Duration, start: Duration) -> Duration {
  if step.counts_as_decoration { @now } else { min(press_ready_at, start) }
}

// Schedules a move that has no moment, or its undo. Each step waits for all that's linked to it.
fn Timeline.schedule(edit self, take steps: List<Step>, ready_at: Duration) {
  proved require @can_take(steps)
  proved require every step in steps {
    every entry in @entries {
      step.counts_as_decoration
        or is_same_press(entry.step, step)
        or is_clear_by(entry, step, ready_at, true)
    }
  }

  claim is_extended(@entries, old @entries, steps)

  earliest = max(@now, @summary.opened_at)
  for at, step in take steps {
    invariant is_extended(@entries, old @entries, (old steps)[..at])

    start = @summary.free_at(step.needs, earliest)
    end = start + step.clip.effect.duration
    follows_another = step.needs.any(key => key is :effect(_, _) and @summary.held_until.has(key))
    is_opening = not step.counts_as_decoration and not follows_another
    @push(Entry { step, ready_at: @step_ready_at(step, ready_at, start), start, end, is_opening })
  }
}

// Schedules a move that has moments, in which a step may overlap its chain.
fn Timeline.schedule_overlapping(
  edit self,
  effects: [Effect],
  take steps: List<Step>,
  ready_at: Duration,
) {
  proved require @can_take(steps), are_steps_of(steps, effects), has_moments(effects)
  proved require every step in steps {
    every entry in @entries {
      step.counts_as_decoration or is_clear_by(entry, step, ready_at, true)
    }
  }

  claim is_extended(@entries, old @entries, steps)
  claim all_take_turns(@entries[(old @entries).size..], effects)

  // These only count earlier key presses, since none of the steps has been added yet.
  earliest = steps.map(step => @summary.free_at(step.needs, max(@now, @summary.opened_at)))
  spans = overlap.plan(effects, steps, earliest)
  prove every j in 0..steps.size {
    every i in 0..j {
      if not steps[i].counts_as_decoration
          and not steps[j].counts_as_decoration
          and are_related(effects[i], effects[j]) {
        overlap.is_sharing(steps[i], steps[j])
      }
    }
  }

  for at, step in take steps {
    invariant is_extended(@entries, old @entries, (old steps)[..at])
    invariant every i in 0..at {
      entry = @entries[(old @entries).size + i]
      entry.start == spans[i].start and entry.end == spans[i].end
    }

    is_opening = not step.counts_as_decoration and step.clip.effect.causes.is_empty()
    Span { start, end } = spans[at]
    @push(Entry { step, ready_at: @step_ready_at(step, ready_at, start), start, end, is_opening })
  }
}

// Schedules what a move with moments has finished, like a film in reverse.
fn Timeline.schedule_film(
  edit self,
  take finished: List<Step>,
  spans: [Span],
  unfinished: [Entry],
  ready_at: Duration,
  begins_in_order: Bool,
) {
  proved require every step in finished {
    step.clip.is_backward and step.move_has_moments and step.clip.index < spans.size
  }

  proved require every step in finished { not step.counts_as_decoration }
  proved require @can_take(finished), ready_at >= @now, are_times(spans)
  proved require every entry in unfinished { entry.is_timely(@now) }
  proved require every step in finished {
    every entry in @entries {
      is_clear_by(entry, step, ready_at, begins_in_order)
        or (is_same_press(entry.step, step) and is_turned_around_from_any(entry, unfinished, @now))
    }
  }

  claim is_extended(@entries, old @entries, finished)
  claim every i in (old @entries).size..@entries.size {
    @entries[i].begins_in_order == begins_in_order
  }

  turned = unfinished.filter(entry => entry.has_started and not entry.step.counts_as_decoration)
  delays = film.time_after(
    finished.map(step => spans[step.clip.index])
      + turned.map(entry => Span { start: entry.start, end: @now })
  )

  // If the first has to wait for an earlier key press, the rest are put off as much.
  first_delay = delays[..finished.size].min() else return
  first_start = max(@now + first_delay, ready_at)

  // The film keeps a piece's movements apart by itself, unless its spans were cut short where times
  // end. Then each would need more time going back than it had.
  var movements = Movements.new()
  for at, entry in turned {
    invariant every done in turned[..at] {
      movements.covers(done.step.clip.effect, @now + (@now - done.start))
    }

    movements.add(entry.step.clip.effect, @now + (@now - entry.start))
  }

  for at, step in take finished {
    invariant every later in old finished {
      every entry in @entries {
        is_clear_by(entry, later, ready_at, begins_in_order)
          or (is_same_press(entry.step, later)
            and movements.covers(entry.step.clip.effect, entry.end))
      }
    }

    start = movements.over_at(step.clip.effect, first_start + (delays[at] - first_delay))
    end = start + step.clip.effect.duration
    movements.add(step.clip.effect, end)
    is_opening = turned.is_empty() and delays[at] == first_delay
    @push(Entry { step, ready_at, start, end, is_opening, begins_in_order })
  }
}

fn Timeline.push(edit self, take entry: Entry) {
  proved require every earlier in @entries {
    may_follow(earlier, entry) and counts_wait(earlier, entry)
  }

  proved require if entry.step.is_direct() { entry.is_opening }
  proved require entry.begins_in_order or entry.step.is_in_film()
  proved require entry.is_timely(@now), entry.age == 0s, entry.ready_at <= entry.start
  proved require entry.is_whole() or (entry.has_started and entry.step.clip.is_backward)
  proved require entry.ready_at <= @now or not entry.step.counts_as_decoration
  claim @entries == old @entries + [entry]

  @summary.add(entry)
  add_if_held_up(edit @held_up, entry, @now)
  @entries.push(entry)
}

// The rest is only for claims.

spec fn Timeline.can_take(self, steps: [Step]) -> Bool {
  are_in_order(steps)
    and (every a in steps {
      every b in steps { is_same_press(a, b) }
    })
    and every step in steps {
      every entry in @entries { is_in_order(entry.step, step) }
    }
}

spec fn are_steps_of(steps: [Step], effects: [Effect]) -> Bool {
  has_causes_first(effects)
    and has_moments_in_causes(effects)
    and steps.size == effects.size
    and every i, step in steps {
      step.clip.index == i
        and step.clip.effect == effects[i]
        and not step.clip.is_backward
        and step.move_has_moments == has_moments(effects)
    }
}

// Says whether a queue is an earlier one with these steps waiting at its end.
pub spec fn is_extended(after: [Entry], before: [Entry], steps: [Step]) -> Bool {
  after.size == before.size + steps.size
    and after[..before.size] == before
    and every i in 0..steps.size {
      entry = after[before.size + i]
      entry.step == steps[i] and not entry.has_started and entry.age == 0s
    }
}

// Says whether a move's related effects take turns, apart from decoration, and from an effect and
// one in its chain.
pub spec fn all_take_turns(added: [Entry], effects: [Effect]) -> Bool {
  every j in 0..added.size {
    every i in 0..j { take_turns(added[i], added[j], effects) }
  }
}

pub spec fn take_turns(earlier: Entry, later: Entry, effects: [Effect]) -> Bool {
  (first, second) = (earlier.step.clip, later.step.clip)
  earlier.step.counts_as_decoration
    or later.step.counts_as_decoration
    or not are_related(first.effect, second.effect)
    or is_in_chain(effects, first.index, second.index)
    or earlier.end <= later.start
}
