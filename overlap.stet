// Works out when each effect plays in a move that has moments. Such an effect can start while some
// of its chain is still playing, so it isn't enough to know who last held each piece and cell.

import ./chains { Chains, chains_join, is_in_chain }
import ./effects { Effect, Piece, has_causes_first, has_moments_in_causes, move_same_piece }
import ./steps { Key, Step }

// When an effect plays forward.
pub data Span { start: Duration, end: Duration }

pub spec fn are_times(spans: [Span]) -> Bool {
  every span in spans { 0s <= span.start <= span.end }
}

// When each piece's latest movement ends. Even effects that may overlap take turns to move a piece.
pub type Movements { ends: Map<Piece, Duration> = Map() }

pub fn Movements.new() -> Movements { Movements {} }

pub spec fn Movements.covers(self, effect: Effect, end: Duration) -> Bool {
  every motion in effect.motions { @ends.get(motion.piece) is some(latest) and end <= latest }
}

pub fn Movements.add(edit self, effect: Effect, end: Duration) {
  claim @covers(effect, end)
  claim every piece, before in old @ends { @ends.get(piece) is some(after) and before <= after }

  for motion in effect.motions {
    edit latest = @ends.get_or_insert(motion.piece, end)
    latest = max(latest, end)
  }
}

// Returns the first time, from `earliest` on, by which an effect's pieces have stopped moving.
pub fn Movements.over_at(self, effect: Effect, earliest: Duration) -> Duration {
  claim result >= earliest
  claim every motion in effect.motions {
    if @ends.get(motion.piece) is some(end) { end <= result }
  }

  var time = earliest
  for motion in effect.motions {
    if @ends.get(motion.piece) is some(end) { time = max(time, end) }
  }

  time
}

data Holder { index: Size, end: Duration }

// The effects of the move so far that hold one piece or cell.
data Holders {
  // Those that may still be playing when the latest starts. Each is in the chain of the next.
  stack: List<Holder> = [],
  // When all the others have finished.
  free_at: Duration = 0s,
}

spec fn Holders.are_chained(self, effects: [Effect]) -> Bool {
  every j in 0..@stack.size {
    every i in 0..j { is_in_chain(effects, @stack[i].index, @stack[j].index) }
  }
}

spec fn Holders.include(self, holder: Holder) -> Bool {
  holder.end <= @free_at or @stack.has(holder)
}

spec fn Holders.allow(self, effects: [Effect], index: Size, start: Duration) -> Bool {
  @free_at <= start and every holder in @stack {
    holder.end <= start or is_in_chain(effects, holder.index, index)
  }
}

// Returns the first time, from `earliest` on, by which the holders that aren't in an effect's chain
// have finished. Below one that is in its chain, they all are.
fn Holders.free_for(self, index: Size, earliest: Duration, edit chains: Chains) -> Duration {
  proved require index < chains.effects.size, @are_chained(chains.effects)
  claim chains.effects == old chains.effects
  claim result >= earliest and @allow(chains.effects, index, result)

  var time = max(earliest, @free_at)
  for at, holder in reverse @stack {
    if holder.end > time and chains.leads_to(holder.index, index) {
      prove every i in 0..at { is_in_chain(chains.effects, @stack[i].index, index) } by {
        chains_join(chains.effects, @stack[i].index, holder.index, index)
      }

      break
    }

    time = max(time, holder.end)
  }

  time
}

// Adds an effect that has waited for the holders outside its chain. No later holder can start
// before it does.
fn Holders.add(edit self, effects: [Effect], index: Size, span: Span) {
  proved require @are_chained(effects), @allow(effects, index, span.start)
  claim @are_chained(effects) and @allow(effects, index, span.start)
  claim @include(Holder { index, end: span.end })
  claim every holder: Holder {
    if (old self).include(holder) { @include(holder) }
  }

  while @stack.last() is some(top) and top.end <= span.start { _ = @stack.pop() }

  prove every i in 0..@stack.size { is_in_chain(effects, @stack[i].index, index) } by {
    chains_join(effects, @stack[i].index, @stack[@stack.size - 1].index, index)
  }

  @stack.push(Holder { index, end: span.end })
  @free_at = span.start
}

// Who holds each piece and cell, of a move's effects so far.
type Holdings { chains: Chains, held: Map<Key, Holders> = Map() }
  claim every _, holders in @held { holders.are_chained(@chains.effects) }

spec fn Holdings.include(self, key: Key, holder: Holder) -> Bool {
  key is :effect(_, _) or (@held.get(key) is some(holders) and holders.include(holder))
}

spec fn Holdings.allow(self, keys: [Key], index: Size, start: Duration) -> Bool {
  every key in keys {
    if key is not :effect(_, _) and @held.get(key) is some(holders) {
      holders.allow(@chains.effects, index, start)
    }
  }
}

fn Holdings.free_for(edit self, keys: [Key], index: Size, earliest: Duration) -> Duration {
  proved require index < @chains.effects.size
  claim @chains.effects == old @chains.effects and identical(@held, old @held)
  claim result >= earliest and @allow(keys, index, result)

  var time = earliest
  for key in keys {
    if @held.get(key) is some(holders) { time = holders.free_for(index, time, edit @chains) }
  }

  time
}

fn Holdings.add(edit self, keys: [Key], index: Size, span: Span) {
  proved require @allow(keys, index, span.start)
  claim @chains.effects == old @chains.effects
  claim every key in keys { @include(key, Holder { index, end: span.end }) }
  claim every key: Key {
    every holder: Holder {
      if (old self).include(key, holder) { @include(key, holder) }
    }
  }

  for key in keys {
    invariant @allow(keys, index, span.start)

    if key is not :effect(_, _) {
      @held.get_or_insert(key, Holders { free_at: span.start }).add(@chains.effects, index, span)
    }
  }
}

// Says whether a step needs a piece or a cell that an earlier one holds.
pub spec fn is_sharing(earlier: Step, later: Step) -> Bool {
  any key in later.needs { key is not :effect(_, _) and earlier.holds.has(key) }
}

// Says whether two effects of a move have to take turns.
pub spec fn must_take_turns(effects: [Effect], steps: [Step], i: Size, j: Size) -> Bool {
  move_same_piece(effects[i], effects[j])
    or (is_sharing(steps[i], steps[j]) and not is_in_chain(effects, i, j))
}

// Gives each step the first start that its own move allows, from its time in `earliest` on.
pub fn plan(effects: [Effect], steps: [Step], earliest: [Duration]) -> List<Span> {
  proved require has_causes_first(effects), has_moments_in_causes(effects)
  proved require steps.size == effects.size, earliest.size == effects.size
  claim result.size == effects.size
  claim every i in 0..result.size {
    earliest[i] <= result[i].start and result[i].end == result[i].start + effects[i].duration
  }

  claim every i in 0..result.size { is_caused_by(effects[i], result, result[i].start) }
  claim every j in 0..result.size {
    every i in 0..j {
      if must_take_turns(effects, steps, i, j) { result[i].end <= result[j].start }
    }
  }

  var spans = List<Span>()
  var movements = Movements.new()
  var holdings = Holdings { chains: Chains.new(effects) }
  for index, effect in effects {
    invariant spans.size == index and holdings.chains.effects == effects
    invariant every i in 0..index { movements.covers(effects[i], spans[i].end) }
    invariant every i in 0..index {
      every key in steps[i].holds {
        holdings.include(key, Holder { index: i, end: spans[i].end })
      }
    }

    caused = caused_at(effect, spans, earliest[index])
    start = holdings.free_for(steps[index].needs, index, movements.over_at(effect, caused))
    span = Span { start, end: start + effect.duration }
    prove every key in steps[index].holds { key is :effect(_, _) or steps[index].needs.has(key) }
    holdings.add(steps[index].holds, index, span)
    movements.add(effect, span.end)
    spans.push(span)
  }

  spans
}

// Says whether each of an effect's causes has reached its moment, or has finished if it has none.
pub spec fn is_caused_by(effect: Effect, spans: [Span], time: Duration) -> Bool {
  (every moment in effect.moments {
    0 <= moment.cause < spans.size and spans[moment.cause].start + moment.at <= time
  })
    and every cause in effect.causes {
      0 <= cause < spans.size and (effect.has_moment_for(cause) or spans[cause].end <= time)
    }
}

// Returns the first time, from `earliest` on, at which an effect's causes let it start.
fn caused_at(effect: Effect, spans: [Span], earliest: Duration) -> Duration {
  proved require every cause in effect.causes { 0 <= cause < spans.size }
  proved require every moment in effect.moments { effect.causes.has(moment.cause) }
  claim result >= earliest and is_caused_by(effect, spans, result)

  var time = earliest
  for moment in effect.moments { time = max(time, spans[moment.cause].start + moment.at) }

  with_moment = Set.of(effect.moments.map(moment => moment.cause))
  for cause in effect.causes {
    if not with_moment.has(cause) { time = max(time, spans[cause].end) }
  }

  time
}
