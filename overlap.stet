// Works out when each effect plays in a move that has moments. Such an effect can start while some
// of its chain is still playing, so it isn't enough to know who last held each piece and cell.

import ./chains { Chains }
import ./effects { Effect, Piece, has_causes_first, has_moments_in_causes }
import ./steps { Key, Step }

// When an effect plays forward.
pub data Span { start: Duration, end: Duration }

// When each piece's latest movement ends. Even effects that may overlap take turns to move a piece.
pub type Movements { ends: Map<Piece, Duration> = Map() }

pub fn Movements.new() -> Movements { Movements {} }

pub fn Movements.add(edit self, effect: Effect, end: Duration) {
  for motion in effect.motions {
    edit latest = @ends.get_or_insert(motion.piece, end)
    latest = max(latest, end)
  }
}

// Returns the first time, from `earliest` on, by which an effect's pieces have stopped moving.
pub fn Movements.over_at(self, effect: Effect, earliest: Duration) -> Duration {
  var time = earliest
  for motion in effect.motions {
    if @ends.get(motion.piece) is some(end) { time = max(time, end) }
  }

  time
}

data Holder { index: Size, end: Duration }

// The effects of the move so far that hold one piece or cell.
data Holders {
  // Those that may still be playing when the latest starts. Each is in the chain of the next.
  stack: List<Holder> = [],
  // When all the others have finished.
  free_at: Duration = 0s,
}

// Returns the first time, from `earliest` on, by which the holders that aren't in an effect's chain
// have finished. Below one that is in its chain, they all are.
fn Holders.free_for(self, index: Size, earliest: Duration, edit chains: Chains) -> Duration {
  var time = max(earliest, @free_at)
  for holder in reverse @stack {
    if holder.end > time and chains.leads_to(holder.index, index) { break }
    time = max(time, holder.end)
  }

  time
}

// Adds an effect that has waited its turn. No later holder can start before it does.
fn Holders.add(edit self, index: Size, span: Span) {
  while @stack.last() is some(top) and top.end <= span.start { _ = @stack.pop() }
  @stack.push(Holder { index, end: span.end })
  @free_at = span.start
}

// Gives each step the first start that its own move allows, from its time in `earliest` on.
pub fn plan(effects: [Effect], steps: [Step], earliest: [Duration]) -> List<Span> {
  proved require has_causes_first(effects), has_moments_in_causes(effects)
  proved require steps.size == effects.size, earliest.size == effects.size

  var spans = List<Span>(), chains = Chains.new(effects)
  var movements = Movements.new(), held = Map<Key, Holders>()
  for index, effect in effects {
    var start = movements.over_at(effect, caused_at(effect, spans, earliest[index]))
    for key in steps[index].needs {
      if held.get(key) is some(holders) { start = holders.free_for(index, start, edit chains) }
    }

    span = Span { start, end: start + effect.duration }
    for key in steps[index].holds {
      if key is not :effect(_, _) { held.get_or_insert(key, Holders {}).add(index, span) }
    }

    movements.add(effect, span.end)
    spans.push(span)
  }

  spans
}

// Returns the first time, from `earliest` on, by which each cause has reached its moment, or has
// finished if it has none.
fn caused_at(effect: Effect, spans: [Span], earliest: Duration) -> Duration {
  var time = earliest
  for moment in effect.moments { time = max(time, spans[moment.cause].start + moment.at) }

  with_moment = Set.of(effect.moments.map(moment => moment.cause))
  for cause in effect.causes {
    if not with_moment.has(cause) { time = max(time, spans[cause].end) }
  }

  time
}
