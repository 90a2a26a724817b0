// The timing of an undo that plays a move like a film in reverse.

import ./overlap { Span }

// Returns, for each span, how much of the film comes after its end. The film is the stretches that
// any of the spans cover, with the gaps between them cut out.
pub fn time_after(spans: [Span]) -> List<Duration> {
  var order = List.filled_by(spans.size, index => index)
  order.sort_by(index => spans[index].end)
  var times = List.filled(spans.size, 0s)
  last = order.last() else return times

  // Going back, the film so far covers the time from `reached` on, and is `length` long.
  var reached = spans[last].end, length = 0s
  for index in reverse order {
    Span { start, end } = spans[index]
    reached = min(reached, end)
    times[index] = length - (end - reached)
    length += max(reached - start, 0s)
    reached = min(reached, start)
  }

  times
}
