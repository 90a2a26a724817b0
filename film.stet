// The timing of an undo that plays a move like a film in reverse.

import ./overlap { Span, are_times }

spec fn keeps_distance(a: Span, after_a: Duration, b: Span, after_b: Duration) -> Bool {
  if b.start <= a.end {
    after_a - after_b == b.end - a.end
  } else {
    after_a - after_b >= b.end - b.start
  }
}

// Returns, for each span, how much of the film comes after its end. The film is the stretches that
// any of the spans cover, with the gaps between them cut out.
pub fn time_after(spans: [Span]) -> List<Duration> {
  proved require are_times(spans)
  claim result.size == spans.size

  // Going back, spans that met are as far apart as they were, and those that took turns still do.
  claim every i, a in spans {
    every j, b in spans {
      if a.end <= b.end { keeps_distance(a, result[i], b, result[j]) }
    }
  }

  var order = List.filled_by(spans.size, index => index)
  order.sort_by(index => spans[index].end)
  var times = List.filled(spans.size, 0s)
  last = order.last() else return times

  // Going back, the film so far covers the time from `reached` on, and is `length` long.
  var reached = spans[last].end, length = 0s
  for at, index in reverse order {
    invariant times.size == spans.size
      and reached >= 0s
      and 0s <= length <= spans[last].end - reached
    invariant at < order.size or (reached == spans[last].end and length == 0s)
    invariant every k in at..order.size {
      (span, time) = (spans[order[k]], times[order[k]])
      reached <= span.start
        and 0s <= time <= length - (span.end - span.start)
        and (time == length - (span.end - reached) or span.start > spans[order[at]].end)
    }

    invariant every k in at..order.size {
      every l in at..=k {
        keeps_distance(spans[order[l]], times[order[l]], spans[order[k]], times[order[k]])
      }
    }

    Span { start, end } = spans[index]
    reached = min(reached, end)
    times[index] = length - (end - reached)
    length += max(reached - start, 0s)
    reached = min(reached, start)
  }

  times
}
