fn span(start: Int, end: Int) -> Span { Span { start: start * 1ms, end: end * 1ms } }

test "the film leaves out the gaps, and counts an overlap once" {
  spans = [span(400, 500), span(0, 100), span(50, 50), span(80, 150), span(300, 300)]
  expect time_after(spans) == [0ms, 150ms, 200ms, 100ms, 100ms]
  expect time_after([]).is_empty()
}

test "the time after a span is the number of later ms in which any is playing" (
  starts_and_lengths: List<(u8, u8)>,
) {
  spans = starts_and_lengths.map(((start, length)) => span(start, Int(start) + length / 8))
  for index, time in time_after(spans) {
    var busy = 0ms
    for ms in spans[index].end.ms()..300 {
      if spans.any(other => other.start <= ms * 1ms < other.end) { busy += 1ms }
    }

    expect time == busy
  }
}
