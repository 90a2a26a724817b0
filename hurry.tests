// One key press, with this much backlog and this much of its lag left.
fn one_key(backlog: Duration, time_left: Duration, speed: Speed = 100) -> Hurry {
  Hurry.new(speed, [Wait { backlog, time_left }])
}

test "a backlog within the allowed lag plays at normal speed" {
  expect one_key(100ms, 100ms).reach(60ms) == 60ms
  expect one_key(40ms, 40ms).reach(60ms) == 60ms
}

test "a backlog that's longer than the lag is squeezed into it, and then the speed is normal again" {
  expect one_key(400ms, 100ms).reach(25ms) == 100ms
  expect one_key(300ms, 75ms).reach(85ms) == 310ms
  expect Hurry.new(100, []).reach(25ms) == 25ms
}

test "the key press that needs the most depends on the frame's length" {
  waits = [Wait { backlog: 600ms, time_left: 20ms }, Wait { backlog: 760ms, time_left: 100ms }]
  hurry = Hurry.new(100, waits)
  expect hurry.reach(10ms) == 300ms
  expect hurry.reach(50ms) == 630ms
  expect hurry.reach(100ms) == 760ms
  expect hurry.reaches(760ms, 100ms) and not hurry.reaches(760ms + 1us, 100ms)
}

test "with no lag allowed, the backlog is played at once" {
  expect one_key(400ms, 0s).reach(0s) == 400ms
}

test "frames of any length clear the backlog on time" (
  backlog: u32,
  max_lag: u8,
  frames: List<u8>,
) {
  var played = 0s, elapsed = 0s
  for frame in frames {
    wait = Wait { backlog: Int(backlog) * 1us - played, time_left: Int(max_lag) * 1us - elapsed }
    length = Hurry.new(100, if wait.backlog > 0s { [wait] } else { [] }).reach(Int(frame) * 1us)
    expect length >= Int(frame) * 1us
    played += length
    elapsed += Int(frame) * 1us
    if elapsed >= Int(max_lag) * 1us { expect played >= Int(backlog) * 1us }
  }
}

test "a slow speed is hurried only if it would pass the lag, and only as much as it needs" {
  expect one_key(40ms, 100ms, speed: 50).reach(20ms) == 10ms
  expect one_key(80ms, 100ms, speed: 50).reach(50ms) == 40ms
  expect one_key(40ms, 50ms, speed: 50).reach(70ms) == 50ms
}

test "the faster of the speed and the hurry holds, and a speed that got ahead slows the hurry" {
  expect one_key(400ms, 100ms, speed: 200).reach(10ms) == 40ms
  expect one_key(360ms, 90ms, speed: 1000).reach(10ms) == 100ms
  expect one_key(260ms, 80ms, speed: 10).reach(10ms) == 32_500us
  expect one_key(227_500us, 70ms, speed: 10).reach(80ms) == 228_500us
}
