test "a backlog within the allowed lag plays at normal speed" {
  var hurry = Hurry.new()
  hurry.plan(100ms, 100ms)
  expect hurry.spend(60ms) == 60ms
  expect hurry.spend(60ms) == 60ms
}

test "a longer one is squeezed into the lag, and then the speed is normal again" {
  var hurry = Hurry.new()
  hurry.plan(400ms, 100ms)
  expect hurry.spend(25ms) == 100ms
  expect hurry.spend(85ms) == 310ms
  expect hurry.spend(25ms) == 25ms
}

test "a new plan doesn't slow down a hurry that's under way" {
  var hurry = Hurry.new()
  hurry.plan(400ms, 100ms)
  _ = hurry.spend(75ms)
  hurry.plan(200ms, 100ms)
  expect hurry.spend(50ms) == 200ms
}

test "with no lag allowed, the backlog is played at once" {
  var hurry = Hurry.new()
  hurry.plan(400ms, 0s)
  expect hurry.spend(0s) == 400ms
}

test "frames of any length clear the backlog on time" (
  backlog: u32,
  max_lag: u8,
  frames: List<u8>,
) {
  var hurry = Hurry.new(), played = 0s, elapsed = 0s
  hurry.plan(Int(backlog) * 1us, Int(max_lag) * 1us)
  for frame in frames {
    length = hurry.spend(Int(frame) * 1us)
    expect length >= Int(frame) * 1us
    played += length
    elapsed += Int(frame) * 1us
    if elapsed >= Int(max_lag) * 1us { expect played >= Int(backlog) * 1us }
  }
}

test "a slow speed is hurried only if it would pass the lag, and only as much as it needs" {
  var hurry = Hurry.new()
  hurry.set_speed(50)
  hurry.plan(40ms, 100ms)
  expect hurry.spend(20ms) == 10ms
  hurry.plan(80ms, 100ms)
  expect hurry.spend(50ms) == 40ms
  expect hurry.spend(70ms) == 50ms
}

test "the faster of the speed and the hurry holds, and the hurry doesn't slow down" {
  var hurry = Hurry.new()
  hurry.plan(400ms, 100ms)
  hurry.set_speed(200)
  expect hurry.spend(10ms) == 40ms
  hurry.set_speed(1000)
  expect hurry.spend(10ms) == 100ms
  hurry.set_speed(10)
  expect hurry.spend(10ms) == 40ms
  expect hurry.spend(65ms) == 221ms
}
