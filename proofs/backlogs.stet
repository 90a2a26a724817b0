// Why a frame keeps each key press within its lag.

part of timeline

// Says whether a frame has put nothing off, however the game's time is cut up.
pub spec fn Timeline.follows(
  self,
  before: Timeline,
  elapsed: Duration,
  played: Duration,
  speed: Speed,
  max_lag: Duration,
) -> Bool {
  every length: Duration {
    every limit: Duration {
      if limit >= 0s and length > played and before.plays(length, limit, speed, max_lag) {
        elapsed < limit and @plays(length - played, limit - elapsed, speed, max_lag)
      }
    }
  }
}

pub proof fn frame_puts_nothing_off(
  before: Timeline,
  after: Timeline,
  elapsed: Duration,
  played: Duration,
  speed: Speed,
  max_lag: Duration,
) {
  require elapsed >= 0s, played >= 0s, max_lag >= 0s
  require is_played_until(after.entries, before.entries, before.now + played, elapsed)
  require not after.entries.is_empty(), after.now == before.now + played
  require not before.plays(played + 1us, elapsed, speed, max_lag)

  claim after.follows(before, elapsed, played, speed, max_lag)
  claim every entry in after.entries { not entry.is_held_up(after.now) or entry.age < max_lag }

  prove every length: Duration {
    every limit: Duration {
      every entry in before.entries {
        if limit >= 0s
            and length > played
            and entry.is_held_up(before.now)
            and entry.wait(before.now, max_lag).needs(length, limit, speed) {
          elapsed < limit and after.plays(length - played, limit - elapsed, speed, max_lag)
        }
      }
    }
  } by {
    frame_keeps_need(entry.wait(before.now, max_lag), speed, elapsed, played, length, limit)
  }
}
