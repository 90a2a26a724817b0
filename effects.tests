import ./helpers { caused_at, caused_by, slide }

test "a cause has to be an earlier effect of the move" {
  first = slide(1, 10, 11)
  second = slide(2, 20, 21)
  expect check_effects([first, caused_by(0, second)]) succeeds
  expect check_effects([first, caused_by(each(-1, 1, 2), second), first]) fails :bad_cause(1)
}

test "an effect may take no time, but not less" {
  expect check_effects([slide(1, 10, 11, 0s)]) succeeds
  expect check_effects([slide(1, 10, 11, -1us)]) fails :negative_duration(0)
}

test "one effect can't move a piece twice" {
  motions = slide(1, 10, 11).motions + slide(1, 11, 12).motions
  expect check_effects([Effect { motions, duration: 1s }]) fails :moved_twice(Mention {
    effect: 0,
    piece: 1,
  })
}

test "a moment may be from 0 to its cause's duration" {
  cause = slide(1, 10, 16, 600ms)
  effect = slide(2, 20, 21)
  expect check_effects([cause, caused_at(0, each(0s, 600ms), effect)]) succeeds
  outside = caused_at(0, each(-1us, 600ms + 1us), effect)
  expect check_effects([cause, outside]) fails :moment_out_of_range(1)
}

test "a moment has to name one of its effect's causes" {
  moment = CauseMoment { cause: each(-1, 1, 2, 3), at: 0s }
  stray = Effect { causes: [0], moments: [moment], duration: 0s }
  expect check_effects([slide(1, 10, 11), slide(2, 20, 21), stray]) fails :stray_moment(2)
}
