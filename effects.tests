import ./helpers { caused_by, slide }

test "a cause has to be an earlier effect of the move" {
  first = slide(1, 10, 11)
  second = slide(2, 20, 21)
  expect check_effects([first, caused_by(0, second)]) succeeds
  expect check_effects([first, caused_by(each(-1, 1, 2), second), first]) fails :bad_cause(1)
}

test "an effect may take no time, but not less" {
  expect check_effects([slide(1, 10, 11, 0s)]) succeeds
  expect check_effects([slide(1, 10, 11, -1us)]) fails :negative_duration(0)
}

test "one effect can't move a piece twice" {
  motions = slide(1, 10, 11).motions + slide(1, 11, 12).motions
  expect check_effects([Effect { motions, duration: 1s }]) fails :moved_twice(Mention {
    effect: 0,
    piece: 1,
  })
}
