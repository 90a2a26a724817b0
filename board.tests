import ./helpers { slide, three_pieces }

test "a move leaves each piece where its last motion ends" {
  var board = Board.new(three_pieces())
  move = [slide(1, 10, 11), slide(2, 20, none), slide(1, 11, 12), slide(4, none, 40)]
  board.apply(board.destinations(move))
  expect board.cells == Map.of_pairs([(1, 12), (3, 30), (4, 40)])
}

test "a motion has to begin where its piece is" {
  board = Board.new(three_pieces())
  wrong = each(slide(1, 10, 12), slide(2, none, 21), slide(3, 30, 31), slide(4, 40, 41))
  piece = wrong.motions[0].piece
  expect board.destinations([slide(1, 10, 11), slide(3, 30, none), wrong]) fails :wrong_origin(
    Mention { effect: 2, piece }
  )
}

test "pieces may share a cell, but a piece has only one" {
  expect Board.new(three_pieces() + [Placement { piece: 4, cell: 10 }]) succeeds
  expect Board.new(three_pieces() + [Placement { piece: 2, cell: 40 }]) fails :placed_twice(2)
}
