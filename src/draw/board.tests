import ./clubs { apart, house }

const photos = Need { owner: 0, size_gb: 10, copies: 2 }

test "a second copy can't share the first one's region or provider" {
  var board = Board([house(0, 0), house(1, 1), house(1, 2), house(2, 1), house(0, 0)], [photos])
  board.add(0, 1)
  expect not board.can_add(0, each(0, 1, 2, 3))
  expect board.can_add(0, 4)
}

test "room and allowance can be used to the last gigabyte, and are given back" {
  var board = Board(apart([10, 10, 9, 100]), [photos])
  expect not board.can_add(0, 2)
  board.add(0, 1)
  expect board.room_gb(1) == 0 and not board.can_add(0, 3)
  board.remove(0, 1)
  expect board.room_gb(1) == 10 and board.can_add(0, 3)
}

test "avoiding works in both directions" {
  board = Board([house(0, 0, avoids: [1]), house(1, 1), house(2, 2, avoids: [0])], [photos])
  expect not board.can_add(0, each(1, 2))
}
