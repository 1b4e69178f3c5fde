import ./clubs { house }

test "two hosts are traded for three, and only if all three are there" {
  households = [house(0, 0), house(1, 1), house(2, 0), house(0, 1), house(1, 2)]
  expect find(households, [0, 1], [2, 3, 4]) == Trade { given_up: [0, 1], gained: [2, 3, 4] }
  expect find(households, [0, 1], [2, 3]) is none
}
