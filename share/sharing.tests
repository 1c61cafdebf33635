test "the loss is shared in proportion to metal, and the rest by largest remainder" {
  expect share_out(4, [20, 12, 8]) == [2, 1.2, 0.8]
  expect share_out(2, [20, 14, 8]) == [0.95, 0.67, 0.38]
  expect share_out(0, [20, 14]) == [0, 0]
}

test "a tie goes to the crew that was picked first" {
  expect share_out(0.1, [5, 5, 5]) == [0.04, 0.03, 0.03]
  expect share_out(0.02, [1, 3]) == [0.01, 0.01]
  expect share_out(0.02, [3, 1]) == [0.02, 0]
}

test "crews with no metal bear it all, equally" {
  expect share_out(11, [15, 0]) == [0, 11]
  expect share_out(0.05, [9, 0, 4, 0]) == [0, 0.03, 0, 0.02]
  expect share_out(1_000, [0, 0, 0]) == [333.34, 333.33, 333.33]
}
