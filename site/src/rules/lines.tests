fn first_days(lines: Lines, needs: [Int]) -> List<Int> {
  share_out(lines, needs).map(run => run.first)
}

test "two lines knit six one-day cards two at a time" {
  expect first_days(2, [1, 1, 1, 1, 1, 1]) == [0, 0, 1, 1, 2, 2]
}

test "a waiting card takes whichever line comes free first" {
  expect first_days(2, [5, 1, 2, 3, 1]) == [0, 0, 1, 3, 5]
}

test "nothing waits while there are lines to spare" {
  expect first_days(99, [4, 2]) == [0, 0]
  expect first_days(1, []).is_empty()
}
