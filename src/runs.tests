fn run(start: Size, end: Size) -> Run { Run { start, end } }

test "a cell at the threshold is dense" {
  expect find_dense([99, 100, 255, 0, 101], 5, 100) == [run(1, 3), run(4, 5)]
}

test "a run stops at the end of its row" {
  expect find_dense([0, 9, 9, 9, 9, 0], 3, 1) == [run(1, 3), run(3, 5)]
}

test "runs that only meet at a corner don't overlap" {
  expect overlaps([run(2, 4)], [run(0, 2), run(4, 6)], 0) == []
}

test "a run overlaps each of those in the next row that it covers" {
  rows = [run(0, 5), run(5, 6), run(7, 8), run(9, 10)]
  expect overlaps(rows, rows, 5).map(link => (link.from, link.to)) == [(0, 1), (0, 2), (0, 3)]
}
