import ./sketches { rectangle }

test "the middle may fall between cells" {
  // It's at 2.5, 3.
  dots = [(0, 2), (5, 4), (2, 3), (3, 3)].map(((x, y)) => rectangle("red", x, y))
  expect distances(dots) == [29, 29, 1, 1]
}

test "a patch is as near as its nearest cell, so a border is far away" {
  square = rectangle("red", -2, -2, 5, 5)
  edges = square.cells.filter(cell => max(cell.x.abs(), cell.y.abs()) == 2)
  expect distances([square, Patch { ..square, cells: Frozen.of(edges) }, rectangle("red", 1, 1)])
    == [0, 16, 8]
}

test "distances are exact across the largest design" {
  (low, high) = (-(1 << 31), (1 << 31) - 1)
  dots = [(low, low), (high, high), (high, 0), (high, 1)].map(((x, y)) => rectangle("red", x, y))
  side = i128(high - low) * (high - low)
  expect distances(dots) == [2 * side, 2 * side, side + 1, side + 9]
}

expect distances([]).is_empty()
