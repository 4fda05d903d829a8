import ./sketches { own_order, rectangle }

test "a jump goes from a patch's last cell to the next one's first, on the same thread" {
  patches = [rectangle("red", 0, 0, 2, 2), rectangle("red", 4, 5, 3), rectangle("blue", 90, 0)]
  expect total_length(patches, own_order(patches)) == 500
}

expect distance(Cell { x: 1, y: 0 }, Cell { x: -1, y: 2 }) == 283
expect distance(Cell { x: -(1 << 31), y: 0 }, Cell { x: 1 << 31, y: 0 }) == 100 << 32
