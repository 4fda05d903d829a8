import ./sketches { own_order, rectangle }

test "a move to another color is a change, and any other is a jump" {
  patches =
    [("red", 0), ("red", 3), ("red", 4), ("blue", 9)].map(((color, x)) => rectangle(color, x, 0))
  expect Figures.of(patches, own_order(patches)) == Figures { changes: 1, jumps: 2, length: 400 }
  expect Figures.of(patches[..1], own_order(patches[..1]))
    == Figures { changes: 0, jumps: 0, length: 0 }
}
