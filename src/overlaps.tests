import ./sketches { Sketch, all_overlaps, rectangle, sketched }

test "only a pair that shares a cell is accepted, and only with the earlier patch beneath" (
  sketches: List<Sketch>,
) {
  patches = sketched(sketches.first_items(8))
  real = all_overlaps(patches)
  expect check_real(patches, real)
  for upper in 0..patches.size {
    for lower in 0..=patches.size {
      var reported = copy real
      reported[upper].push(lower)
      expect check_real(patches, reported) == real[upper].has(lower)
    }
  }
}

test "a patch in the hole of another doesn't overlap it" {
  ring = Patch {
    name: "ring",
    color: "red",
    cells: Frozen.of([Cell { x: 0, y: 0 }, Cell { x: 2, y: 0 }]),
  }

  expect not check_real([ring, rectangle("blue", 1, 0)], [[], [0]])
  expect check_real([ring, rectangle("blue", 2, 0)], [[], [0]])
}
