import ./sketches { Sketch, plan_alone, rectangle, sketched }

test "the last patch that's sewn over a cell is the one that shows" {
  patches = [rectangle("red", 0, 0, 2), rectangle("blue", 1, 0, 2)]
  expect sew(patches, [0, 1]).values() == ["red", "blue", "blue"]
  expect sew(patches, [1, 0]).get(Cell { x: 1, y: 0 }) == "red"
}

test "a wrong color and a bare cell each count as a difference" {
  patches = [rectangle("red", 0, 0, 2), rectangle("blue", 1, 0, 3)]
  expect count_differences(sew(patches, [0, 1]), sew(patches, [1, 0])) == 1
  expect count_differences(sew(patches, [0, 1]), sew(patches, [0])) == 3
  expect count_differences(sew(patches, [0]), sew(patches, [0, 1])) == 3
}

test "both orders' pictures are the one that the design describes" (sketches: List<Sketch>) {
  patches = sketched(sketches)
  finished = finish(plan_alone(patches).plan)
  expect count_differences(finished.old_picture, finished.new_picture) == 0
  for x in 0..6 {
    for y in 0..6 {
      top = patches.last_where(patch => patch.cells.has(Cell { x, y }))
      expect finished.new_picture.get(Cell { x, y }) == top?.color
    }
  }
}
