import ./lengths
import ./old_module { OldModule }
import ./plan { BrokenRule }
import ./sketches {
  Sketch, all_overlaps, own_order, plan_alone, rectangle, scattered, sketched, stacks,
}

test "every design gets a plan from the real Python's answers" (sketches: List<Sketch>) {
  patches = sketched(sketches)
  expect plan_alone(patches).plan.old_steps == own_order(patches)
}

test "an overlap that Python misses can't spoil the picture" {
  OldModule.find_overlaps.answer_next([[], [0], []])
  expect plan_alone(stacks(["rbr"])) fails BrokenRule.overlaps
}

test "the jumps are shortened once the colors are in order" {
  // With single cells, it would be just as short to go from right to left.
  patches = [
    rectangle("red", 0, 0, 2),
    rectangle("red", 9, 0, 2),
    rectangle("blue", 0, 0),
    rectangle("red", 4, 0, 2),
  ]

  expect plan_alone(patches).plan.new_steps.map(step => step.patches) == [[0, 3, 1], [2]]
}

test "an order that saves no thread change has no longer jumps than the old one" {
  for seed in 0..100 {
    // The first plan's order has no changes left to save.
    first = plan_alone(scattered(u64(seed), 20, 3, 8)).plan
    again = plan_alone(design.sewing_order(first.new_steps).map(index => first.patches[index])).plan
    expect again.new_steps.size == again.old_steps.size
    expect lengths.total_length(again.patches, again.new_steps)
      <= lengths.total_length(again.patches, again.old_steps)
  }
}

test "a module that lists every pair in a stack still gets the fewest changes" {
  patches = scattered(1, 400, 4, 6)
  expected = plan_alone(patches)
  expect expected.is_fewest

  OldModule.find_overlaps.answer_next(all_overlaps(patches))
  outcome = plan_alone(patches)
  expect outcome.is_fewest
  expect outcome == expected
}
