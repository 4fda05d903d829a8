import ./lengths
import ./sketches { Sketch, all_overlaps, own_order, rectangle, scattered, sketched }

test "every design gets a plan from the real Python's answers" (sketches: List<Sketch>) {
  patches = sketched(sketches)
  expect reorder(patches).plan.old_steps == own_order(patches)
}

fn sandwich() -> List<Patch> { ["red", "blue", "red"].map(color => rectangle(color, 0, 0)) }

test "an overlap that Python misses can't spoil the picture" {
  OldModule.find_overlaps.answer_next([[], [0], []])
  expect reorder(sandwich()) fails BrokenRule.overlaps
}

test "overlaps that make no sense are refused" {
  nonsense: List<List<List<Size>>> = [[[], [0]], [[], [1], [1]], [[2], [0], [1]]]
  for answer in nonsense {
    OldModule.find_overlaps.answer_next(answer)
    expect reorder(sandwich()) fails ImpossibleOverlaps {}
  }
}

test "a wrong old order is refused" {
  OldModule.merge_neighbors.answer_next([])
  expect reorder(sandwich()) fails BrokenRule.old_order
}

test "the jumps are shortened once the colors are in order" {
  // With single cells, it would be just as short to go from right to left.
  patches = [
    rectangle("red", 0, 0, 2),
    rectangle("red", 9, 0, 2),
    rectangle("blue", 0, 0),
    rectangle("red", 4, 0, 2),
  ]

  expect reorder(patches).plan.new_steps.map(step => step.patches) == [[0, 3, 1], [2]]
}

test "an order that saves no thread change has no longer jumps than the old one" {
  for seed in 0..100 {
    // The first plan's order has no changes left to save.
    first = reorder(scattered(u64(seed), 20, 3, 8)).plan
    again = reorder(design.sewing_order(first.new_steps).map(index => first.patches[index])).plan
    expect again.new_steps.size == again.old_steps.size
    expect lengths.total_length(again.patches, again.new_steps)
      <= lengths.total_length(again.patches, again.old_steps)
  }
}

test "a module that lists every pair in a stack still gets the fewest changes" {
  patches = scattered(1, 400, 4, 6)
  expected = reorder(patches)
  expect expected.is_fewest

  OldModule.find_overlaps.answer_next(all_overlaps(patches))
  outcome = reorder(patches)
  expect outcome.is_fewest
  expect outcome == expected
}

test "the search gets the same overlaps however Python lists them" (
  sketches: List<Sketch>,
  extras: List<(u8, u8, u8)>,
) {
  patches = sketched(sketches)
  real = all_overlaps(patches)
  direct = OldModule.find_overlaps(old_module.pieces_of(patches))

  // Any real pair may be listed, at any place and any number of times.
  var listed = copy direct
  for (patch, pair, place) in extras {
    if patches.is_empty() { break }
    upper = Int(patch) % patches.size
    if real[upper].is_empty() { continue }
    lower = real[upper][Int(pair) % real[upper].size]
    listed[upper].insert(Int(place) % (listed[upper].size + 1), lower)
  }

  OldModule.find_overlaps.answer_next(listed)
  expect Survey.of(patches).beneath == direct
}
