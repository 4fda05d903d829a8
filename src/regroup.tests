import ./plan { Plan }
import ./search
import ./sketches { Sketch, all_overlaps, own_order, rectangle, scattered, sketched }

// Shortens the search's order, and returns the jumps' length before and after.
fn checked_lengths(patches: [Patch]) -> (Int, Int) {
  beneath = all_overlaps(patches)
  before = search.fewest_changes(patches, beneath, effort: 0).steps
  after = shorten_jumps(patches, beneath, before)
  _ = Plan.checked(patches, own_order(patches), after)
  expect after.map(step => step.color) == before.map(step => step.color)

  totals = (lengths.total_length(patches, before), lengths.total_length(patches, after))
  expect totals.1 <= totals.0
  totals
}

test "a patch waits for the step that passes close to it" {
  patches = [
    rectangle("red", 0, 0),
    rectangle("blue", 0, 0, 20),
    rectangle("red", 19, 0),
    rectangle("red", 20, 0),
  ]

  expect checked_lengths(patches) == (2000, 100)
}

test "shortening keeps the rules and the steps' colors, and never lengthens the jumps" (
  sketches: List<Sketch>,
) {
  _ = checked_lengths(sketched(sketches))
}

test "shortening a large design, crowded or sparse, keeps the rules and never lengthens the jumps" {
  for seed in 0..60 {
    _ = checked_lengths(scattered(u64(seed), 80, 2 + seed % 3, 8 + seed / 2))
  }
}
