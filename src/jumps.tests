import ./lengths { total_length }
import ./plan { Plan }
import ./sketches { Sketch, all_overlaps, own_order, rectangle, scattered, sketched }

// Shortens each step of the design's own order, and fails if that breaks a rule or lengthens one.
fn checked_shorten(patches: [Patch]) -> List<Step> {
  beneath = all_overlaps(patches)
  before = own_order(patches)
  after = before.map(step => shorten(patches, beneath, step))
  _ = Plan.checked(patches, before, after)
  for at, step in before {
    expect total_length(patches, [after[at]]) <= total_length(patches, [step])
  }

  after
}

test "dots in a line are sewn from one end to the other" {
  patches = [5, 0, 9, 2, 7, 4].map(x => rectangle("red", x, 0))
  expect total_length(patches, checked_shorten(patches)) == 900
}

test "overlapping patches of one color keep their order, though it's the longer way" {
  patches = [rectangle("red", 5, 0, 5), rectangle("red", 0, 0, 6)]
  expect checked_shorten(patches)[0].patches == [0, 1]
}

test "shortening keeps the rules, and never lengthens a step" (
  sketches: List<Sketch>,
  is_one_color: Bool,
) {
  var patches = sketched(sketches)
  if is_one_color {
    for edit patch in patches { patch.color = "red" }
  }

  _ = checked_shorten(patches)
}

test "a long step's jumps get much shorter" {
  patches = scattered(2, 200, 1, 60)
  expect total_length(patches, checked_shorten(patches)) * 6
    < total_length(patches, own_order(patches))
}

// The shortest way to finish `done`, found by trying every order that's allowed.
fn shortest_by_model(patches: [Patch], beneath: [List<Size>], done: List<Size>) -> Int {
  if done.size == patches.size {
    return total_length(patches, [Step { color: "", patches: done }])
  }

  var shortest = Int.max_value()
  for next in 0..patches.size {
    if not done.has(next) and beneath[next].all(lower => done.has(lower)) {
      shortest = min(shortest, shortest_by_model(patches, beneath, done + [Size(next)]))
    }
  }

  shortest
}

test "the jumps of a small step come within 1% of the shortest, on average" {
  var found = 0, shortest = 0
  for seed in 0..100 {
    patches = scattered(u64(seed), 6, 1, 10)
    found += total_length(patches, checked_shorten(patches))
    shortest += shortest_by_model(patches, all_overlaps(patches), [])
  }

  expect shortest <= found and found * 100 <= shortest * 101
}
