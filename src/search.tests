import ./plan { Plan }
import ./sketches { Sketch, all_overlaps, own_order, rectangle, scattered, sketched }

// Fails if the order that's found breaks any rule.
fn checked_search(patches: [Patch], effort: Size = default_effort) -> Found {
  found = fewest_changes(patches, all_overlaps(patches), effort)
  _ = Plan.checked(patches, own_order(patches), found.runs)
  found
}

// The fewest runs of any order, found by trying each patch next, with none of the search's
// shortcuts. `fewest[set][last]` is for sewing the patches whose bits are in `set`, ending at
// `last`.
fn fewest_by_model(patches: [Patch]) -> Int {
  if patches.is_empty() { return 0 }
  overlaps = all_overlaps(patches)
  var fewest = List.filled(1 << patches.size, Map<Int, Int>())
  for set in 0..fewest.size {
    for next, patch in patches {
      if (set & (1 << next)) != 0 or overlaps[next].any(lower => (set & (1 << lower)) == 0) {
        continue
      }

      ways = fewest[set].map((last, runs) => runs + Int(patches[last].color != patch.color))
      if (if set == 0 { some(1) } else { ways.min() }) is some(runs) {
        fewest[set | (1 << next)][next] = runs
      }
    }
  }

  fewest[fewest.size - 1].values().min() else panic("the design's own order is always allowed")
}

// Each word is a stack of patches on one cell, from the bottom up, with a letter for each color.
fn stacks(words: [Str]) -> List<Patch> {
  var patches = List<Patch>()
  for x, word in words {
    for color in word.chars { patches.push(rectangle("{color}", x, 0)) }
  }

  patches
}

fn threadings(words: [Str]) -> Text {
  checked_search(stacks(words)).runs.map(run => run.color).join("")
}

test "patches that don't overlap need one run for each color" {
  expect threadings(["r", "b", "r", "g", "b", "r"]) == "rbg"
}

test "a single stack can't be improved" { expect threadings(["rbrrb"]) == "rbrb" }

test "a color waits until more of it is free" { expect threadings(["rg", "brg"]) == "brg" }

test "a small design gets the fewest changes there are" (sketches: List<Sketch>) {
  patches = sketched(sketches.first_items(10))
  found = checked_search(patches)
  expect found.is_fewest and found.runs.size == fewest_by_model(patches)
}

test "a search with no effort to spare says `fewest` only when it's true" {
  var misses = 0
  for seed in 0..400 {
    patches = scattered(u64(seed), 12, 3 + seed % 2, 5)
    fewest = fewest_by_model(patches)
    hurried = checked_search(patches, effort: 0)
    expect checked_search(patches).runs.size == fewest
    if hurried.runs.size > fewest {
      expect not hurried.is_fewest
      misses += 1
    }
  }

  expect misses > 0
}

test "the rules hold for any design, at any effort" (sketches: List<Sketch>, effort: u16) {
  _ = checked_search(sketched(sketches), effort)
}

test "a design that's too tangled to search in full still improves" {
  patches = scattered(1, 400, 8, 24)
  found = checked_search(patches, effort: 2_000_000)
  expect not found.is_fewest and found.runs.size * 4 < own_order(patches).size
}

test "the most promising order is the one that starts on the tallest stack" {
  patches = stacks(["rb", "rb", "brbr"])
  puzzle = Puzzle.new(patches, all_overlaps(patches))
  expect puzzle.search(1, patches.size).threaded == some([1, 0, 1, 0])
}
