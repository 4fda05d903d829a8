import random
import ./old_module { OldModule }
import ./plan { Plan }
import ./sketches { Sketch, all_overlaps, own_order, scattered, sketched, stacks }

// Fails if the order that's found breaks any rule.
fn checked_search(patches: [Patch], effort: Size = default_effort) -> Found {
  found = fewest_changes(patches, all_overlaps(patches), effort)
  _ = Plan.checked(patches, own_order(patches), found.steps)
  found
}

// The fewest steps of any order, found by trying each patch next, with none of the search's
// shortcuts. `fewest[set][last]` is for sewing the patches whose bits are in `set`, ending at
// `last`.
fn fewest_by_model(patches: [Patch]) -> Int {
  if patches.is_empty() { return 0 }
  overlaps = all_overlaps(patches)
  var fewest = List.filled(1 << patches.size, Map<Int, Int>())
  for set in 0..fewest.size {
    for next, patch in patches {
      if (set & (1 << next)) != 0 or overlaps[next].any(lower => (set & (1 << lower)) == 0) {
        continue
      }

      ways = fewest[set].map((last, steps) => steps + Int(patches[last].color != patch.color))
      if (if set == 0 { some(1) } else { ways.min() }) is some(steps) {
        fewest[set | (1 << next)][next] = steps
      }
    }
  }

  fewest[fewest.size - 1].values().min() else panic("the design's own order is always allowed")
}

fn step_colors(words: [Str]) -> Text {
  checked_search(stacks(words)).steps.map(step => step.color).join("")
}

test "patches that don't overlap need one step for each color" {
  expect step_colors(["r", "b", "r", "g", "b", "r"]) == "rbg"
}

test "a single stack can't be improved" { expect step_colors(["rbrrb"]) == "rbrb" }

test "a color waits until more of it is free" { expect step_colors(["rg", "brg"]) == "brg" }

test "a small design gets the fewest changes there are" (sketches: List<Sketch>) {
  patches = sketched(sketches.first_items(10))
  found = checked_search(patches)
  expect found.is_fewest and found.steps.size == fewest_by_model(patches)
}

test "a search with no effort to spare says `fewest` only when it's true" {
  var misses = 0
  for seed in 0..400 {
    patches = scattered(u64(seed), 12, 3 + seed % 2, 5)
    fewest = fewest_by_model(patches)
    hurried = checked_search(patches, effort: 0)
    expect checked_search(patches).steps.size == fewest
    if hurried.steps.size > fewest {
      expect not hurried.is_fewest
      misses += 1
    }
  }

  expect misses > 0
}

// The fewest steps for three stacks, none of which has a color twice in a row. `fewest[a][b][c]` is
// for sewing that many patches of each. The last step takes each top patch that has its color.
fn fewest_for_stacks(first: Str, second: Str, third: Str) -> Int {
  var fewest =
    List.filled(first.size + 1, List.filled(second.size + 1, List.filled(third.size + 1, 0)))
  for a in 0..=first.size {
    for b in 0..=second.size {
      for c in 0..=third.size {
        if a + b + c == 0 { continue }
        var best = Int.max_value()
        for color in "rgby".bytes {
          (i, j, k) = (
            without_top(first, a, color),
            without_top(second, b, color),
            without_top(third, c, color),
          )
          if i + j + k < a + b + c { best = min(best, fewest[i][j][k] + 1) }
        }

        fewest[a][b][c] = best
      }
    }
  }

  fewest[first.size][second.size][third.size]
}

fn without_top(word: Str, height: Int, color: u8) -> Int {
  height - Int(word.get(height - 1) == color)
}

fn random_stack(edit rng: random.Rng, height: Size) -> Text {
  var word = "", color = rng.below(4)
  for _ in 0..height {
    color = (color + 1 + rng.below(3)) % 4
    word.push_char(Char("rgby"[color]))
  }

  word
}

test "a design with hundreds of patches gets the fewest changes there are, and is told so" {
  for seed in 0..4 {
    var rng = random.new(u64(seed))
    words = [110, 100, 8].map(height => random_stack(edit rng, height))
    patches = stacks(words.map(word => word[..]))
    fewest = fewest_for_stacks(words[0], words[1], words[2])

    // Listing every pair in a stack, as `checked_search` does, would use up the search's effort.
    beneath = OldModule.find_overlaps(old_module.pieces_of(patches))
    found = fewest_changes(patches, beneath)
    _ = Plan.checked(patches, own_order(patches), found.steps)
    expect found.is_fewest and found.steps.size == fewest

    // These designs are hard enough that the first pass doesn't settle them.
    hurried = fewest_changes(patches, beneath, effort: 0)
    expect hurried.steps.size > fewest and not hurried.is_fewest
  }
}

test "the rules hold for any design, at any effort" (sketches: List<Sketch>, effort: u16) {
  _ = checked_search(sketched(sketches), effort)
}

test "a design that's too tangled to search in full still improves" {
  patches = scattered(1, 400, 8, 24)
  found = checked_search(patches, effort: 2_000_000)
  expect not found.is_fewest and found.steps.size * 4 < own_order(patches).size
}

test "the most promising order is the one that starts on the tallest stack" {
  patches = stacks(["rb", "rb", "brbr"])
  puzzle = Puzzle.new(patches, all_overlaps(patches))
  expect puzzle.search(1, patches.size).threaded == some([1, 0, 1, 0])
}
