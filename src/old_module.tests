// These tests call the real Python, in its sandbox.
import ./sketches { Sketch, rectangle, sketched }

test "the old module only joins neighbors of one color" {
  expect OldModule.merge_neighbors(["red", "red", "blue", "red"]) == [
    Step { color: "red", patches: [0, 1] },
    Step { color: "blue", patches: [2] },
    Step { color: "red", patches: [3] },
  ]
}

test "patches that only touch don't overlap" {
  patches = [rectangle("red", 0, 0, 2), rectangle("red", 2, 0), rectangle("red", 1, 0, 2)]
  expect OldModule.find_overlaps(pieces_of(patches)) == [[], [], [0, 1]]
}

test "the old module finds just the patches that are directly beneath each one" (
  sketches: List<Sketch>,
) {
  patches = sketched(sketches)
  overlaps = OldModule.find_overlaps(pieces_of(patches))
  expect overlaps.size == patches.size
  for index, patch in patches {
    beneath = patch.cells.filter_map(cell => {
      patches[..index].find_last_where(earlier => earlier.cells.has(cell))
    })

    expect overlaps[index].map(each => Int(each)) == Set.of(beneath).keys().sorted()
  }
}

test "cells reach Python whole, however far out they are" {
  edge = 1 << 31
  places = [(-edge, -1), (edge, -1), (-1, -edge), (-1, edge), (-edge, -1), (-1, edge)]
  patches = places.map(((x, y)) => rectangle("red", x, y))
  expect OldModule.find_overlaps(pieces_of(patches)) == [[], [], [], [], [0], [3]]
}

test "the old module finds the same overlaps in however many pieces it's given the cloth" (
  sketches: List<Sketch>,
  extra_pieces: u8,
) {
  patches = sketches.map(
    each => rectangle(each.thread.name, each.x - 3, each.y - 3, each.width, each.height)
  )
  expect OldModule.find_overlaps(dealt(patches, 1 + Int(extra_pieces) % 9))
    == OldModule.find_overlaps(dealt(patches, 1))
}
