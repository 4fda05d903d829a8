import ./sketches { Sketch, all_overlaps, sketched, stacks }

test "overlaps that make no sense are refused" {
  nonsense: List<List<List<Size>>> = [[[], [0]], [[], [1], [1]], [[2], [0], [1]]]
  for answer in nonsense {
    OldModule.find_overlaps.answer_next(answer)
    expect survey_each([stacks(["rbr"])]) fails PythonFailure {
      listed: 0,
      problem: :impossible_overlaps,
    }
  }
}

test "a wrong old order is refused" {
  OldModule.merge_neighbors.answer_next([])
  expect survey_each([stacks(["rbr"])]) fails PythonFailure { listed: 0, problem: :wrong_old_order }
}

test "the search gets the same overlaps however Python lists them" (
  sketches: List<Sketch>,
  extras: List<(u8, u8, u8)>,
) {
  patches = sketched(sketches)
  real = all_overlaps(patches)
  direct = OldModule.find_overlaps(old_module.pieces_of(patches))

  // Any real pair may be listed, at any place and any number of times.
  var listed = copy direct
  for (patch, pair, place) in extras {
    if patches.is_empty() { break }
    upper = Int(patch) % patches.size
    if real[upper].is_empty() { continue }
    lower = real[upper][Int(pair) % real[upper].size]
    listed[upper].insert(Int(place) % (listed[upper].size + 1), lower)
  }

  OldModule.find_overlaps.answer_next(listed)
  expect survey_each([patches])[0].beneath == direct
}
