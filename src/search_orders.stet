// Every order that follows the rules can be written as a rival, so what's proved of all rivals is
// true of all orders.
part of search

// The puzzle asks for nothing that the design doesn't.
spec fn Puzzle.is_for(self, patches: [Patch]) -> Bool {
  overlaps.are_real(patches, @beneath) and numbers_alike(patches, @color_of)
}

spec fn numbers_alike(patches: [Patch], color_of: [Size]) -> Bool {
  color_of.size == patches.size and every first in 0..patches.size {
    every second in 0..patches.size {
      if patches[first].color == patches[second].color { color_of[first] == color_of[second] }
    }
  }
}

spec fn place_in(order: [Size], index: Int) -> Int {
  order.find_where(each => each == index) else 0
}

// Which run sews the patch at this place. It's the number of changes that come before it.
spec fn run_at(patches: [Patch], order: [Size], place: Int) -> Int {
  changes_in(patches, order[..max(min(place + 1, order.size), 0)])
}

spec fn color_of_run(color_of: [Size], run_of: [Int], run: Int) -> Size {
  color_of.get(run_of.find_where(each => each == run) else 0) else 0
}

spec fn as_rival(patches: [Patch], color_of: [Size], order: [Size]) -> Rival {
  run_of = range_list(0, patches.size).map(index => run_at(patches, order, place_in(order, index)))
  runs = changes_in(patches, order) + 1
  Rival { colors: range_list(0, runs).map(run => color_of_run(color_of, run_of, run)), run_of }
}

proof fn runs_follow_the_order(patches: [Patch], order: [Size], earlier: Int, later: Int) {
  require 0 <= earlier <= later < order.size
  decreases later
  claim run_at(patches, order, earlier) <= run_at(patches, order, later)
  claim if run_at(patches, order, earlier) == run_at(patches, order, later) {
    figures.same_color(patches, order[earlier], order[later])
  }

  if earlier < later { runs_follow_the_order(patches, order, earlier, later - 1) }
}

proof fn has_a_place(patches: [Patch], order: [Size], index: Int) {
  require sews_each_once(patches, order), 0 <= index < patches.size
  claim order.get(place_in(order, index)) == index
  claim 0 <= run_at(patches, order, place_in(order, index)) <= changes_in(patches, order)

  prove order.has(index)
}

proof fn compare_runs(patches: [Patch], order: [Size], first: Int, second: Int) {
  require sews_each_once(patches, order), keeps_overlaps(patches, order)
  require 0 <= first < patches.size, 0 <= second < patches.size

  spec first_run = run_at(patches, order, place_in(order, first))
  spec second_run = run_at(patches, order, place_in(order, second))
  claim if first_run == second_run { patches[first].color == patches[second].color }
  claim if first < second and overlaps.overlap(patches, first, second) { first_run <= second_run }

  has_a_place(patches, order, first)
  has_a_place(patches, order, second)
  (one, other) = (place_in(order, first), place_in(order, second))
  runs_follow_the_order(patches, order, min(one, other), max(one, other))
}

proof fn every_order_is_a_rival(puzzle: Puzzle, patches: [Patch], order: [Size]) {
  require puzzle.is_for(patches), patches.size > 0
  require sews_each_once(patches, order), keeps_overlaps(patches, order)

  spec rival = as_rival(patches, puzzle.color_of, order)
  claim puzzle.allows(rival) and rival.colors.size == changes_in(patches, order) + 1

  prove every index in 0..patches.size {
    rival.colors.get(rival.run_of[index]) == puzzle.color_of[index]
  } by {
    first = rival.run_of.find_where(each => each == rival.run_of[index]) else 0
    compare_runs(patches, order, first, index)
  }

  prove every upper in 0..patches.size {
    every lower in puzzle.beneath[upper] { rival.run_of[lower] <= rival.run_of[upper] }
  } by {
    compare_runs(patches, order, lower, upper)
  }
}

proof fn no_order_beats_the_rivals(puzzle: Puzzle, patches: [Patch], runs: Int) {
  require puzzle.is_for(patches), patches.size > 0, puzzle.takes_at_least(runs)
  claim no_order_needs_fewer(patches, runs - 1)

  prove every order: List<Size> {
    if sews_each_once(patches, order) and keeps_overlaps(patches, order) {
      changes_in(patches, order) >= runs - 1
    }
  } by {
    every_order_is_a_rival(puzzle, patches, order)
  }
}
