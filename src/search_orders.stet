// Every order that follows the rules can be written as a rival, so what's proved of all rivals is
// true of all orders.
part of search

// The puzzle asks for nothing that the design doesn't.
spec fn Puzzle.is_for(self, patches: [Patch]) -> Bool {
  overlaps.are_real(patches, @beneath) and numbers_alike(patches, @color_of)
}

spec fn numbers_alike(patches: [Patch], color_of: [Size]) -> Bool {
  color_of.size == patches.size and every first in 0..patches.size {
    every second in 0..patches.size {
      if patches[first].color == patches[second].color { color_of[first] == color_of[second] }
    }
  }
}

spec fn place_in(order: [Size], index: Int) -> Int {
  order.find_where(each => each == index) else 0
}

// Which step sews the patch at this place. It's the number of changes that come before it.
spec fn step_at(patches: [Patch], order: [Size], place: Int) -> Int {
  changes_in(patches, order[..max(min(place + 1, order.size), 0)])
}

spec fn color_of_step(color_of: [Size], step_of: [Int], step: Int) -> Size {
  color_of.get(step_of.find_where(each => each == step) else 0) else 0
}

spec fn as_rival(patches: [Patch], color_of: [Size], order: [Size]) -> Rival {
  step_of =
    range_list(0, patches.size).map(index => step_at(patches, order, place_in(order, index)))
  steps = changes_in(patches, order) + 1
  Rival {
    colors: range_list(0, steps).map(step => color_of_step(color_of, step_of, step)),
    step_of,
  }
}

proof fn steps_follow_the_order(patches: [Patch], order: [Size], earlier: Int, later: Int) {
  require 0 <= earlier <= later < order.size
  decreases later
  claim step_at(patches, order, earlier) <= step_at(patches, order, later)
  claim if step_at(patches, order, earlier) == step_at(patches, order, later) {
    figures.same_color(patches, order[earlier], order[later])
  }

  if earlier < later { steps_follow_the_order(patches, order, earlier, later - 1) }
}

proof fn has_a_place(patches: [Patch], order: [Size], index: Int) {
  require sews_each_once(patches, order), 0 <= index < patches.size
  claim order.get(place_in(order, index)) == index
  claim 0 <= step_at(patches, order, place_in(order, index)) <= changes_in(patches, order)

  prove order.has(index)
}

proof fn compare_steps(patches: [Patch], order: [Size], first: Int, second: Int) {
  require sews_each_once(patches, order), keeps_overlaps(patches, order)
  require 0 <= first < patches.size, 0 <= second < patches.size

  spec first_step = step_at(patches, order, place_in(order, first))
  spec second_step = step_at(patches, order, place_in(order, second))
  claim if first_step == second_step { patches[first].color == patches[second].color }
  claim if first < second and overlaps.overlap(patches, first, second) { first_step <= second_step }

  has_a_place(patches, order, first)
  has_a_place(patches, order, second)
  (one, other) = (place_in(order, first), place_in(order, second))
  steps_follow_the_order(patches, order, min(one, other), max(one, other))
}

proof fn every_order_is_a_rival(puzzle: Puzzle, patches: [Patch], order: [Size]) {
  require puzzle.is_for(patches), patches.size > 0
  require sews_each_once(patches, order), keeps_overlaps(patches, order)

  spec rival = as_rival(patches, puzzle.color_of, order)
  claim puzzle.allows(rival) and rival.colors.size == changes_in(patches, order) + 1

  prove every index in 0..patches.size {
    rival.colors.get(rival.step_of[index]) == puzzle.color_of[index]
  } by {
    first = rival.step_of.find_where(each => each == rival.step_of[index]) else 0
    compare_steps(patches, order, first, index)
  }

  prove every upper in 0..patches.size {
    every lower in puzzle.beneath[upper] { rival.step_of[lower] <= rival.step_of[upper] }
  } by {
    compare_steps(patches, order, lower, upper)
  }
}

proof fn no_order_beats_the_rivals(puzzle: Puzzle, patches: [Patch], steps: Int) {
  require puzzle.is_for(patches), patches.size > 0, puzzle.takes_at_least(steps)
  claim no_order_needs_fewer(patches, steps - 1)

  prove every order: List<Size> {
    if sews_each_once(patches, order) and keeps_overlaps(patches, order) {
      changes_in(patches, order) >= steps - 1
    }
  } by {
    every_order_is_a_rival(puzzle, patches, order)
  }
}
