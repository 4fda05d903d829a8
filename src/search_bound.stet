// Why the search's lower bound is never too high. It's measured against a rival, which stands for
// any order that follows the rules.
part of search

// An order, as the color of each of its steps and the step that has each patch.
spec data Rival { colors: List<Size>, step_of: List<Int> }

spec fn Puzzle.allows(self, rival: Rival) -> Bool {
  @color_of.size > 0
    and rival.step_of.size == @color_of.size
    and (every index in 0..@color_of.size {
      rival.colors.get(rival.step_of[index]) == @color_of[index]
    })
    and (every upper in 0..@color_of.size {
      every lower in @beneath[upper] { rival.step_of[lower] <= rival.step_of[upper] }
    })
}

spec fn Rival.is_unfinished(self, sewn: BitSet, step: Int) -> Bool {
  any index in 0..@step_of.size {
    @step_of[index] == step and index <= Int.max_value() and not sewn.has(index)
  }
}

// How many of the steps from `first` on still have something to sew.
spec fn Rival.steps_left(self, sewn: BitSet, first: Int) -> Int {
  decreases @colors.size - first
  claim 0 <= result <= max(@colors.size - first, 0)

  if first >= @colors.size { return 0 }
  Int(@is_unfinished(sewn, first)) + @steps_left(sewn, first + 1)
}

// The same, for the steps whose colors are in low..high.
spec fn Rival.steps_left_in(self, sewn: BitSet, first: Int, low: Int, high: Int) -> Int {
  decreases @colors.size - first
  claim 0 <= result <= @steps_left(sewn, first)

  if first >= @colors.size { return 0 }
  counts = @is_unfinished(sewn, first) and @colors.get(first) is some(color) and low <= color < high
  Int(counts) + @steps_left_in(sewn, first + 1, low, high)
}

spec fn is_layered(beneath: [List<Size>]) -> Bool {
  every upper in 0..beneath.size {
    every lower in beneath[upper] { lower < upper }
  }
}

// Each color's list has just the patches of that color, in the design's order.
spec fn is_grouped(color_of: [Size], patches_by_color: [List<Size>]) -> Bool {
  (every index in 0..color_of.size {
    color_of[index] < patches_by_color.size
      and any each in patches_by_color[color_of[index]] { each == index }
  })
    and every color in 0..patches_by_color.size {
      members = patches_by_color[color]
      every at in 0..members.size {
        color_of.get(members[at]) == color
          and every earlier in 0..at { members[earlier] < members[at] }
      }
    }
}

// Some stack of patches that rises from `lower` has at least `count` separate steps of `color`.
spec fn has_stack(
  color_of: [Size],
  beneath: [List<Size>],
  color: Size,
  lower: Int,
  count: Int,
) -> Bool {
  decreases beneath.size - lower

  count <= Int(color_of.get(lower) == color) or any upper in max(lower + 1, 0)..beneath.size {
    (any each in beneath[upper] { each == lower })
      and has_stack(
        color_of,
        beneath,
        color,
        upper,
        count - Int(color_of.get(lower) == color and color_of.get(upper) != color),
      )
  }
}

spec fn counts_stacks(color_of: [Size], beneath: [List<Size>], color: Size, counts: [Int]) -> Bool {
  counts.size == color_of.size and every index in 0..counts.size {
    counts[index] >= Int(color_of[index] == color)
      and has_stack(color_of, beneath, color, index, counts[index])
  }
}

spec fn has_stacks(color_of: [Size], beneath: [List<Size>], steps_from: [Int]) -> Bool {
  steps_from.size == color_of.size and every index in 0..color_of.size {
    steps_from[index] >= 1
      and has_stack(color_of, beneath, color_of[index], index, steps_from[index])
  }
}

// Nothing is sewn before what's beneath it.
spec fn Puzzle.is_reachable(self, sewn: BitSet) -> Bool {
  every upper in 0..@beneath.size {
    if sewn.has(upper) {
      every lower in @beneath[upper] { sewn.has(lower) }
    }
  }
}

// The most steps that any of these patches needs, if it isn't sewn.
spec fn most_steps(steps_from: [Int], members: [Size], sewn: BitSet) -> Int {
  claim result >= 0
  claim every index in members { sewn.has(index) or (steps_from.get(index) else 0) <= result }
  claim result == 0
    or any index in members { not sewn.has(index) and steps_from.get(index) == result }

  last = members.last() else return 0
  most = most_steps(steps_from, members[..members.size - 1], sewn)
  if sewn.has(last) { most } else { max(most, steps_from.get(last) else 0) }
}

// The lower bound for the first `colors` colors.
spec fn Puzzle.bound(self, sewn: BitSet, colors: Int) -> Int {
  decreases colors
  claim result >= 0

  if colors <= 0 { return 0 }
  @bound(sewn, colors - 1)
    + most_steps(@steps_from, @patches_by_color.get(colors - 1) else [], sewn)
}

proof fn later_steps_are_fewer(
  rival: Rival,
  sewn: BitSet,
  first: Int,
  later: Int,
  low: Int,
  high: Int,
) {
  require first <= later
  decreases later - first
  claim rival.steps_left_in(sewn, later, low, high) <= rival.steps_left_in(sewn, first, low, high)

  if first < later {
    later_steps_are_fewer(rival, sewn, first + 1, later, low, high)
  }
}

proof fn colors_add_up(rival: Rival, sewn: BitSet, first: Int, color: Int) {
  require color >= 0
  decreases rival.colors.size - first
  claim rival.steps_left_in(sewn, first, 0, color + 1)
    == rival.steps_left_in(sewn, first, 0, color)
      + rival.steps_left_in(sewn, first, color, color + 1)

  if first < rival.colors.size { colors_add_up(rival, sewn, first + 1, color) }
}

// A stack's separate steps of one color are separate steps of the rival too.
proof fn stack_takes_its_steps(
  puzzle: Puzzle,
  rival: Rival,
  sewn: BitSet,
  color: Size,
  lower: Int,
  count: Int,
) {
  require puzzle.allows(rival), puzzle.is_reachable(sewn)
  require 0 <= lower < puzzle.color_of.size, not sewn.has(lower)
  require has_stack(puzzle.color_of, puzzle.beneath, color, lower, count)
  decreases puzzle.color_of.size - lower
  claim count <= rival.steps_left_in(sewn, rival.step_of[lower], color, color + 1)

  step = rival.step_of[lower]
  colors = puzzle.color_of
  prove every upper in lower + 1..colors.size {
    if (any each in puzzle.beneath[upper] { each == lower })
        and has_stack(
          colors,
          puzzle.beneath,
          color,
          upper,
          count - Int(colors.get(lower) == color and colors.get(upper) != color),
        ) {
      count <= rival.steps_left_in(sewn, step, color, color + 1)
    }
  } by {
    ends_a_step = Int(colors.get(lower) == color and colors.get(upper) != color)
    stack_takes_its_steps(puzzle, rival, sewn, color, upper, count - ends_a_step)
    later_steps_are_fewer(rival, sewn, step + ends_a_step, rival.step_of[upper], color, color + 1)
  }
}

proof fn bound_is_fair(puzzle: Puzzle, rival: Rival, sewn: BitSet, colors: Int) {
  require puzzle.allows(rival),
    puzzle.is_reachable(sewn),
    0 <= colors <= puzzle.patches_by_color.size
  decreases colors
  claim puzzle.bound(sewn, colors) <= rival.steps_left_in(sewn, 0, 0, colors)

  if colors > 0 {
    color = colors - 1
    bound_is_fair(puzzle, rival, sewn, color)
    colors_add_up(rival, sewn, 0, color)
    prove every index in puzzle.patches_by_color[color] {
      if not sewn.has(index) {
        puzzle.steps_from[index] <= rival.steps_left_in(sewn, 0, color, colors)
      }
    } by {
      stack_takes_its_steps(puzzle, rival, sewn, color, index, puzzle.steps_from[index])
    }
  }
}

// The search only ever holds partial orders like this.
spec fn Puzzle.is_sound(self, progress: Progress) -> Bool {
  @is_reachable(progress.sewn)
    and progress.steps_needed == @bound(progress.sewn, @patches_by_color.size)
}

proof fn needs_no_more_than_is_left(puzzle: Puzzle, rival: Rival, progress: Progress) {
  require puzzle.allows(rival), puzzle.is_sound(progress)
  claim 0 <= progress.steps_needed <= rival.steps_left(progress.sewn, 0)

  bound_is_fair(puzzle, rival, progress.sewn, puzzle.patches_by_color.size)
}
