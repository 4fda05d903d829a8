// Why the search misses nothing. Whatever a rival has left to sew, one of the search's choices
// finishes another of its steps, so some partial order always keeps up with it.
part of search

spec fn includes(larger: BitSet, smaller: BitSet) -> Bool {
  every index: Int {
    if smaller.has(index) { larger.has(index) }
  }
}

// Nothing of this color is free to be sewn.
spec fn Puzzle.is_used_up(self, color: Int, sewn: BitSet) -> Bool {
  every index in 0..@color_of.size {
    if @color_of[index] == color and not sewn.has(index) {
      any lower in @beneath[index] { not sewn.has(lower) }
    }
  }
}

spec fn Puzzle.adds_only(self, color: Size, before: BitSet, after: BitSet) -> Bool {
  includes(after, before) and every index: Int {
    if after.has(index) and not before.has(index) { @color_of.get(index) == color }
  }
}

spec fn Puzzle.may_lead_to(self, from: Progress, to: Progress) -> Bool {
  @is_sound(to) and includes(to.sewn, from.sewn) and to.threaded.size == from.threaded.size + 1
}

// Either one of the choices finishes a color, or each color that has something free is among them.
spec fn Puzzle.are_enough(self, sewn: BitSet, choices: [Progress]) -> Bool {
  (any choice in choices { @finishes_a_color(sewn, choice.sewn) })
    or @has_tried(sewn, choices, @patches_by_color.size)
}

spec fn Puzzle.finishes_a_color(self, before: BitSet, after: BitSet) -> Bool {
  any index in 0..@color_of.size {
    not before.has(index) and every other in 0..@color_of.size {
      if @color_of[other] == @color_of[index] { after.has(other) }
    }
  }
}

spec fn Puzzle.has_tried(self, sewn: BitSet, choices: [Progress], colors: Int) -> Bool {
  every color in 0..colors {
    @is_used_up(color, sewn) or any choice in choices { @is_used_up(color, choice.sewn) }
  }
}

// The rival's steps that are left would finish this order, with no more steps in all than its own.
spec fn Rival.is_matched_by(self, progress: Progress) -> Bool {
  progress.threaded.size + @steps_left(progress.sewn, 0) <= @colors.size
}

spec fn Rival.is_followed_by(self, orders: [Progress]) -> Bool {
  any progress in orders { @is_matched_by(progress) }
}

proof fn other_colors_keep_their_bound(
  puzzle: Puzzle,
  color: Size,
  before: BitSet,
  after: BitSet,
  colors: Int,
) {
  require puzzle.adds_only(color, before, after), color < puzzle.patches_by_color.size
  require 0 <= colors <= puzzle.patches_by_color.size
  decreases colors

  spec members = puzzle.patches_by_color[color]
  claim puzzle.bound(after, colors) - puzzle.bound(before, colors)
    == if color < colors {
      most_steps(puzzle.steps_from, members, after) - most_steps(puzzle.steps_from, members, before)
    } else {
      0
    }

  if colors > 0 {
    other_colors_keep_their_bound(puzzle, color, before, after, colors - 1)
  }
}

// Sewing more never leaves more steps, and leaves fewer if it finishes `step`.
proof fn sewing_leaves_less(rival: Rival, before: BitSet, after: BitSet, first: Int, step: Int) {
  require includes(after, before)
  decreases rival.colors.size - first

  spec is_finished = first <= step < rival.colors.size
    and rival.is_unfinished(before, step)
    and not rival.is_unfinished(after, step)
  claim rival.steps_left(after, first) + Int(is_finished) <= rival.steps_left(before, first)

  if first < rival.colors.size { sewing_leaves_less(rival, before, after, first + 1, step) }
}

// The rival's first step from `first` on that has something to sew.
spec fn Rival.next_step(self, sewn: BitSet, first: Int) -> Int {
  decreases @colors.size - first
  claim if @steps_left(sewn, first) > 0 {
    first <= result < @colors.size and @is_unfinished(sewn, result)
  }

  claim every step in first..result { not @is_unfinished(sewn, step) }

  if first >= @colors.size or @is_unfinished(sewn, first) {
    first
  } else {
    @next_step(sewn, first + 1)
  }
}

// Once the earlier steps are done, nothing of another color holds up a step.
proof fn using_up_finishes(puzzle: Puzzle, rival: Rival, sewn: BitSet, step: Int, count: Int) {
  require puzzle.allows(rival), 0 <= step < rival.colors.size, 0 <= count <= puzzle.color_of.size
  require puzzle.is_used_up(rival.colors[step], sewn)
  require every earlier in 0..step { not rival.is_unfinished(sewn, earlier) }
  decreases count
  claim every index in 0..count {
    if rival.step_of[index] == step { sewn.has(index) }
  }

  if count > 0 {
    using_up_finishes(puzzle, rival, sewn, step, count - 1)
    prove every lower in puzzle.beneath[count - 1] {
      if rival.step_of[count - 1] == step { sewn.has(lower) }
    } by {
      prove if not sewn.has(lower) { rival.is_unfinished(sewn, rival.step_of[lower]) }
    }
  }
}

proof fn some_choice_keeps_up(
  puzzle: Puzzle,
  rival: Rival,
  progress: Progress,
  choices: [Progress],
) {
  require puzzle.allows(rival),
    rival.is_matched_by(progress),
    rival.steps_left(progress.sewn, 0) > 0
  require puzzle.are_enough(progress.sewn, choices)
  require every choice in choices { puzzle.may_lead_to(progress, choice) }
  claim rival.is_followed_by(choices)

  sewn = progress.sewn
  size = puzzle.color_of.size

  // A color that's finished takes at least one of the rival's steps with it.
  prove every choice in choices {
    every index in 0..size {
      if not sewn.has(index)
          and (every other in 0..size {
            if puzzle.color_of[other] == puzzle.color_of[index] { choice.sewn.has(other) }
          }) {
        rival.is_matched_by(choice)
      }
    }
  } by {
    sewing_leaves_less(rival, sewn, choice.sewn, 0, rival.step_of[index])
  }

  // Otherwise, the color of the rival's next step has something free, and threading it finishes
  // that step.
  step = rival.next_step(sewn, 0)
  if puzzle.is_used_up(rival.colors[step], sewn) {
    using_up_finishes(puzzle, rival, sewn, step, size)
  }

  prove every choice in choices {
    if puzzle.is_used_up(rival.colors[step], choice.sewn) { rival.is_matched_by(choice) }
  } by {
    using_up_finishes(puzzle, rival, choice.sewn, step, size)
    sewing_leaves_less(rival, sewn, choice.sewn, 0, step)
  }
}

spec fn Puzzle.takes_at_least(self, steps: Int) -> Bool {
  every rival: Rival {
    if @allows(rival) { rival.colors.size >= steps }
  }
}

// Each of these has `length` steps, and more to sew.
spec fn Puzzle.are_open(self, orders: [Progress], length: Int) -> Bool {
  every progress in orders {
    @is_sound(progress)
      and progress.threaded.size == length
      and (progress.steps_needed > 0 or @color_of.size == 0)
  }
}

spec fn Puzzle.follows_all(self, orders: [Progress], to_beat: Int) -> Bool {
  every rival: Rival {
    if @allows(rival) and rival.colors.size < to_beat { rival.is_followed_by(orders) }
  }
}

// `next` follows each rival that matters and that `earlier` does.
spec fn Puzzle.keeps_up(self, next: [Progress], earlier: [Progress], to_beat: Int) -> Bool {
  every rival: Rival {
    if @allows(rival) and rival.colors.size < to_beat and rival.is_followed_by(earlier) {
      rival.is_followed_by(next)
    }
  }
}

spec fn is_added(before: [Progress], after: [Progress], choice: Progress) -> Bool {
  identical(after, before + [choice])
    or (identical(after, before) and any other in before { includes(other.sewn, choice.sewn) })
}

proof fn is_hopeless(puzzle: Puzzle, choice: Progress, to_beat: Int) {
  require puzzle.is_sound(choice), choice.threaded.size + choice.steps_needed >= to_beat
  claim every rival: Rival {
    if puzzle.allows(rival) and rival.colors.size < to_beat { not rival.is_matched_by(choice) }
  } by {
    needs_no_more_than_is_left(puzzle, rival, choice)
  }
}

proof fn none_is_shorter(puzzle: Puzzle, kept: [Progress], length: Int, to_beat: Int) {
  require puzzle.are_open(kept, length), puzzle.follows_all(kept, to_beat), length < to_beat
  claim puzzle.takes_at_least(length + 1)

  prove every rival: Rival {
    every progress in kept {
      if puzzle.allows(rival) and rival.is_matched_by(progress) { rival.colors.size > length }
    }
  } by {
    needs_no_more_than_is_left(puzzle, rival, progress)
  }
}

proof fn adding_keeps_up(before: [Progress], after: [Progress], choice: Progress) {
  require every other in before { other.threaded.size == choice.threaded.size }
  require is_added(before, after, choice)
  claim every rival: Rival {
    if rival.is_followed_by(before) or rival.is_matched_by(choice) { rival.is_followed_by(after) }
  }
}
