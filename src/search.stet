// Searches for the order with the fewest thread changes.
//
// Once a color is threaded, it never hurts to sew everything in that color that's free, including
// what becomes free along the way. So the only choice is which color to thread next. The search
// tries them all, one step at a time. That can take exponential time, so when there are too
// many partial orders it keeps the most promising ones, and no longer promises the fewest.
part search_bound, search_choices, search_orders

import bitset { BitSet }
import ./design { Patch, Step }
import ./figures { changes_in, no_order_needs_fewer }
import ./overlaps
import ./rules { keeps_overlaps, sews_each_once }

// Roughly how much effort one pass may take, where looking at one patch or overlap takes 1. It's a
// count and not a time, so that a design gets the same order on every machine.
pub const default_effort = 1_000_000_000

// The effort of copying and ranking one partial order.
const effort_per_choice = 100

// Colors are numbered in order of their first use.
type Puzzle {
  // For each patch, the earlier patches that have to be sewn before it.
  beneath: [List<Size>],
  color_of: List<Size>,
  patches_by_color: List<List<Size>>,

  // For each patch, a lower bound on the steps of its color that it and the patches above it take.
  steps_from: List<Int>,

  // For each patch, how much is gained by getting it sewn.
  urgency: List<Int>,
}
  claim @beneath.size == @color_of.size and @steps_from.size == @color_of.size
  claim is_layered(@beneath) and is_grouped(@color_of, @patches_by_color)
  claim has_stacks(@color_of, @beneath, @steps_from)

// A partial order.
type Progress {
  threaded: List<Size>,
  sewn: BitSet,

  // A lower bound on the steps that are still to come. It's 0 only when everything is sewn.
  steps_needed: Int,

  // The total urgency of what's sewn.
  score: Int,
}

// Returns each patch's color, and each color's patches.
fn number_colors(patches: [Patch]) -> (List<Size>, List<List<Size>>) {
  claim numbers_alike(patches, result.0) and is_grouped(result.0, result.1)

  var numbers = Map<Text, Size>(), color_of = List<Size>(), patches_by_color = List<List<Size>>()
  for index, patch in patches {
    invariant color_of.size == index and is_grouped(color_of, patches_by_color)
    invariant every done in 0..index { numbers.get(patches[done].color) == color_of[done] }

    color = numbers.get_or_insert(patch.color, patches_by_color.size)
    if color == patches_by_color.size { patches_by_color.push([]) }
    color_of.push(color)
    patches_by_color[color].push(index)
  }

  (color_of, patches_by_color)
}

fn Puzzle.new(patches: [Patch], beneath: [List<Size>]) -> Puzzle {
  proved require overlaps.are_real(patches, beneath)
  claim result.is_for(patches)

  (color_of, patches_by_color) = number_colors(patches)
  var steps_from = List.filled(patches.size, 1)
  for color, members in patches_by_color {
    invariant has_stacks(color_of, beneath, steps_from)

    if members.size == 1 { continue }
    counts = steps_in_stacks(color, color_of, beneath)
    for index in members { steps_from[index] = counts[index] }
  }

  // Tall stacks decide how long the order is. Squaring favors them, and saved changes in trials.
  urgency = stack_heights(color_of, beneath).map(height => height * height)
  Puzzle { beneath, color_of, patches_by_color, steps_from, urgency }
}

// For each patch, the most steps that any stack of patches that rises from it takes.
fn stack_heights(color_of: [Size], beneath: [List<Size>]) -> List<Int> {
  var heights = List.filled(color_of.size, 1)
  for upper in reverse 0..color_of.size {
    for lower in beneath[upper] {
      is_change = color_of[lower] != color_of[upper]
      heights[lower] = max(heights[lower], heights[upper] + Int(is_change))
    }
  }

  heights
}

// For each patch, the most separate steps of `color` in any stack of patches that rises from it.
fn steps_in_stacks(color: Size, color_of: [Size], beneath: [List<Size>]) -> List<Int> {
  proved require beneath.size == color_of.size and is_layered(beneath)
  claim counts_stacks(color_of, beneath, color, result)

  var counts = color_of.map(each => Int(each == color))
  for upper in reverse 0..color_of.size {
    for lower in beneath[upper] {
      ends_a_step = color_of[lower] == color and color_of[upper] != color
      counts[lower] = max(counts[lower], counts[upper] + Int(ends_a_step))
    }
  }

  counts
}

fn Puzzle.is_free(self, index: Size, sewn: BitSet) -> Bool {
  not sewn.has(index) and @beneath[index].all(lower => sewn.has(lower))
}

// Sews all that can be sewn in one color. A patch only waits for earlier ones, so one pass will do.
fn Puzzle.sew(self, color: Size, edit sewn: BitSet, visit: fn(Size)) {
  claim @adds_only(color, old sewn, sewn) and @is_used_up(color, sewn)
  claim if @is_reachable(old sewn) { @is_reachable(sewn) }

  for at, index in @patches_by_color[color] {
    invariant every done in 0..at {
      member = @patches_by_color[color][done]
      sewn.has(member) or any lower in @beneath[member] { not sewn.has(lower) }
    }

    if @is_free(index, sewn) {
      sewn.add(index)
      visit(index)
    }
  }
}

fn Puzzle.steps_needed(self, color: Size, sewn: BitSet) -> Int {
  claim result == most_steps(@steps_from, @patches_by_color[color], sewn)

  var most = 0
  for index in @patches_by_color[color] {
    if not sewn.has(index) { most = max(most, @steps_from[index]) }
  }

  most
}

fn Puzzle.start(self) -> Progress {
  claim @is_sound(result) and result.threaded.size == 0
  claim every index: Int { not result.sewn.has(index) }
  claim if @color_of.size > 0 { result.steps_needed > 0 }

  sewn = BitSet.new()
  var steps_needed = 0
  for color in 0..@patches_by_color.size { steps_needed += @steps_needed(color, sewn) }

  Progress { threaded: [], sewn, steps_needed, score: 0 }
}

// Returns what each color that's worth threading next would lead to.
fn Puzzle.choices(self, progress: Progress) -> List<Progress> {
  proved require @is_sound(progress)
  claim every choice in result { @may_lead_to(progress, choice) }
  claim @are_enough(progress.sewn, result)
  claim every rival: Rival {
    if @allows(rival) and rival.is_matched_by(progress) and progress.steps_needed > 0 {
      rival.is_followed_by(result)
    }
  } by {
    needs_no_more_than_is_left(self, rival, progress)
    some_choice_keeps_up(self, rival, progress, result)
  }

  var choices = List<Progress>()
  for color, members in @patches_by_color {
    invariant @has_tried(progress.sewn, choices, color)

    if not members.any(index => @is_free(index, progress.sewn)) { continue }

    var sewn = copy progress.sewn, score = progress.score
    @sew(color, edit sewn, index => { score += @urgency[index] })
    still_needed = @steps_needed(color, sewn)
    steps_needed = progress.steps_needed - @steps_needed(color, progress.sewn) + still_needed
    choice = Progress { threaded: progress.threaded + [color], sewn, steps_needed, score }
    proof other_colors_keep_their_bound(
      self, color, progress.sewn, choice.sewn, @patches_by_color.size,
    )
    prove if still_needed == 0 { @finishes_a_color(progress.sewn, choice.sewn) }

    // This color has to be threaded at some point, and now it can be finished in one step.
    if still_needed == 0 { return [choice] }
    choices.push(choice)
  }

  choices
}

// Partial orders of one length. `places` finds the one that has sewn a given set of patches.
type Layer { orders: List<Progress> = [], places: Map<List<u64>, Size> = Map() }

// Adds a partial order, unless another has already sewn the same patches.
fn Layer.add(edit self, take progress: Progress) {
  claim is_added(old @orders, @orders, old progress)

  // Proofs don't know that sets with one key are equal, so the sets are compared too.
  place = @places.get_or_insert(progress.sewn.key(), @orders.size)
  if @orders.get(place) is some(other) and other.sewn.has_all(progress.sewn) { return }
  @orders.push(progress)
}

// `is_complete` means that nothing was left out for lack of room.
type Pass { threaded: List<Size>?, is_complete: Bool }

// Looks for fewer than `to_beat` steps, keeping `width` partial orders of each length.
fn Puzzle.search(self, width: Size, to_beat: Size) -> Pass {
  claim if result.is_complete { @takes_at_least(result.threaded?.size else to_beat) }

  var kept: List<Progress> = [@start()], is_complete = true
  spec var length = 0
  while not kept.is_empty() {
    decreases to_beat + 1 - length
    invariant kept.is_empty() or length <= to_beat
    invariant @are_open(kept, length)
    invariant if is_complete { @follows_all(kept, to_beat) }

    var next = Layer {}
    for at, progress in kept {
      invariant @are_open(next.orders, length + 1)
      invariant @keeps_up(next.orders, kept[..at], to_beat)

      choices = @choices(progress)
      for tried, choice in choices {
        invariant @are_open(next.orders, length + 1)
        invariant @keeps_up(next.orders, choices[..tried], to_beat)

        if choice.threaded.size + choice.steps_needed >= to_beat {
          proof is_hopeless(self, choice, to_beat)
          continue
        }

        if choice.steps_needed == 0 {
          proof if is_complete { none_is_shorter(self, kept, length, to_beat) }
          return Pass { threaded: choice.threaded, is_complete }
        }

        spec before = next.orders
        next.add(choice)
        proof adding_keeps_up(before, next.orders, choice)
      }
    }

    kept = take next.orders
    spec length += 1
    if kept.size > width {
      is_complete = false
      kept.sort_by(progress => -progress.score)
      kept.truncate(width)
    }
  }

  Pass { threaded: none, is_complete }
}

// Threads these colors in turn, skipping any that has nothing to sew.
fn Puzzle.follow(self, patches: [Patch], threaded: [Size]) -> List<Step> {
  claim result.size <= threaded.size

  var steps = List<Step>(), sewn = BitSet.new()
  for color in threaded {
    var members = List<Size>()
    @sew(color, edit sewn, index => members.push(index))
    if members.first() is some(first) {
      steps.push(Step { color: patches[first].color, patches: members })
    }
  }

  steps
}

// The effort of a pass that keeps just one partial order of each length, up to `steps`.
pub fn least_effort(patches: [Patch], beneath: [List<Size>], steps: Size) -> Int {
  colors = Set.of(patches.map(patch => patch.color)).size
  steps * (patches.size + beneath.sum(lower => lower.size) + effort_per_choice * colors)
}

// `is_fewest` means that the search ruled out every order with fewer steps.
pub data Found { steps: List<Step>, is_fewest: Bool }

// `beneath` lists, for each patch, the earlier patches that have to be sewn before it.
pub fn fewest_changes(
  patches: [Patch],
  beneath: [List<Size>],
  effort: Size = default_effort,
) -> Found {
  proved require overlaps.are_real(patches, beneath)
  claim if result.is_fewest { no_order_needs_fewer(patches, result.steps.size - 1) }
  claim terminates

  puzzle = Puzzle.new(patches, beneath)
  effort_per_progress = least_effort(patches, beneath, 1)

  // Starting from the design's own order of colors means that the result is never worse than that.
  var steps = puzzle.follow(patches, puzzle.color_of), width = 1
  loop {
    decreases Int.max_value() - width

    pass = puzzle.search(width, steps.size)
    if pass.threaded is some(threaded) { steps = puzzle.follow(patches, threaded) }

    proof if pass.is_complete and patches.size > 0 {
      no_order_beats_the_rivals(puzzle, patches, steps.size)
    }

    width *= 4
    if pass.is_complete or width * steps.size * effort_per_progress > effort {
      return Found { steps, is_fewest: pass.is_complete }
    }
  }
}
