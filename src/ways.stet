// Finds the ways of sewing a design that a queue might want. All that matters to the other turns is
// the color that it begins with and the one that it ends with, so there's a search for each pair.
part ways_enough

import ./design { Design, Patch, Step, first_thread, last_thread }
import ./figures { changes_in }
import ./framed { changes_between }
import ./overlaps
import ./queues { Queue, Sewing }
import ./rules
import ./search
import ./surveys { Survey }

// The designs share the effort that one gets alone, though a longer queue than this takes more. It
// can be tuned without changing which designs are searched in full.
const most_shares = 30

// A design of up to this many patches is always searched in full.
const small_design = 10

// So is one of up to this many that don't overlap, in a queue of up to `largest_class` designs. It
// may have many pairs of colors, but the search for each pair never has a choice to make. README.md
// promises both numbers.
const small_flat_design = 40
const largest_class = 30

pub type Way = List<Step> where it.size > 0

// Where the design's own order is among its ways.
pub const own_order_way: Size = 0

// `is_complete` means that no other order of the design could save the queue a change.
pub data Ways { all: List<Way>, is_complete: Bool }

// One of the ways could take this turn's place, with no more changes in it or around it.
pub spec fn can_stand_in(all: [Way], queue: Queue, turns: [Sewing], place: Int) -> Bool {
  turn = turns.get(place) else return false
  any way in all {
    changes_between(queue.kept_before(turns, place), way, queue.kept_before(turns, place + 1))
      <= changes_in(queue.patches_of(turn), turn.order)
  }
}

pub spec fn are_enough(all: [Way], queue: Queue, listed: Size) -> Bool {
  every turns: List<Sewing> {
    every place in 0..turns.size {
      if queue.allows(turns) and turns[place].listed == listed {
        can_stand_in(all, queue, turns, place)
      }
    }
  }
}

// Adds a way, unless an earlier one is as good wherever it's sewn.
fn Ways.add(edit self, way: Way) {
  claim @is_complete == old @is_complete and (old @all).is_prefix_of(@all)
  claim any other in @all {
    changes_between(way.first()?.color, other, way.last()?.color) < way.size
  }

  (first, last) = (first_thread(way), last_thread(way))
  if @all.all(other => changes_between(first, other, last) >= way.size) { @all.push(way) }
}

fn colors_of_others(queue: Queue, listed: Size) -> Set<Text> {
  claim every color: Text {
    if is_used_elsewhere(queue, listed, color) { result.has(color) }
  }

  var colors = Set<Text>()
  for other, patches in queue.designs {
    if other != listed { colors.extend(patches.map(patch => patch.color)) }
  }

  colors
}

// The colors that a design can begin with.
fn bottom_colors(patches: Design, beneath: [List<Size>]) -> Set<Text> {
  proved require beneath.size == patches.size
  claim every index in 0..patches.size {
    beneath[index].size > 0 or result.has(patches[index].color)
  }

  var colors = Set<Text>()
  for index, patch in patches {
    if beneath[index].is_empty() { colors.add(patch.color) }
  }

  colors
}

// The colors that it can end with.
fn top_colors(patches: Design, beneath: [List<Size>]) -> Set<Text> {
  claim every index in 0..patches.size {
    is_covered(beneath, index) or result.has(patches[index].color)
  }

  covered = Set.of(beneath.flat_map(lower => lower))
  var colors = Set<Text>()
  for index, patch in patches {
    if not covered.has(index) { colors.add(patch.color) }
  }

  colors
}

// The threads that a turn could be handed and use, and those that it could usefully hand on. Each
// list starts with none, for when no thread is kept.
type Handovers { before: List<Text?>, after: List<Text?> }

fn Handovers.of(queue: Queue, listed: Size, beneath: [List<Size>]) -> Handovers {
  proved require listed < queue.designs.size and beneath.size == queue.designs[listed].size
  claim result.are_all(queue, listed, beneath)

  bottom = bottom_colors(queue.designs[listed], beneath)
  top = top_colors(queue.designs[listed], beneath)
  var before: List<Text?> = [none], after: List<Text?> = [none]
  if queue.needle is some(color) and bottom.has(color) { before.push(color) }

  // They're sorted so that designs that can only try a few colors tend to try the same ones.
  others = colors_of_others(queue, listed).keys().sorted()
  prove every color: Text {
    if is_used_elsewhere(queue, listed, color) { others.has(color) }
  }

  for at, color in others {
    invariant if queue.needle is some(needle) and bottom.has(needle) { before.has(needle) }
    invariant every done in 0..at {
      if bottom.has(others[done]) { before.has(others[done]) }
    }

    invariant every done in 0..at {
      if top.has(others[done]) { after.has(others[done]) }
    }

    if bottom.has(color) and color != queue.needle { before.push(color) }
    if top.has(color) { after.push(color) }
  }

  Handovers { before, after }
}

fn Handovers.pairs(self) -> Int { @before.size * @after.size }

// Drops colors until there are few enough pairs, but keeps one at each end.
fn Handovers.limit_to(edit self, most_pairs: Int) {
  while @pairs() > most_pairs and max(@before.size, @after.size) > 2 {
    decreases @before.size + @after.size

    edit longer = if @before.size > @after.size { @before } else { @after }
    _ = longer.pop()
  }
}

fn is_searched_in_full(beneath: [List<Size>], design_count: Size) -> Bool {
  is_flat = beneath.all(lower => lower.is_empty())
  beneath.size <= small_design
    or (is_flat and beneath.size <= small_flat_design and design_count <= largest_class)
}

// The first way is the design's own order, and what it gets alone comes next, so that those win a
// tie.
pub fn find(
  queue: Queue,
  listed: Size,
  survey: Survey,
  effort: Size = search.default_effort,
) -> Ways {
  proved require listed < queue.designs.size and survey.is_for(queue.designs[listed])
  claim if result.is_complete { are_enough(result.all, queue, listed) }
  claim result.all.get(own_order_way) == survey.old_steps
  claim terminates

  patches = queue.designs[listed]
  wanted = Handovers.of(queue, listed, survey.beneath)
  var tried = copy wanted, effort_each = search.default_effort
  if not is_searched_in_full(survey.beneath, queue.designs.size) {
    share = effort / min(queue.designs.size, most_shares)
    tried.limit_to(share / search.least_effort(patches, survey.beneath, survey.alone.steps.size))
    effort_each = share / tried.pairs()
  }

  var ways = Ways { all: [survey.old_steps], is_complete: tried == wanted }
  for row, before in tried.before {
    invariant if ways.is_complete { tried == wanted }

    for column, after in tried.after {
      invariant if ways.is_complete {
        every done in 0..row {
          every each in tried.after { has_best(ways.all, patches, tried.before[done], each) }
        }
      }

      invariant if ways.is_complete {
        every done in 0..column { has_best(ways.all, patches, before, tried.after[done]) }
      }

      found = if before is none and after is none {
        survey.alone
      } else {
        framed.fewest_between(patches, survey.beneath, before, after, effort_each)
      }

      ways.add(found.steps)
      if not found.is_fewest { ways.is_complete = false }
    }
  }

  proof if ways.is_complete {
    best_ways_are_enough(ways.all, wanted, queue, listed, survey.beneath)
  }

  ways
}
