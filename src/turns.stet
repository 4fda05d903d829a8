// Searches for the order of the turns, and a way to sew each, with the fewest thread changes.
//
// What's best for the rest of a queue only depends on which designs are done and what's in the
// needle. So the search keeps the best beginning for each of those, one turn at a time. When there
// are too many it keeps the most promising ones, and no longer promises the fewest.
part turns_rivals

import bitset { BitSet }
import ./design { is_change, last_thread, thread_changes }
import ./figures
import ./framed { changes_between }
import ./queues { Queue, Sewing }
import ./ways { Way, are_enough, can_stand_in }

// Roughly how many ways the search may try. It's a count and not a time, so that a queue gets the
// same order on every machine.
const default_effort = 10_000_000

// A queue of up to this many designs is always searched in full.
const small_queue = 8

// A turn: where its design is listed, and which of that design's ways it's sewn in.
pub data Pick { listed: Size, way: Size }

// `ways` has each design's ways, as the designs are listed.
type Puzzle { ways: [List<Way>], needle: Text?, wait: Size }

// A pick, and where the one before it is in the search's trail.
type Link { pick: Pick, previous: Size? }

// The beginning of a queue.
type Progress {
  done: BitSet,
  needle: Text?,
  changes: Int = 0,

  // The changes beyond the fewest that its designs need by themselves.
  excess: Int = 0,

  // How many pairs of designs have traded places.
  swaps: Int = 0,
  last: Link? = none,
}

fn Progress.cost(self) -> (Int, Int) { (@changes, @swaps) }

fn Progress.ends_like(self, other: Progress) -> Bool {
  @needle == other.needle and @done.has_all(other.done) and other.done.has_all(@done)
}

// Beginnings of one length. `places` finds the one with a given set of designs and needle.
type Layer { kept: List<Progress> = [], places: Map<(List<u64>, Text?), Size> = Map() }

fn Layer.add(edit self, take progress: Progress) {
  claim has_as_good(@kept, old progress) and every each in old @kept { has_as_good(@kept, each) }

  // Proofs don't know that sets with one key are equal, so the beginnings are compared too.
  place = @places.get_or_insert((progress.done.key(), progress.needle), @kept.size)
  if place == @kept.size or not @kept[place].ends_like(progress) {
    @kept.push(progress)
  } else if progress.cost() < @kept[place].cost() {
    @kept[place] = progress
  }
}

// A design that has waited as long as it may has to go next.
fn Puzzle.may_go(self, done: BitSet, place: Size, listed: Size) -> Bool {
  due = place - @wait
  not done.has(listed) and (due < 0 or due == listed or done.has(due))
}

// Adds what giving the next turn to one design would lead to.
fn Layer.add_turn(edit self, from: Progress, previous: Size?, listed: Size, ways: [Way]) {
  claim has_tried(@kept, from, listed, ways)
    and every each in old @kept { has_as_good(@kept, each) }

  var fewest = Int.max_value(), by_itself = Int.max_value()
  for at, way in ways {
    invariant every each in ways[..at] { fewest <= thread_changes(each, from.needle) }
    invariant (at == 0 and fewest == Int.max_value())
      or any each in ways { fewest == thread_changes(each, from.needle) }

    fewest = min(fewest, thread_changes(way, from.needle))
    by_itself = min(by_itself, thread_changes(way))
  }

  var done = copy from.done
  done.add(listed)
  for number, way in ways {
    invariant every each in ways[..number] {
      if thread_changes(each, from.needle) == fewest {
        any to in @kept { is_next_turn(from, listed, each, to) }
      }
    }

    // A way that takes another change could at best save that one, before the next turn.
    if thread_changes(way, from.needle) > fewest { continue }

    @add(Progress {
      done,
      needle: last_thread(way),
      changes: from.changes + fewest,
      excess: from.excess + fewest - by_itself,
      swaps: from.swaps + listed - done.count_in(0, listed),
      last: Link { pick: Pick { listed, way: number }, previous },
    })
  }
}

fn Puzzle.next_layer(
  self,
  kept: [Progress],
  place: Size,
  edit trail: List<Link>,
) -> List<Progress> {
  claim every from in kept { @has_extended(result, from, place, @ways.size) }

  var next = Layer {}
  for at, progress in kept {
    var previous: Size? = none
    if progress.last is some(link) {
      previous = trail.size
      trail.push(link)
    }

    for listed, ways in @ways {
      invariant every from in kept[..at] { @has_extended(next.kept, from, place, @ways.size) }
      invariant @has_extended(next.kept, progress, place, listed)

      if @may_go(progress.done, place, listed) { next.add_turn(progress, previous, listed, ways) }
    }
  }

  next.kept
}

fn picks_up_to(last: Link?, trail: [Link]) -> List<Pick> {
  var picks = List<Pick>(), next = last
  while next is some(link) {
    picks.push(link.pick)
    next = link.previous.map(at => trail[at])
  }

  picks.reversed()
}

// `is_complete` means that nothing was left out for lack of room.
pub data Found { picks: List<Pick>, changes: Int, is_complete: Bool }

// Keeps `width` beginnings of each length, or all of them if it's none.
fn Puzzle.search(self, width: Size?) -> Found {
  claim if result.is_complete { is_least(@ways, @needle, @wait, result.changes) }

  var kept: List<Progress> = [Progress { done: BitSet.new(), needle: @needle }]
  var trail = List<Link>(), is_complete = true
  for place in 0..@ways.size {
    invariant if is_complete { @follows_all(kept, place) }

    spec before = kept
    kept = @next_layer(kept, place, edit trail)
    proof if is_complete { layer_keeps_up(self, before, place, kept) }
    if width is some(most) and kept.size > most {
      is_complete = false
      kept.sort_by(progress => (progress.excess, progress.swaps))
      kept.truncate(most)
    }
  }

  best = kept.min_by(progress => progress.cost()) else panic("some design may always go next")
  Found { picks: picks_up_to(best.last, trail), changes: best.changes, is_complete }
}

// The needle and the wait are this queue's, and each of its designs has enough ways.
pub spec fn are_all_enough(ways: [List<Way>], needle: Text?, wait: Size, queue: Queue) -> Bool {
  queue.needle == needle
    and queue.wait == wait
    and queue.designs.size == ways.size
    and every listed in 0..ways.size { are_enough(ways[listed], queue, listed) }
}

// No queue for which these ways are enough can be sewn with fewer changes.
pub spec fn is_least(ways: [List<Way>], needle: Text?, wait: Size, changes: Int) -> Bool {
  every queue: Queue {
    if are_all_enough(ways, needle, wait, queue) { queue.no_order_needs_fewer(changes) }
  }
}

// `ways` has at least one way for each design, as the designs are listed.
pub fn fewest_changes(
  ways: [List<Way>],
  needle: Text?,
  wait: Size,
  effort: Size = default_effort,
) -> Found {
  claim if result.is_complete { is_least(ways, needle, wait, result.changes) }

  width: Size? = if ways.size <= small_queue {
    none
  } else {
    1 + effort / (ways.size * ways.sum(each => each.size))
  }

  moved = Puzzle { ways, needle, wait }.search(width)

  // A search that leaves some out may lose the listed turns, which are quick to search in full.
  as_listed = Puzzle { ways, needle, wait: 0 }.search(none)
  if moved.changes < as_listed.changes { return moved }
  Found { ..as_listed, is_complete: moved.is_complete }
}
