// Why a design's ways are enough. However the queue is sewn, the threads that are kept before and
// after this design's turn are a pair that was tried, so one of the ways can stand in for that
// turn.
part of ways

spec fn is_used_elsewhere(queue: Queue, listed: Size, color: Text) -> Bool {
  any other in 0..queue.designs.size {
    other != listed and any patch in queue.designs[other] { patch.color == color }
  }
}

spec fn is_covered(beneath: [List<Size>], index: Int) -> Bool {
  any lower in beneath {
    any each in lower { each == index }
  }
}

spec fn Handovers.are_all(self, queue: Queue, listed: Size, beneath: [List<Size>]) -> Bool {
  patches = queue.designs.get(listed) else return false
  @before.has(none)
    and @after.has(none)
    and beneath.size == patches.size
    and every index in 0..patches.size {
      color = patches[index].color
      is_shared = is_used_elsewhere(queue, listed, color)
      (if beneath[index].size == 0 and (is_shared or queue.needle == color) { @before.has(color) })
        and if is_shared and not is_covered(beneath, index) { @after.has(color) }
    }
}

// One of the ways is as good as any order between these two threads.
spec fn has_best(all: [Way], patches: [Patch], before: Text?, after: Text?) -> Bool {
  any way in all {
    framed.none_fits_better(patches, before, after, changes_between(before, way, after))
  }
}

// Nothing lies beneath an order's first patch, or above its last.
proof fn ends_are_clear(patches: [Patch], beneath: [List<Size>], order: [Size]) {
  require overlaps.are_real(patches, beneath),
    framed.fits(patches, order, none, none),
    order.size > 0
  claim beneath[order[0]].size == 0 and not is_covered(beneath, order[order.size - 1])

  prove every index in 0..patches.size {
    any each in order { each == index }
  } by {
    prove order.has(index)
  }

  if beneath[order[0]].first() is some(lower) {
    place = order.find_where(each => each == lower) else 0
    prove order[place] == lower and place > 0 and overlaps.overlap(patches, lower, order[0])
  }
}

proof fn kept_threads_are_handovers(
  handovers: Handovers,
  queue: Queue,
  beneath: [List<Size>],
  turns: [Sewing],
  place: Int,
) {
  require queue.allows(turns), 0 <= place < turns.size
  require overlaps.are_real(queue.patches_of(turns[place]), beneath)
  require handovers.are_all(queue, turns[place].listed, beneath)
  claim handovers.before.has(queue.kept_before(turns, place))
  claim handovers.after.has(queue.kept_before(turns, place + 1))

  turn = turns[place]
  ends_are_clear(queue.patches_of(turn), beneath, turn.order)
}

proof fn best_ways_are_enough(
  all: [Way],
  handovers: Handovers,
  queue: Queue,
  listed: Size,
  beneath: [List<Size>],
) {
  require handovers.are_all(queue, listed, beneath)
  require overlaps.are_real(queue.designs[listed], beneath)
  require every before in handovers.before {
    every after in handovers.after { has_best(all, queue.designs[listed], before, after) }
  }

  claim are_enough(all, queue, listed)

  prove every turns: List<Sewing> {
    every place in 0..turns.size {
      if queue.allows(turns) and turns[place].listed == listed {
        can_stand_in(all, queue, turns, place)
      }
    }
  } by {
    kept_threads_are_handovers(handovers, queue, beneath, turns, place)
    rules.is_no_longer_than_its_design(queue.designs[listed], turns[place].order)
  }
}
