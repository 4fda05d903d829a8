// Why the search for turns misses nothing. It's measured against a rival, which stands for any
// order of turns and patches. After each of the rival's turns, some beginning keeps up with it.
part of turns

spec data Rival { queue: Queue, turns: List<Sewing> }

spec fn Puzzle.allows(self, rival: Rival) -> Bool {
  are_all_enough(@ways, @needle, @wait, rival.queue) and rival.queue.allows(rival.turns)
}

// `progress` has sewn the designs of the rival's first `count` turns, and could go on as the rival
// does with no more changes in all.
spec fn Rival.is_matched_by(self, progress: Progress, count: Int) -> Bool {
  0 <= count <= @turns.size
    and (every listed: Int {
      progress.done.has(listed) == any place in 0..count { @turns[place].listed == listed }
    })
    and (progress.needle is none) == (@queue.needle_after(@turns, count) is none)
    and progress.changes + Int(is_change(progress.needle, @queue.kept_before(@turns, count)))
      <= @queue.changes_after(@turns, count)
}

spec fn Puzzle.follows_all(self, kept: [Progress], count: Int) -> Bool {
  every rival: Rival {
    if @allows(rival) {
      any progress in kept { rival.is_matched_by(progress, count) }
    }
  }
}

spec fn has_as_good(kept: [Progress], progress: Progress) -> Bool {
  any other in kept {
    other.needle == progress.needle
      and other.changes <= progress.changes
      and every listed: Int { other.done.has(listed) == progress.done.has(listed) }
  }
}

spec fn is_cheapest(way: Way, ways: [Way], needle: Text?) -> Bool {
  every other in ways { thread_changes(way, needle) <= thread_changes(other, needle) }
}

spec fn is_next_turn(from: Progress, listed: Int, way: Way, to: Progress) -> Bool {
  to.needle == way.last()?.color
    and to.changes <= from.changes + thread_changes(way, from.needle)
    and every each: Int { to.done.has(each) == (each == listed or from.done.has(each)) }
}

spec fn has_tried(next: [Progress], from: Progress, listed: Int, ways: [Way]) -> Bool {
  every way in ways {
    if is_cheapest(way, ways, from.needle) {
      any to in next { is_next_turn(from, listed, way, to) }
    }
  }
}

// Each of the first `count` designs has been tried after `from`, if it may go next.
spec fn Puzzle.has_extended(
  self,
  next: [Progress],
  from: Progress,
  place: Size,
  count: Int,
) -> Bool {
  every listed in 0..min(count, @ways.size) {
    if @may_go(from.done, place, listed) { has_tried(next, from, listed, @ways[listed]) }
  }
}

// A fair order never leaves a design past its last place.
proof fn rival_may_go(puzzle: Puzzle, rival: Rival, from: Progress, place: Size) {
  require puzzle.allows(rival), rival.is_matched_by(from, place), place < puzzle.ways.size
  claim puzzle.may_go(from.done, place, rival.turns[place].listed)

  order = rival.turns.map(turn => turn.listed)
  if place >= puzzle.wait {
    due_at = order.find_where(listed => listed == place - puzzle.wait) else 0
    prove rival.turns[due_at].listed == place - puzzle.wait and due_at <= place
  }
}

// If a way that can stand in for the rival's turn isn't among the cheapest, any that is will do.
proof fn a_cheapest_way_is_as_good(ways: [Way], way: Way, needle: Text?, next: Text?) {
  require ways.has(way)
  claim any other in ways {
    is_cheapest(other, ways, needle)
      and changes_between(needle, other, next) <= changes_between(needle, way, next)
  }

  if ways.min_by(each => thread_changes(each, needle)) is some(cheapest) {
    prove is_cheapest(cheapest, ways, needle)
  }
}

proof fn turn_keeps_up(
  rival: Rival,
  place: Size,
  from: Progress,
  way: Way,
  other: Way,
  to: Progress,
) {
  require rival.queue.allows(rival.turns),
    place < rival.turns.size,
    rival.is_matched_by(from, place)

  spec turn = rival.turns[place]
  spec before = rival.queue.kept_before(rival.turns, place)
  spec after = rival.queue.kept_before(rival.turns, place + 1)

  require changes_between(before, way, after)
    <= figures.changes_in(rival.queue.patches_of(turn), turn.order)
  require changes_between(from.needle, other, after) <= changes_between(from.needle, way, after)
  require is_next_turn(from, turn.listed, other, to)

  claim rival.is_matched_by(to, place + 1)
}

proof fn some_turn_keeps_up(
  puzzle: Puzzle,
  rival: Rival,
  from: Progress,
  place: Size,
  next: [Progress],
) {
  require puzzle.allows(rival), rival.is_matched_by(from, place), place < puzzle.ways.size
  require puzzle.has_extended(next, from, place, puzzle.ways.size)
  claim any to in next { rival.is_matched_by(to, place + 1) }

  rival_may_go(puzzle, rival, from, place)
  turn = rival.turns[place]
  choices = puzzle.ways[turn.listed]
  before = rival.queue.kept_before(rival.turns, place)
  after = rival.queue.kept_before(rival.turns, place + 1)
  prove every way in choices {
    if changes_between(before, way, after)
        <= figures.changes_in(rival.queue.patches_of(turn), turn.order) {
      any to in next { rival.is_matched_by(to, place + 1) }
    }
  } by {
    a_cheapest_way_is_as_good(choices, way, from.needle, after)
    prove every other in choices {
      every to in next {
        if changes_between(from.needle, other, after) <= changes_between(from.needle, way, after)
            and is_next_turn(from, turn.listed, other, to) {
          rival.is_matched_by(to, place + 1)
        }
      }
    } by {
      turn_keeps_up(rival, place, from, way, other, to)
    }
  }
}

proof fn layer_keeps_up(puzzle: Puzzle, kept: [Progress], place: Size, next: [Progress]) {
  require puzzle.follows_all(kept, place), place < puzzle.ways.size
  require every from in kept { puzzle.has_extended(next, from, place, puzzle.ways.size) }
  claim puzzle.follows_all(next, place + 1)

  prove every rival: Rival {
    every from in kept {
      if puzzle.allows(rival) and rival.is_matched_by(from, place) {
        any to in next { rival.is_matched_by(to, place + 1) }
      }
    }
  } by {
    some_turn_keeps_up(puzzle, rival, from, place, next)
  }
}
