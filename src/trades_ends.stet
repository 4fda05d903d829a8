// Why it's enough to look at the ends of four turns: swapping two neighbors leaves every other
// change in the queue as it was.
part of trades

// No list that code can hold has more than 2^48 items.
pub spec fn are_settled(needle: Text?, turns: [Ends]) -> Bool {
  turns.size <= 1 << 48 and every place in 1..turns.size { not is_needless(needle, turns, place) }
}

spec fn ends_in(queue: Queue, turn: Sewing) -> Ends {
  patches = queue.patches_of(turn)
  Ends {
    listed: turn.listed,
    first: first_color(patches, turn.order),
    last: last_color(patches, turn.order),
  }
}

// What the swap at `place` adds to the changes in the first `count` turns.
proof fn swap_is_local(queue: Queue, turns: [Sewing], place: Int, count: Int) {
  require 1 <= place < turns.size, 0 <= count <= turns.size, count != place

  spec earlier = ends_in(queue, turns[place - 1])
  spec later = ends_in(queue, turns[place])
  spec before = queue.needle_after(turns, place - 1)
  spec after = if count > place + 1 { ends_in(queue, turns[place + 1]).first } else { none }
  claim queue.changes_after(swapped(turns, place), count) - queue.changes_after(turns, count)
    == if count < place {
      0
    } else {
      changes_around(before, later, earlier, after) - changes_around(before, earlier, later, after)
    }

  decreases count

  if count == place + 1 {
    swap_is_local(queue, turns, place, place - 1)
  } else if count > 0 {
    swap_is_local(queue, turns, place, count - 1)
  }
}

pub proof fn settled_turns_trade_only_to_save(schedule: Schedule, ends: [Ends]) {
  require are_settled(schedule.queue.needle, ends), ends.size == schedule.turns.size
  require every place, turn in schedule.turns {
    ends[place] == Ends.of(turn.listed, turn.plan.new_steps)
  }

  claim schedule.queue.trades_only_to_save(as_sewn(schedule.turns))

  queue = schedule.queue
  turns = as_sewn(schedule.turns)
  prove every place in 0..turns.size { ends[place] == ends_in(queue, turns[place]) } by {
    plan = schedule.turns[place].plan
    figures.each_step_is_a_change(plan.patches, plan.new_steps)
  }

  prove every place in 1..turns.size {
    turns[place - 1].listed <= turns[place].listed
      or queue.changes_for(swapped(turns, place)) > queue.changes_for(turns)
  } by {
    swap_is_local(queue, turns, place, turns.size)
  }
}
