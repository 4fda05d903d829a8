// A queue is a list of designs that share the machine. These are the rules for sewing one, and what
// someone would count while doing so.
import ./design { Design, Patch, is_change }
import ./figures { changes_from, changes_in, first_color, last_color }
import ./rules { keeps_overlaps, sews_each_once }

// No design may be sewn more than `wait` places later than it's listed.
pub data Queue { designs: List<Design>, needle: Text?, wait: Size }

// `turns` has each design exactly once, and none of them too late.
pub spec fn is_fair(turns: [Size], count: Int, wait: Int) -> Bool {
  turns.size == count
    and (every listed in 0..count {
      any each in turns { each == listed }
    })
    and every place in 0..count {
      turns[place] < count
        and place <= turns[place] + wait
        and every earlier in 0..place { turns[earlier] != turns[place] }
    }
}

pub fn Queue.check_fair(self, turns: [Size]) -> Bool {
  claim result == is_fair(turns, @designs.size, @wait)

  if turns.size != @designs.size { return false }
  for place, listed in turns {
    if listed >= turns.size or place > listed + @wait or turns[..place].has(listed) { return false }
    if not turns.has(place) { return false }
  }

  true
}

// One turn at the machine: where its design is listed, and the order of its patches.
pub spec data Sewing { listed: Size, order: List<Size> }

pub spec fn Queue.patches_of(self, turn: Sewing) -> [Patch] {
  if turn.listed < @designs.size { @designs[turn.listed] } else { [] }
}

pub spec fn Queue.allows(self, turns: [Sewing]) -> Bool {
  is_fair(turns.map(turn => turn.listed), @designs.size, @wait) and every turn in turns {
    sews_each_once(@patches_of(turn), turn.order) and keeps_overlaps(@patches_of(turn), turn.order)
  }
}

// What's in the needle once the first `count` turns are over.
pub spec fn Queue.needle_after(self, turns: [Sewing], count: Int) -> Text? {
  turn = turns.get(count - 1) else return @needle
  last_color(@patches_of(turn), turn.order)
}

// The thread that stays in the needle for the start of the turn at `place`, if one does.
pub spec fn Queue.kept_before(self, turns: [Sewing], place: Int) -> Text? {
  turn = try turns.get(place)
  needle = @needle_after(turns, place)
  if needle == first_color(@patches_of(turn), turn.order) { needle } else { none }
}

// The changes in the first `count` turns, including those between them.
pub spec fn Queue.changes_after(self, turns: [Sewing], count: Int) -> Int {
  decreases count
  claim result >= 0

  turn = turns.get(count - 1) else return 0
  @changes_after(turns, count - 1)
    + changes_from(@needle_after(turns, count - 1), @patches_of(turn), turn.order)
}

pub spec fn Queue.changes_for(self, turns: [Sewing]) -> Int { @changes_after(turns, turns.size) }

// No order of turns and patches that follows the rules has fewer thread changes than this.
pub spec fn Queue.no_order_needs_fewer(self, changes: Int) -> Bool {
  every turns: List<Sewing> {
    if @allows(turns) { @changes_for(turns) >= changes }
  }
}

// The same turns, with the one at `place` sewn before the one that's ahead of it.
pub spec fn swapped(turns: [Sewing], place: Int) -> [Sewing] {
  if not 1 <= place < turns.size { return turns }
  turns[..place - 1] + [turns[place], turns[place - 1]] + turns[place + 1..]
}

// Two neighboring turns are only out of listed order if swapping them would cost a change.
pub spec fn Queue.trades_only_to_save(self, turns: [Sewing]) -> Bool {
  every place in 1..turns.size {
    turns[place - 1].listed <= turns[place].listed
      or @changes_for(swapped(turns, place)) > @changes_for(turns)
  }
}

spec fn first_numbers(count: Size) -> [Size] { range_list(0, count).map(number => Size(number)) }

// The designs as listed, each in its own order.
pub spec fn Queue.old_order(self) -> [Sewing] {
  range_list(0, @designs.size).map(listed => {
    Sewing { listed, order: first_numbers(@designs[listed].size) }
  })
}

fn own_changes(patches: Design) -> Int {
  claim result == changes_in(patches, first_numbers(patches.size))

  var changes = 0
  for index in 1..patches.size {
    invariant changes == changes_in(patches, first_numbers(patches.size)[..index])

    changes += Int(patches[index - 1].color != patches[index].color)
  }

  changes
}

pub fn Queue.old_changes(self) -> Int {
  claim result == @changes_for(@old_order())

  var changes = 0, needle = @needle
  for listed, patches in @designs {
    invariant changes == @changes_after(@old_order(), listed)
    invariant needle == @needle_after(@old_order(), listed)

    changes += Int(is_change(needle, patches[0].color)) + own_changes(patches)
    needle = patches[patches.size - 1].color
  }

  changes
}
