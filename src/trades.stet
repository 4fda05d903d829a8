// Puts neighboring turns back in listed order wherever that costs no thread change. A search that
// had to leave orders out may have had them trade places for nothing.
part trades_ends

import ./design { Step, first_thread, is_change, last_thread, thread_changes }
import ./figures { first_color, last_color }
import ./queues { Queue, Sewing, swapped }
import ./schedules { Schedule, as_sewn }
import ./turns { Pick }
import ./ways { Way, own_order_way }

// All that a turn's neighbors can tell of it: the threads that it begins and ends with.
pub data Ends { listed: Size, first: Text?, last: Text? }

pub fn Ends.of(listed: Size, steps: [Step]) -> Ends {
  Ends { listed, first: first_thread(steps), last: last_thread(steps) }
}

pub fn ends_of(ways: [List<Way>], pick: Pick) -> Ends {
  Ends.of(pick.listed, ways[pick.listed][pick.way])
}

// The changes before, between and after two turns.
fn changes_around(before: Str?, earlier: Ends, later: Ends, after: Str?) -> Int {
  Int(is_change(before, earlier.first))
    + Int(is_change(earlier.last, later.first))
    + Int(is_change(later.last, after))
}

// Whether the turn at `place` comes after one that was listed later, though that saves no change.
fn is_needless(needle: Text?, turns: [Ends], place: Size) -> Bool {
  (some(earlier), some(later)) = (turns.get(place - 1), turns.get(place)) else return false
  before = if place == 1 { needle } else { turns[place - 2].last }
  after = turns.get(place + 1)?.first
  earlier.listed > later.listed
    and changes_around(before, later, earlier, after)
      <= changes_around(before, earlier, later, after)
}

// No turn may need more changes than its design's own order would, from the same needle. One that
// does takes that order, which saves at least the one change that it might cost the next turn.
fn suit_to_needle(ways: [List<Way>], needle: Text?, edit picks: [Pick]) {
  var threaded = needle
  for edit pick in picks {
    choices = ways[pick.listed]
    own_changes = thread_changes(choices[own_order_way], threaded)
    if thread_changes(choices[pick.way], threaded) > own_changes { pick.way = own_order_way }
    threaded = last_thread(choices[pick.way])
  }
}

// `ways` has each design's ways, as `ways.find` gives them. A swap can't make a turn too late,
// since the one that goes back was listed after the one whose place it takes.
pub fn undo_needless(ways: [List<Way>], needle: Text?, take picks: List<Pick>) -> List<Pick> {
  claim are_settled(needle, result.map(pick => ends_of(ways, pick)))

  // This ends, since each swap leaves one pair of designs fewer out of listed order, and
  // `suit_to_needle` never moves a turn. So n turns take at most n * (n - 1) / 2 swaps.
  loop {
    turns = picks.map(pick => ends_of(ways, pick))
    var place = 1
    while place < turns.size and not is_needless(needle, turns, place) { place += 1 }
    if place >= turns.size { return picks }

    picks.swap(place - 1, place)
    suit_to_needle(ways, needle, edit picks)
  }
}
