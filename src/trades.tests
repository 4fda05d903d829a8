import random
import ./design { Design }
import ./sketches { count_changes, own_order, queue_of, scattered }
import ./surveys { survey_each }

fn ways_of(queue: Queue) -> List<List<Way>> {
  surveys = survey_each(queue.designs)
  List.filled_by(surveys.size, listed => ways.find(queue, listed, surveys[listed]).all)
}

fn picks_of(pairs: [(Int, Int)]) -> List<Pick> {
  pairs.map(((listed, way)) => Pick { listed, way })
}

test "turns go back to their listed order, apart from a trade that saves a change" {
  all = ways_of(queue_of(["bc", "ab", "x", "y", "z"]))
  expect undo_needless(all, none, picks_of([(1, 0), (0, 0), (4, 0), (3, 0), (2, 0)]))
    == picks_of([(1, 0), (0, 0), (2, 0), (3, 0), (4, 0)])
}

test "a turn that's put back takes its own order, if that now needs fewer changes" {
  all = ways_of(queue_of(["a b", "ac"], needle: "a"))
  expect all[0][1].map(step => step.color) == ["b", "a"]
  expect undo_needless(all, "a", picks_of([(1, 0), (0, 1)])) == picks_of([(0, 0), (1, 0)])
}

fn changes_by_model(needle: Text?, all: [List<Way>], picks: [Pick]) -> Int {
  colors = picks.flat_map(pick => all[pick.listed][pick.way].map(step => step.color))
  count_changes(if needle is some(color) { [color] + colors } else { colors })
}

test "any turns end up with no needless trade, no more changes and no longer wait" {
  seed = each(0..200)
  var rng = random.new(seed)
  designs = List.filled_by(2 + rng.below(8), at => {
    Design(scattered(u64(10 * seed + at), 1 + rng.below(5), 4, 4))
  })

  queue = Queue { designs, needle: if seed % 2 == 0 { "color0" } else { none }, wait: 0 }
  all = ways_of(queue)
  var given = List.filled_by(all.size, listed => Pick { listed, way: rng.below(all[listed].size) })
  rng.shuffle(edit given)
  suit_to_needle(all, queue.needle, edit given)

  picks = undo_needless(all, queue.needle, given)
  changes = changes_by_model(queue.needle, all, picks)
  expect changes <= changes_by_model(queue.needle, all, given)
  for place in 1..picks.size {
    var other = copy picks
    other.swap(place - 1, place)
    expect picks[place - 1].listed < picks[place].listed
      or changes_by_model(queue.needle, all, other) > changes
  }

  wait = List.filled_by(given.size, place => place - given[place].listed).max() else 0
  expect Queue { ..queue, wait }.check_fair(picks.map(pick => pick.listed))

  var needle = queue.needle
  for pick in picks {
    way = all[pick.listed][pick.way]
    expect changes_by_model(needle, all, [pick])
      <= changes_by_model(needle, all, [Pick { ..pick, way: own_order_way }])
    needle = way[way.size - 1].color
  }
}
