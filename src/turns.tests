import ./design { Step }
import ./sketches { Thread, count_changes, orders_where }

fn way_of(colors: [Text]) -> Way { colors.map(color => Step { color, patches: [] }) }

// Each design is written as its ways, with a letter for each step.
fn written(designs: [Str]) -> List<List<Way>> {
  designs.map(each => each.words().map(word => way_of(word.chars.map(color => "{color}"))))
}

fn turns_of(found: Found) -> List<Size> { found.picks.map(pick => pick.listed) }

test "turns move to hand on a thread, as far as they may wait" {
  chain = written(["cd", "ab", "bc"])
  expect turns_of(fewest_changes(chain, none, 2)) == [1, 2, 0]
  expect turns_of(fewest_changes(chain, none, 1)) == [0, 1, 2]
  expect turns_of(fewest_changes(chain, "b", 1)) == [2, 0, 1]
}

test "as few designs as possible trade places" {
  designs = written(["x", "ab", "bc", "y", "cd", "z"])
  expect turns_of(fewest_changes(designs, none, 9)) == [0, 1, 2, 4, 3, 5]
}

test "the first of a design's ways wins a tie" {
  expect fewest_changes(written(["ab ba", "cd dc"]), none, 9).picks.map(pick => pick.way) == [0, 0]
}

test "eight designs are searched in full, however little effort there is" {
  designs = written(List.filled(9, "ab ba"[..]))
  expect fewest_changes(designs[..8], none, 9, effort: 0).is_complete
  expect not fewest_changes(designs, none, 9, effort: 0).is_complete
}

type Threads = List<Thread> where 1 <= it.size <= 3
type Choices = List<Threads> where 1 <= it.size <= 2
type Wait = Int where 0 <= it <= 5

fn generated(designs: [Choices]) -> List<List<Way>> {
  designs.map(choices => choices.map(threads => way_of(threads.map(thread => "{thread.name}"))))
}

fn changes_by_model(ways: [List<Way>], picks: [Pick]) -> Int {
  var colors: List<Text> = ["red"]
  for pick in picks {
    colors.append(ways[pick.listed][pick.way].map(step => step.color))
  }

  // A generated way may have a color twice in a row, which still counts as two steps.
  count_changes(colors) + picks.sum(pick => {
    way = ways[pick.listed][pick.way]
    way.size - 1 - count_changes(way.map(step => step.color))
  })
}

test "no turns and ways need fewer changes" (designs: List<Choices>, wait: Wait) {
  ways = generated(designs.first_items(5))
  found = fewest_changes(ways, "red", wait)
  orders = orders_where(ways.size, (done, next) => done.size <= next + wait)
  expect found.is_complete and orders.has(turns_of(found))
  expect found.changes == changes_by_model(ways, found.picks)
  for order in orders {
    for bits in 0..(1 << ways.size) {
      picks = order.map(listed => Pick { listed, way: (bits >> listed) % ways[listed].size })
      expect changes_by_model(ways, picks) >= found.changes
    }
  }
}

test "even a hurried search only moves turns to save a change" (
  designs: List<Choices>,
  wait: Wait,
) {
  ways = generated(designs)
  found = fewest_changes(ways, "red", wait, effort: 0)
  as_listed = fewest_changes(ways, "red", 0)
  expect found.changes < as_listed.changes or found.picks == as_listed.picks
  expect turns_of(found).sorted() == turns_of(as_listed)
  for place, pick in found.picks { expect place <= pick.listed + wait }
}
