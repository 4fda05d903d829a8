// Small designs for tests. They have few colors and little room, so patches often overlap.
import random
import ./design { Cell, Design, Patch, Step }
import ./planner
import ./queue_planner
import ./queues { Queue }
import ./surveys { survey_each }

pub type Thread = red | green | blue | gold
pub type Offset = Int where 0 <= it <= 4
pub type Side = Int where 1 <= it <= 2
pub data Sketch { thread: Thread, x: Offset, y: Offset, width: Side, height: Side }

pub fn rectangle(color: Str, x: Int, y: Int, width: Int = 1, height: Int = 1) -> Patch {
  cells = List.filled_by(width * height, at => Cell { x: x + at % width, y: y + at / width })
  Patch { name: "box", color, cells: Frozen.of(cells) }
}

pub fn sketched(sketches: [Sketch]) -> List<Patch> {
  sketches.map(each => rectangle(each.thread.name, each.x, each.y, each.width, each.height))
}

pub fn share_a_cell(a: Patch, b: Patch) -> Bool { a.cells.any(cell => b.cells.has(cell)) }

// For each patch, every earlier one that it overlaps.
pub fn all_overlaps(patches: [Patch]) -> List<List<Size>> {
  List.filled_by(patches.size, upper => {
    var lower = List<Size>()
    for index in 0..upper {
      if share_a_cell(patches[index], patches[upper]) { lower.push(index) }
    }

    lower
  })
}

// A design that's larger than generated ones tend to be, and the same for the same seed.
pub fn scattered(seed: u64, count: Size, colors: Int, room: Int) -> List<Patch> {
  var rng = random.new(seed)
  List.filled_by(count, _ => {
    rectangle("color{rng.below(colors)}", rng.below(room), rng.below(room), 2, 2)
  })
}

// The design's own order, as the old module is meant to give it.
pub fn own_order(patches: [Patch]) -> List<Step> {
  var steps = List<Step>()
  for index, patch in patches {
    if steps.last()?.color != patch.color { steps.push(Step { color: patch.color, patches: [] }) }
    steps[steps.size - 1].patches.push(index)
  }

  steps
}

// Each word is a stack of patches on one cell, from the bottom up, with a letter for each color.
pub fn stacks(words: [Str]) -> List<Patch> {
  var patches = List<Patch>()
  for x, word in words {
    for color in word.chars { patches.push(rectangle("{color}", x, 0)) }
  }

  patches
}

// Each design is written as its stacks, with spaces between them.
pub fn queue_of(designs: [Str], needle: Text? = none, wait: Size = 99) -> Queue {
  Queue { designs: designs.map(each => Design(stacks(each.words().list()))), needle, wait }
}

// These two plan as the command does, with the real Python's answers.
pub fn plan_alone(patches: [Patch]) -> planner.Outcome {
  planner.reorder(patches, survey_each([patches])[0])
}

pub fn plan_queue(queue: Queue) -> queue_planner.Outcome {
  queue_planner.reorder(queue, survey_each(queue.designs))
}

// Every order of the numbers below `count` in which each may follow those before it.
pub fn orders_where(count: Size, may_follow: fn([Size], Size) -> Bool) -> List<List<Size>> {
  var orders: List<List<Size>> = [[]]
  for _ in 0..count {
    var longer = List<List<Size>>()
    for order in orders {
      for next in 0..count {
        if not order.has(next) and may_follow(order, next) { longer.push(order + [next]) }
      }
    }

    orders = longer
  }

  orders
}

// Every order that keeps the overlaps.
pub fn all_orders(patches: [Patch]) -> List<List<Size>> {
  beneath = all_overlaps(patches)
  orders_where(patches.size, (sewn, next) => beneath[next].all(lower => sewn.has(lower)))
}

pub fn count_changes(colors: [Text]) -> Int {
  var changes = 0
  for at in 1..colors.size { changes += Int(colors[at - 1] != colors[at]) }
  changes
}
