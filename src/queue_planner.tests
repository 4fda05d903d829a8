import random
import ./design { Design }
import ./lengths
import ./sketches {
  Sketch, Thread, all_orders, count_changes, orders_where, plan_alone, plan_queue, queue_of,
  rectangle, scattered, sketched,
}

fn step_colors(queue: Queue) -> List<Text> {
  plan_queue(queue).schedule.turns.map(turn => turn.plan.new_steps.map(step => step.color).join(""))
}

test "a design ends with the thread that the next one needs" {
  expect step_colors(queue_of(["r w", "rb"])) == ["wr", "rb"]
}

test "a turn takes a step more than its old order if that saves the queue a change" {
  queue = queue_of(["xg", "r", "by"], wait: 0)
  dots = [("r", 0), ("r", 2), ("g", 0), ("g", 1), ("b", 2), ("b", 3), ("r", 1), ("r", 3)]
  var designs = copy queue.designs
  designs[1] = dots.map(((color, x)) => rectangle(color, x, 0))
  expect step_colors(Queue { ..queue, designs }) == ["xg", "gbrgb", "by"]
}

// The fewest changes for these turns, found by trying every order of each design's patches after
// every thread that could be in the needle.
fn fewest_by_model(queue: Queue, listed_turns: [Size]) -> Int {
  var fewest = Map.of_pairs([(queue.needle, 0)])
  for listed in listed_turns {
    patches = queue.designs[listed]
    var next = Map<Text?, Int>()
    for order in all_orders(patches) {
      colors = order.map(index => patches[index].color)
      for needle, so_far in fewest {
        changes = so_far + Int(needle is not none and needle != colors[0]) + count_changes(colors)
        edit best = next.get_or_insert(colors[colors.size - 1], changes)
        best = min(best, changes)
      }
    }

    fewest = next
  }

  fewest.values().min() else panic("a design's own order is always allowed")
}

fn compare_with_model(queue: Queue) {
  Outcome { schedule, is_fewest } = plan_queue(queue)
  orders = orders_where(queue.designs.size, (done, next) => done.size <= next + queue.wait)
  costs = orders.map(order => fewest_by_model(queue, order))
  expect is_fewest and costs.min() == schedule.changes

  // The first of the orders is the listed one.
  if costs[0] == schedule.changes { expect schedule.turns.map(turn => turn.listed) == orders[0] }
}

type Sketches = List<Sketch> where 1 <= it.size <= 5
type Wait = Int where 0 <= it <= 4

test "a small queue gets the fewest changes, and only moves turns to save one" (
  drawn: List<Sketches>,
  thread: Thread?,
  wait: Wait,
) {
  designs = drawn.first_items(4).map(each => Design(sketched(each)))
  compare_with_model(Queue { designs, needle: thread.map(each => "{each.name}"), wait })
}

test "a small queue of crowded designs gets the fewest changes, and only moves turns to save one" {
  for seed in 0..300 {
    designs = List.filled_by(3, at => Design(scattered(u64(3 * seed + at), 6, 3 + seed % 5, 4)))
    needle: Text? = if seed % 2 == 0 { "color0" } else { none }
    compare_with_model(Queue { designs, needle, wait: seed % 3 })
  }
}

test "a queue that's too long to search in full still beats planning each design alone" {
  designs = List.filled_by(20, seed => Design(scattered(u64(seed), 16, 6, 8)))
  var colors: List<Text> = ["color0"]
  for patches in designs {
    colors.append(plan_alone(patches).plan.new_steps.map(step => step.color))
  }

  queue = Queue { designs, needle: "color0", wait: 20 }
  outcome = plan_queue(queue)
  expect changes_one_by_one(queue, surveys.survey_each(designs)) == count_changes(colors)
  expect not outcome.is_fewest and outcome.schedule.changes + 10 < count_changes(colors)
}

test "a queue of one design, with an empty needle, gets the plan that it gets alone" (
  first: Sketch,
  rest: List<Sketch>,
) {
  patches = sketched([first] + rest)
  outcome = plan_queue(Queue { designs: [patches], needle: none, wait: 0 })
  expect outcome.schedule.turns[0].plan == plan_alone(patches).plan
}

test "a queue that saves no thread change has no longer jumps than the old order" {
  for seed in 0..30 {
    designs = List.filled_by(3, at => Design(scattered(u64(3 * seed + at), 20, 3, 8)))
    queue = Queue { designs, needle: "color1", wait: 3 }

    // The first schedule's order has no changes left to save.
    sewn = plan_queue(queue).schedule.turns.map(turn => {
      Design(design.sewing_order(turn.plan.new_steps).map(index => turn.plan.patches[index]))
    })

    again = plan_queue(Queue { ..queue, designs: sewn }).schedule
    expect again.changes == again.queue.old_changes()
    for turn in again.turns {
      expect lengths.total_length(turn.plan.patches, turn.plan.new_steps)
        <= lengths.total_length(turn.plan.patches, turn.plan.old_steps)
    }
  }
}

// Each turn's design, and each step's color and patches, whatever their order within the step.
fn contents(outcome: Outcome) -> List<(Size, List<(Text, List<Size>)>)> {
  outcome.schedule.turns.map(turn => {
    (turn.listed, turn.plan.new_steps.map(step => (step.color, step.patches.sorted())))
  })
}

test "sewing outward changes only the order inside each step" (
  drawn: List<Sketches>,
  thread: Thread?,
  wait: Wait,
) {
  designs = drawn.first_items(4).map(each => Design(sketched(each)))
  usual = plan_queue(Queue { designs, needle: thread.map(each => "{each.name}"), wait })
  outcome = usual.sewn_outward()
  expect contents(outcome) == contents(usual)
  expect (outcome.schedule.changes, outcome.is_fewest) == (usual.schedule.changes, usual.is_fewest)
}

test "a pupil keeps their turn among samplers of many colors, if moving it saves nothing" {
  sampler = "a b c d e f g h i j k l m n o p q r s t u v w x y"
  class = List.filled_by(30, listed => if listed == 1 { "y" } else { sampler })
  schedule = plan_queue(queue_of(class, wait: each(0, 99))).schedule
  expect schedule.turns[1].listed == 1 and schedule.changes == 696
}

// The fewest changes for the listed turns, if no patches overlap. Each color of a design is then
// threaded once, and a design may begin with any of them and end with any other.
fn fewest_side_by_side(queue: Queue) -> Int {
  var fewest = Map.of_pairs([(queue.needle, 0)])
  for patches in queue.designs {
    colors = Set.of(patches.map(patch => patch.color))
    var next = Map<Text?, Int>()
    for needle, so_far in fewest {
      for first in colors {
        changes = so_far + Int(needle is not none and needle != first) + colors.size - 1
        for last in colors {
          if last == first and colors.size > 1 { continue }
          edit best = next.get_or_insert(last, changes)
          best = min(best, changes)
        }
      }
    }

    fewest = next
  }

  fewest.values().min() else panic("a design has a color")
}

test "a class whose patches don't overlap only moves turns if no plan for the listed ones is as good" {
  set_time_limit(120s)
  var rng = random.new(each(0..6))
  var colors = List.filled_by(40, number => "color{number}")
  designs = List.filled_by(30 - rng.below(3), _ => {
    rng.shuffle(edit colors)
    color_count = [1, 1, 2, 8, 25, 40][rng.below(6)]
    Design(List.filled_by(40, x => rectangle(colors[x % color_count], x, 0)))
  })

  queue = Queue { designs, needle: if rng.below(2) == 0 { colors[0] } else { none }, wait: 0 }
  as_listed = fewest_side_by_side(queue)
  expect plan_queue(queue).schedule.changes == as_listed

  moved = plan_queue(Queue { ..queue, wait: 1 + rng.below(30) }).schedule
  expect moved.changes <= as_listed
  expect moved.changes < as_listed or moved.turns.map(turn => turn.listed).is_sorted()
}
