import ./sketches { own_order, queue_of }

// Sews these designs in turn, each in its own order.
fn check_turns(queue: Queue, turns: [Size]) -> Schedule {
  Schedule.checked(queue, turns.map(listed => {
    steps = own_order(queue.designs[listed % queue.designs.size])
    Proposal { listed, old_steps: steps, new_steps: steps }
  }))
}

test "each turn begins with the thread that the last one left" {
  queue = queue_of(["gb", "rg", "w"], needle: "w")
  schedule = check_turns(queue, [2, 1, 0])
  expect schedule.turns.map(turn => turn.plan.needle else "") == ["w", "w", "g"]
  expect (queue.old_changes(), schedule.changes) == (5, 3)
}

test "every design gets exactly one turn" {
  queue = queue_of(["r", "r"])
  expect check_turns(queue, [0]) fails :fair_turns
  expect check_turns(queue, [1, 1]) fails :fair_turns
  expect check_turns(queue, [0, 2]) fails :fair_turns
  expect check_turns(queue, [0, 1, 1]) fails :fair_turns
}

test "a turn may come any number of places early, but only so many late" {
  queue = queue_of(["r", "r", "r"], wait: 1)
  expect check_turns(queue, [2, 0, 1]).changes == 0
  expect check_turns(queue, [1, 2, 0]) fails :fair_turns
}

test "turns that need more changes than the listed ones are refused" {
  expect check_turns(queue_of(["rg", "gb"]), [1, 0]) fails :no_more_changes
}
