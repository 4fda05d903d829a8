import ./sketches { Sketch, orders_where, own_order, rectangle, share_a_cell, sketched }

// Reorders each step of the design's own order.
fn outward_steps(patches: [Patch]) -> List<List<Size>> {
  steps_for(Plan.checked(patches, own_order(patches), own_order(patches))).map(step => step.patches)
}

test "the nearest patch comes first, and the lower number wins a tie" {
  expect outward_steps([0, 2, 4, 6, 8].map(x => rectangle("red", x, 0))) == [[2, 1, 3, 0, 4]]
}

test "every step works outward from the whole design's middle" {
  dots = [("red", 0), ("red", 1), ("red", 2), ("blue", 9), ("blue", 8), ("red", 5)]
  expect outward_steps(dots.map(((color, x)) => rectangle(color, x, 0))) == [[2, 1, 0], [4, 3], [5]]
}

test "a near patch waits for a far one beneath it, and nothing else has to wait" {
  // The middle is at 5. The bar reaches it, but lies over the dot at 0.
  dots = [0, 10, 7].map(x => rectangle("red", x, 0))
  expect outward_steps(dots + [rectangle("red", 0, 0, 6)]) == [[2, 0, 3, 1]]
}

// The squared distance from the design's middle to the patch's nearest cell. Floats are exact for
// halves and quarters as small as these.
fn distance_by_model(patches: [Patch], index: Size) -> F64 {
  cells = patches.flat_map(patch => patch.cells)
  xs = cells.map(cell => F64(cell.x)).sorted()
  ys = cells.map(cell => F64(cell.y)).sorted()
  (x, y) = ((xs[0] + xs[xs.size - 1]) / 2.0, (ys[0] + ys[ys.size - 1]) / 2.0)
  patches[index].cells
    .map(cell => (F64(cell.x) - x).powi(2) + (F64(cell.y) - y).powi(2))
    .sorted()[0]
}

// Tries every order of a step that keeps its overlaps, and picks the one that starts nearest.
fn step_by_model(patches: [Patch], members: [Size]) -> List<Size> {
  allowed = orders_where(members.size, (done, next) => {
    done.all(at => {
      members[at] < members[next] or not share_a_cell(patches[members[at]], patches[members[next]])
    })
  })

  orders = allowed.map(order => order.map(at => members[at]))
  orders.min_by(order => order.map(index => (distance_by_model(patches, index), index)))
    else panic("the step's own order is allowed")
}

test "each step gets the best of the orders that keep its overlaps" (
  red: List<Sketch>,
  blue: List<Sketch>,
) {
  patches = sketched(
    red.first_items(5).map(each => Sketch { ..each, thread: :red })
      + blue.first_items(5).map(each => Sketch { ..each, thread: :blue })
  )

  expect outward_steps(patches)
    == own_order(patches).map(step => step_by_model(patches, step.patches))
}
