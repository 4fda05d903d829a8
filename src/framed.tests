import ./rules
import ./sketches { Sketch, Thread, all_orders, all_overlaps, count_changes, sketched, stacks }

fn search_between(before: Text?, patches: Design, after: Text?) -> Found {
  fewest_between(patches, all_overlaps(patches), before, after, search.default_effort)
}

fn step_colors(before: Text?, words: [Str], after: Text?) -> Text {
  search_between(before, stacks(words), after).steps.map(step => step.color).join("")
}

test "an order begins and ends with the colors around it, if it can" {
  expect step_colors("b", ["r", "g", "b"], "r") == "bgr"
  expect step_colors("b", ["r", "g", "b"], none) == "brg"
  expect step_colors(none, ["r", "g", "b"], "r") == "gbr"
  expect step_colors("b", ["rgb"], "r") == "rgb"
}

test "one more step is worth it if it saves a change at both ends" {
  expect step_colors(none, ["rg", "gr", "rb", "br"], none) == "rgbr"
  expect step_colors("g", ["rg", "gr", "rb", "br"], "b") == "gbrgb"
}

test "no order needs fewer changes between two threads than the one that's found" (
  first: Sketch,
  rest: List<Sketch>,
  from: Thread?,
  to: Thread?,
) {
  patches = sketched([first] + rest.first_items(5))
  (before, after) = (from.map(thread => "{thread.name}"), to.map(thread => "{thread.name}"))
  found = search_between(before, patches, after)
  orders = all_orders(patches)
  expect found.is_fewest and orders.has(design.sewing_order(found.steps))
  expect rules.check_own_colors(patches, found.steps) and rules.check_no_wasted_step(found.steps)

  costs = orders.map(order => {
    var colors = order.map(index => patches[index].color)
    if before is some(color) { colors.insert(0, color) }
    if after is some(color) { colors.push(color) }
    count_changes(colors)
  })

  expect costs.min() == changes_between(before, found.steps, after)
}
