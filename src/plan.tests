import ./sketches { rectangle }

fn red(patches: [Size]) -> Step { Step { color: "red", patches: copy patches } }
fn blue(patches: [Size]) -> Step { Step { color: "blue", patches: copy patches } }

// Only the first two patches overlap.
fn flags() -> List<Patch> {
  [rectangle("red", 0, 0, 2), rectangle("blue", 1, 0, 2), rectangle("red", 5, 0)]
}

fn check_new(steps: [Step]) -> Plan {
  Plan.checked(flags(), [red([0]), blue([1]), red([2])], steps)
}

fn check_old(steps: [Step]) -> Plan { Plan.checked(flags(), steps, [red([2, 0]), blue([1])]) }

test "an order that follows the rules is accepted" {
  expect check_new([red([2, 0]), blue([1])]).new_steps.size == 2
}

test "an order that breaks a rule is refused" {
  expect check_new([red([0]), blue([1])]) fails :each_once
  expect check_new([red([0, 2, 0]), blue([1])]) fails :each_once
  expect check_new([red([0, 2, 3]), blue([1])]) fails :each_once
  expect check_new([red([0]), blue([1, 2])]) fails :own_colors
  expect check_new([blue([1]), red([0, 2])]) fails :overlaps
  expect check_new([red([0]), blue([1]), red([2]), blue([])]) fails :no_more_changes
}

test "a step with nothing to sew, or of the color that's already threaded, is refused" {
  expect check_new([red([0, 2]), blue([1]), red([])]) fails :wasted_step
  expect check_new([blue([]), red([0, 2]), blue([1])]) fails :wasted_step
  expect check_new([red([0]), red([2]), blue([1])]) fails :wasted_step
}

test "an old order that's wrong, or looks worse than it is, is refused" {
  expect check_old([red([0]), blue([1])]) fails :old_order
  expect check_old([red([0, 2]), blue([1])]) fails :old_order
  expect check_old([blue([0]), red([1]), blue([2])]) fails :old_order
  expect check_old([red([0]), blue([1]), red([2]), blue([])]) fails :old_order

  twins = [rectangle("red", 0, 0), rectangle("red", 1, 0)]
  expect Plan.checked(twins, [red([0]), red([1])], [red([0, 1])]) fails :old_order
}

test "both orders' changes are counted from the needle" {
  dots = [rectangle("red", 0, 0), rectangle("blue", 2, 0)]
  own = [red([0]), blue([1])]
  swapped = [blue([1]), red([0])]
  expect Plan.checked(dots, own, swapped, "blue").needle == "blue"
  expect Plan.checked(dots, own, swapped, "red") fails :no_more_changes
}
