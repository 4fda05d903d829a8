// Reorders each step of a finished plan, so that it's sewn from the design's middle outward. No
// patch leaves its step, so this can't add a thread change.
import ./design { Patch, Step, same_step_colors }
import ./middle { distance_of }
import ./overlaps { overlap }
import ./plan { Plan }

// The same colors and the same patches in each step, in whatever order.
pub spec fn same_steps(first: [Step], second: [Step]) -> Bool {
  same_step_colors(first, second)
    and every at in 0..first.size { is_permutation(first[at].patches, second[at].patches) }
}

// Nothing differs but the order inside each step of the new order.
pub spec fn keeps_steps(plan: Plan, usual: Plan) -> Bool {
  plan.patches == usual.patches
    and plan.old_steps == usual.old_steps
    and plan.needle == usual.needle
    and same_steps(plan.new_steps, usual.new_steps)
}

// Of two patches that are equally near, the one with the lower number goes first.
pub spec fn is_nearer(patches: [Patch], first: Size, second: Size) -> Bool {
  distance_of(patches, first) < distance_of(patches, second)
    or (distance_of(patches, first) == distance_of(patches, second) and first <= second)
}

// A patch only comes after a farther one if, at that point, one beneath it had yet to be sewn.
pub spec fn goes_outward(patches: [Patch], order: [Size]) -> Bool {
  every later in 0..order.size {
    every earlier in 0..later {
      is_nearer(patches, order[earlier], order[later]) or any between in earlier..later {
        order[between] < order[later] and overlap(patches, order[between], order[later])
      }
    }
  }
}

pub spec fn each_goes_outward(patches: [Patch], steps: [Step]) -> Bool {
  every step in steps { goes_outward(patches, step.patches) }
}

// These two stand for `is_nearer` and `overlap`, in terms of the lists that the code works from.
spec fn is_in_turn(distances: [i128], first: Size, second: Size) -> Bool {
  first < distances.size
    and second < distances.size
    and (distances[first] < distances[second]
      or (distances[first] == distances[second] and first <= second))
}

spec fn lies_beneath(beneath: [List<Size>], lower: Size, upper: Size) -> Bool {
  upper < beneath.size and beneath[upper].has(lower)
}

// Always goes on to the nearest patch that has nothing left to sew beneath it.
fn nearest_first(
  members: [Size],
  distances: [i128],
  beneath: [List<Size>],
  edit is_sewn: List<Bool>,
) -> List<Size> {
  proved require beneath.size == distances.size
  claim is_permutation(result, members)
  claim every later in 0..result.size {
    every earlier in 0..later {
      is_in_turn(distances, result[earlier], result[later])
        or any between in earlier..later { lies_beneath(beneath, result[between], result[later]) }
    }
  }

  var order = List<Size>(), left = members.sorted_by(index => (distances[index], index))
  while not left.is_empty() {
    invariant is_permutation(order + left, members)
    invariant every later in 0..left.size {
      every earlier in 0..later { is_in_turn(distances, left[earlier], left[later]) }
    }

    // A patch that was passed over is still waiting for one beneath it, or that has been sewn
    // since.
    invariant every index in left {
      every earlier in 0..order.size {
        is_in_turn(distances, order[earlier], index)
          or (index < beneath.size and any lower in beneath[index] { is_sewn.get(lower) == false })
          or any between in earlier..order.size { lies_beneath(beneath, order[between], index) }
      }
    }

    at = left.find_where(index => beneath[index].all(lower => is_sewn[lower]))
      else panic("a Plan keeps its overlaps, so the earliest patch that's left is always free")
    next = left.remove(at)
    is_sewn[next] = true
    order.push(next)
  }

  order
}

pub fn steps_for(plan: Plan) -> List<Step> {
  claim same_steps(result, plan.new_steps)
  claim each_goes_outward(plan.patches, result)

  distances = middle.distances(plan.patches)

  // These come from the cells, so that an overlap which Python missed can't fail a plan that has
  // already passed its checks.
  beneath = overlaps.directly_beneath(plan.patches)

  var steps = List<Step>(), is_sewn = List.filled(plan.patches.size, false)
  for step in plan.new_steps {
    patches = nearest_first(step.patches, distances, beneath, edit is_sewn)
    steps.push(Step { color: step.color, patches })
  }

  steps
}
