// Reorders each run of a finished plan, so that it's sewn from the design's middle outward. No
// patch leaves its run, so this can't add a thread change.
import ./design { Patch, Run }
import ./middle
import ./overlaps
import ./plan { Plan }
import ./regroup { same_threadings }

// The same colors and the same patches in each step, in whatever order.
pub spec fn same_steps(first: [Run], second: [Run]) -> Bool {
  same_threadings(first, second)
    and every at in 0..first.size { is_permutation(first[at].patches, second[at].patches) }
}

// Nothing differs but the order inside each step of the new order.
pub spec fn keeps_steps(plan: Plan, usual: Plan) -> Bool {
  plan.patches == usual.patches
    and plan.old_runs == usual.old_runs
    and plan.needle == usual.needle
    and same_steps(plan.new_runs, usual.new_runs)
}

// Always goes on to the nearest patch that has nothing left to sew beneath it.
fn nearest_first(
  members: [Size],
  distances: [i128],
  beneath: [List<Size>],
  edit is_sewn: List<Bool>,
) -> List<Size> {
  claim is_permutation(result, members)

  var order = List<Size>(), left = members.sorted_by(index => (distances[index], index))
  while not left.is_empty() {
    invariant is_permutation(order + left, members)

    at = left.find_where(index => beneath[index].all(lower => is_sewn[lower]))
      else panic("a Plan keeps its overlaps, so the earliest patch that's left is always free")
    next = left.remove(at)
    is_sewn[next] = true
    order.push(next)
  }

  order
}

pub fn runs_for(plan: Plan) -> List<Run> {
  claim same_steps(result, plan.new_runs)

  distances = middle.distances(plan.patches)

  // These come from the cells, so that an overlap which Python missed can't fail a plan that has
  // already passed its checks.
  beneath = overlaps.directly_beneath(plan.patches)

  var runs = List<Run>(), is_sewn = List.filled(plan.patches.size, false)
  for run in plan.new_runs {
    patches = nearest_first(run.patches, distances, beneath, edit is_sewn)
    runs.push(Run { color: run.color, patches })
  }

  runs
}
