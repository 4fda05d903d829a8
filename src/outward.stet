// Reorders each run of a finished plan, so that it's sewn from the design's middle outward. No
// patch leaves its run, so this can't add a thread change.
import ./design { Patch, Run }
import ./middle
import ./overlaps
import ./plan { Plan }

// Always goes on to the nearest patch that has nothing left to sew beneath it.
fn nearest_first(
  members: [Size],
  distances: [i128],
  beneath: [List<Size>],
  edit is_sewn: List<Bool>,
) -> List<Size> {
  var order = List<Size>(), left = members.sorted_by(index => (distances[index], index))
  while not left.is_empty() {
    at = left.find_where(index => beneath[index].all(lower => is_sewn[lower]))
      else panic("a Plan keeps its overlaps, so the earliest patch that's left is always free")
    next = left.remove(at)
    is_sewn[next] = true
    order.push(next)
  }

  order
}

pub fn runs_for(plan: Plan) -> List<Run> {
  distances = middle.distances(plan.patches)

  // These come from the cells, so that an overlap which Python missed can't fail a plan that has
  // already passed its checks.
  beneath = overlaps.directly_beneath(plan.patches)

  var runs = List<Run>(), is_sewn = List.filled(plan.patches.size, false)
  for run in plan.new_runs {
    patches = nearest_first(run.patches, distances, beneath, edit is_sewn)
    runs.push(Run { color: run.color, patches })
  }

  runs
}
