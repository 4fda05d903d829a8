// Takes a design through the old module, the search, the shorter jumps and the checks.
import ./design { Patch }
import ./jumps
import ./old_module { OldModule }
import ./plan { Plan }
import ./search

// `is_fewest` means that no order needs fewer thread changes.
pub data Outcome { plan: Plan, is_fewest: Bool }

pub data ImpossibleOverlaps {}

fn find_overlaps(patches: [Patch]) -> List<List<Size>> {
  beneath = OldModule.find_overlaps(patches)
  if beneath.size != patches.size { fail ImpossibleOverlaps {} }
  for upper, lower in beneath {
    if lower.any(index => index >= upper) { fail ImpossibleOverlaps {} }
  }

  beneath
}

pub fn reorder(patches: [Patch]) -> Outcome {
  claim if succeeds { result.plan.patches == patches }

  old_runs = OldModule.merge_neighbors(patches)
  beneath = find_overlaps(patches)
  found = search.fewest_changes(patches, beneath)
  new_runs = found.runs.map(run => jumps.shorten(patches, beneath, run))
  Outcome { plan: Plan.checked(patches, old_runs, new_runs), is_fewest: found.is_fewest }
}
