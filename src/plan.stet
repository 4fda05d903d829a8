// A design with its old order and its new one. Python's answers and the search aren't proved, so
// they're checked here, and the claims say that no Plan can skip the checks.
import ./design { Patch, Run, thread_changes }
import ./rules {
  is_old_order, keeps_overlaps, sews_each_once, uses_own_colors, wastes_no_threading,
}

pub type Plan {
  pub readonly patches: List<Patch>,
  pub readonly old_runs: List<Run>,
  pub readonly new_runs: List<Run>,

  // The color that's threaded when the new order begins.
  pub readonly needle: Text?,
}
  claim is_old_order(@patches, @old_runs)
  claim sews_each_once(@patches, @new_runs.flat_map(run => run.patches))
  claim uses_own_colors(@patches, @new_runs)
  claim keeps_overlaps(@patches, @new_runs.flat_map(run => run.patches))
  claim thread_changes(@new_runs, @needle) <= thread_changes(@old_runs, @needle)
  claim wastes_no_threading(@new_runs)

pub table BrokenRule | message: LogLine {
  old_order          | "the old Python module didn't return the design's own order"
  each_once          | "the new order doesn't sew every patch exactly once"
  own_colors         | "the new order sews a patch in the wrong color"
  overlaps           | "the new order swaps two patches that overlap"
  no_more_changes    | "the new order needs more thread changes than the old one"
  wasted_threading   | "the new order threads the needle for nothing"
  fair_turns         | "the new order doesn't give each design one turn, as soon as --wait asks"
  worse_than_alone   | "the new order needs more thread changes than planning each design alone"
}

pub fn Plan.checked(
  patches: [Patch],
  old_runs: [Run],
  new_runs: [Run],
  needle: Text? = none,
) -> Plan {
  claim if succeeds {
    result.patches == patches
      and result.old_runs == old_runs
      and result.new_runs == new_runs
      and result.needle == needle
  }

  // Orders that follow the rules are never refused.
  spec new_order = new_runs.flat_map(run => run.patches)
  claim succeeds
    == (is_old_order(patches, old_runs)
      and sews_each_once(patches, new_order)
      and uses_own_colors(patches, new_runs)
      and keeps_overlaps(patches, new_order)
      and thread_changes(new_runs, needle) <= thread_changes(old_runs, needle)
      and wastes_no_threading(new_runs))

  order = design.sewing_order(new_runs)
  if not rules.check_old_order(patches, old_runs) { fail BrokenRule.old_order }
  if not rules.check_each_once(patches, order) { fail BrokenRule.each_once }
  if not rules.check_own_colors(patches, new_runs) { fail BrokenRule.own_colors }
  if not rules.check_overlaps(patches, order) { fail BrokenRule.overlaps }
  if thread_changes(new_runs, needle) > thread_changes(old_runs, needle) {
    fail BrokenRule.no_more_changes
  }

  if not rules.check_threadings(new_runs) { fail BrokenRule.wasted_threading }
  Plan { patches: copy patches, old_runs: copy old_runs, new_runs: copy new_runs, needle }
}
