// A design with its old order and its new one. Python's answers and the search aren't proved, so
// they're checked here, and the claims say that no Plan can skip the checks.
import ./design { Patch, Step, thread_changes }
import ./rules { is_old_order, keeps_overlaps, sews_each_once, uses_own_colors, wastes_no_step }

pub type Plan {
  pub readonly patches: List<Patch>,
  pub readonly old_steps: List<Step>,
  pub readonly new_steps: List<Step>,

  // The color that's threaded when the new order begins.
  pub readonly needle: Text?,
}
  claim is_old_order(@patches, @old_steps)
  claim sews_each_once(@patches, @new_steps.flat_map(step => step.patches))
  claim uses_own_colors(@patches, @new_steps)
  claim keeps_overlaps(@patches, @new_steps.flat_map(step => step.patches))
  claim thread_changes(@new_steps, @needle) <= thread_changes(@old_steps, @needle)
  claim wastes_no_step(@new_steps)

pub table BrokenRule | message: LogLine {
  old_order          | "the old Python module didn't return the design's own order"
  each_once          | "the new order doesn't sew every patch exactly once"
  own_colors         | "the new order sews a patch in the wrong color"
  overlaps           | "the new order swaps two patches that overlap"
  no_more_changes    | "the new order needs more thread changes than the old one"
  wasted_step        | "the new order threads the needle for nothing"
  fair_turns         | "the new order doesn't give each design one turn, as soon as --wait asks"
  worse_than_alone   | "the new order needs more thread changes than planning each design alone"
}

pub fn Plan.checked(
  patches: [Patch],
  old_steps: [Step],
  new_steps: [Step],
  needle: Text? = none,
) -> Plan {
  claim if succeeds {
    result.patches == patches
      and result.old_steps == old_steps
      and result.new_steps == new_steps
      and result.needle == needle
  }

  // Orders that follow the rules are never refused.
  spec new_order = new_steps.flat_map(step => step.patches)
  claim succeeds
    == (is_old_order(patches, old_steps)
      and sews_each_once(patches, new_order)
      and uses_own_colors(patches, new_steps)
      and keeps_overlaps(patches, new_order)
      and thread_changes(new_steps, needle) <= thread_changes(old_steps, needle)
      and wastes_no_step(new_steps))

  order = design.sewing_order(new_steps)
  if not rules.check_old_order(patches, old_steps) { fail BrokenRule.old_order }
  if not rules.check_each_once(patches, order) { fail BrokenRule.each_once }
  if not rules.check_own_colors(patches, new_steps) { fail BrokenRule.own_colors }
  if not rules.check_overlaps(patches, order) { fail BrokenRule.overlaps }
  if thread_changes(new_steps, needle) > thread_changes(old_steps, needle) {
    fail BrokenRule.no_more_changes
  }

  if not rules.check_no_wasted_step(new_steps) { fail BrokenRule.wasted_step }
  Plan { patches: copy patches, old_steps: copy old_steps, new_steps: copy new_steps, needle }
}
