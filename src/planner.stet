// Takes a design from its survey through the shorter jumps and the checks.
import ./design { Patch }
import ./figures
import ./lengths { jump_length }
import ./outward
import ./plan { Plan }
import ./regroup
import ./surveys { Survey }

// `is_fewest` means that no order needs fewer thread changes.
pub data Outcome { plan: Plan, is_fewest: Bool }

pub fn reorder(patches: [Patch], survey: Survey) -> Outcome {
  proved require survey.is_for(patches)
  claim if succeeds {
    result.plan.patches == patches and result.plan.needle is none
  }

  // This is about every order of the design's cells, whatever overlaps Python reported.
  claim if succeeds and result.is_fewest {
    figures.no_order_needs_fewer(patches, design.thread_changes(result.plan.new_steps))
  }

  // If no thread change is saved, the jumps are no longer than the old order's.
  claim if succeeds and result.plan.new_steps.size == result.plan.old_steps.size {
    jump_length(patches, result.plan.new_steps) <= jump_length(patches, result.plan.old_steps)
  }

  Survey { old_steps, beneath, alone } = survey
  new_steps = regroup.shorten_jumps(patches, beneath, alone.steps)
  Outcome { plan: Plan.checked(patches, old_steps, new_steps), is_fewest: alone.is_fewest }
}

// The same steps, each sewn from the middle outward.
pub fn Outcome.sewn_outward(self) -> Outcome {
  claim if succeeds {
    outward.keeps_steps(result.plan, @plan) and result.is_fewest == @is_fewest
  }

  claim if succeeds {
    outward.each_goes_outward(result.plan.patches, result.plan.new_steps)
  }

  // It never costs a thread change.
  claim if succeeds {
    design.thread_changes(result.plan.new_steps, result.plan.needle)
      == design.thread_changes(@plan.new_steps, @plan.needle)
  }

  plan = Plan.checked(@plan.patches, @plan.old_steps, outward.steps_for(@plan), @plan.needle)
  Outcome { plan, is_fewest: @is_fewest }
}
