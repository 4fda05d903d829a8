// Takes a design through the old module, the search, the shorter jumps and the checks.
//
// If Python exits, crashes or gives an answer of the wrong type, its call panics. So each call is
// isolated, which turns that into a failure.
import tasks
import ./design { Patch, Step }
import ./figures
import ./lengths { jump_length }
import ./old_module { OldModule }
import ./outward
import ./overlaps
import ./plan { BrokenRule, Plan }
import ./regroup
import ./rules
import ./search

// `is_fewest` means that no order needs fewer thread changes.
pub data Outcome { plan: Plan, is_fewest: Bool }

pub data ImpossibleOverlaps {}

// What Python says of a design. `reported` is its overlaps, which have yet to be checked.
pub type Answers { old_steps: List<Step>, reported: List<List<Size>> }

pub fn ask_python(patches: [Patch]) -> Answers {
  old_steps = tasks.isolated(() => OldModule.merge_neighbors(patches.map(patch => patch.color)))
  if not rules.check_old_order(patches, old_steps) { fail BrokenRule.old_order }

  reported = tasks.isolated(() => OldModule.find_overlaps(old_module.pieces_of(patches)))
  Answers { old_steps, reported }
}

// A design with Python's answers, and the steps that it gets alone, before their jumps are
// shortened.
pub type Survey {
  pub readonly old_steps: List<Step>,
  pub readonly beneath: List<List<Size>>,
  pub readonly alone: search.Found,
}

pub spec fn Survey.is_for(self, patches: [Patch]) -> Bool {
  overlaps.are_real(patches, @beneath)
    and if @alone.is_fewest { figures.no_order_needs_fewer(patches, @alone.steps.size - 1) }
}

// Returns none if an overlap isn't real.
pub fn Survey.from_answers(patches: [Patch], answers: Answers) -> Survey? {
  claim if result is some(survey) { survey.is_for(patches) }

  Answers { old_steps, reported } = answers
  if not overlaps.check_real(patches, reported) { return none }

  beneath = overlaps.only_direct(patches, reported)
  var alone = search.fewest_changes(patches, beneath)

  // If no thread change is saved, starting from the old order keeps the jumps from getting longer.
  if alone.steps.size >= old_steps.size { alone.steps = old_steps }
  Survey { old_steps, beneath, alone }
}

pub fn Survey.of(patches: [Patch]) -> Survey {
  claim if succeeds { result.is_for(patches) }

  Survey.from_answers(patches, ask_python(patches)) else fail ImpossibleOverlaps {}
}

pub fn reorder(patches: [Patch]) -> Outcome {
  claim if succeeds {
    result.plan.patches == patches and result.plan.needle is none
  }

  // This is about every order of the design's cells, whatever overlaps Python reported.
  claim if succeeds and result.is_fewest {
    figures.no_order_needs_fewer(patches, design.thread_changes(result.plan.new_steps))
  }

  // If no thread change is saved, the jumps are no longer than the old order's.
  claim if succeeds and result.plan.new_steps.size == result.plan.old_steps.size {
    jump_length(patches, result.plan.new_steps) <= jump_length(patches, result.plan.old_steps)
  }

  Survey { old_steps, beneath, alone } = Survey.of(patches)
  new_steps = regroup.shorten_jumps(patches, beneath, alone.steps)
  Outcome { plan: Plan.checked(patches, old_steps, new_steps), is_fewest: alone.is_fewest }
}

// The same steps, each sewn from the middle outward.
pub fn Outcome.sewn_outward(self) -> Outcome {
  claim if succeeds {
    outward.keeps_steps(result.plan, @plan) and result.is_fewest == @is_fewest
  }

  claim if succeeds {
    outward.each_goes_outward(result.plan.patches, result.plan.new_steps)
  }

  // It never costs a thread change.
  claim if succeeds {
    design.thread_changes(result.plan.new_steps, result.plan.needle)
      == design.thread_changes(@plan.new_steps, @plan.needle)
  }

  plan = Plan.checked(@plan.patches, @plan.old_steps, outward.steps_for(@plan), @plan.needle)
  Outcome { plan, is_fewest: @is_fewest }
}
