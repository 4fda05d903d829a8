// Writes what the class reads. The claims say that it describes the plan.
import unicode
import ./design { Patch, Run, thread_changes }
import ./drawing
import ./figures { Figures, changes_from }
import ./lengths
import ./picture { Finished }
import ./plan { Plan }
import ./planner { Outcome }

spec fn patch_line(patches: [Patch], index: Size) -> [u8] {
  patch = patches.get(index) else return []
  "     {patch.name} (patch {index + 1}), starting at {patch.cells[0].x} {patch.cells[0].y}\n".bytes
}

// `needle` is what was threaded before the first step.
spec fn heading(step: Int, needle: Text?, color: Text) -> [u8] {
  if step == 1 and needle is none {
    "1. Thread the needle with {color}, and sew:\n".bytes
  } else if step == 1 and needle == color {
    "1. Keep {color} in the needle, and sew:\n".bytes
  } else {
    "{step}. Change to {color}, and sew:\n".bytes
  }
}

// A numbered step for each run, with a line for each of its patches, all in order.
spec fn steps(patches: [Patch], runs: [Run], needle: Text?) -> [u8] {
  run = runs.last() else return []
  steps(patches, runs[..runs.size - 1], needle)
    + heading(runs.size, needle, run.color)
    + run.patches.flat_map(index => patch_line(patches, index))
}

fn threading(needle: Str?, color: Str) -> Text {
  threaded = needle else return "Thread the needle with {color}"
  if threaded == color { "Keep {color} in the needle" } else { "Change to {color}" }
}

fn instructions(plan: Plan) -> Text {
  claim result == steps(plan.patches, plan.new_runs, plan.needle)

  var text = ""
  for step, run in plan.new_runs {
    invariant text == steps(plan.patches, plan.new_runs[..step], plan.needle)

    needle = if step == 0 { plan.needle } else { some(plan.new_runs[step - 1].color) }
    text.add("{step + 1}. {threading(needle, run.color)}, and sew:\n")
    for at, index in run.patches {
      invariant text
        == steps(plan.patches, plan.new_runs[..step], plan.needle)
          + heading(step + 1, plan.needle, run.color)
          + run.patches[..at].flat_map(each => patch_line(plan.patches, each))

      patch = plan.patches[index]
      start = patch.cells[0]
      text.add("     {patch.name} (patch {index + 1}), starting at {start.x} {start.y}\n")
    }
  }

  text
}

fn in_cells(length: Int) -> Text { (F64(length) / F64(lengths.units_per_cell)).to_fixed(1) }

fn comparison_rows(plan: Plan) -> List<List<Text>> {
  claim result.size == 4 and result[0] == ["", "Old order", "New order"]
  claim any before: Figures {
    any after: Figures {
      before.describe(plan.patches, plan.old_runs, plan.needle)
        and after.describe(plan.patches, plan.new_runs, plan.needle)
        and result[1] == ["Thread changes", "{before.changes}", "{after.changes}"]
        and result[2] == ["Jumps", "{before.jumps}", "{after.jumps}"]
        and result[3] == ["Jump length, in cells", in_cells(before.length), in_cells(after.length)]
    }
  }

  before = Figures.of(plan.patches, plan.old_runs, plan.needle)
  after = Figures.of(plan.patches, plan.new_runs, plan.needle)
  [
    ["", "Old order", "New order"],
    ["Thread changes", "{before.changes}", "{after.changes}"],
    ["Jumps", "{before.jumps}", "{after.jumps}"],
    ["Jump length, in cells", in_cells(before.length), in_cells(after.length)],
  ]
}

fn comparison(plan: Plan) -> Text {
  unicode.format_table(comparison_rows(plan), [:left, :right, :right])
}

spec fn changes_saved(plan: Plan) -> Int {
  changes_from(plan.needle, plan.patches, plan.old_runs.flat_map(run => run.patches))
    - changes_from(plan.needle, plan.patches, plan.new_runs.flat_map(run => run.patches))
}

fn verdict(outcome: Outcome) -> Text {
  spec count = changes_saved(outcome.plan)
  claim count >= 0
  claim result
    == "The new order saves ".bytes
      + decimal_with_commas(count)
      + (if count == 1 { " thread change. " } else { " thread changes. " }).bytes
      + (if outcome.is_fewest {
        "No order needs fewer.\n"
      } else {
        "There were too many orders to try them all.\n"
      }).bytes

  proof figures.each_run_is_a_change(outcome.plan.patches, outcome.plan.old_runs)
  proof figures.each_run_is_a_change(outcome.plan.patches, outcome.plan.new_runs)
  plan = outcome.plan
  saved = thread_changes(plan.old_runs, plan.needle) - thread_changes(plan.new_runs, plan.needle)
  ending = if outcome.is_fewest {
    "No order needs fewer."
  } else {
    "There were too many orders to try them all."
  }

  "The new order saves {saved.with_noun("thread change")}. {ending}\n"
}

fn likeness(finished: Finished) -> Text {
  differences = picture.count_differences(finished.old_picture, finished.new_picture)
  if differences > 0 { panic("the pictures of a Plan are proved to match") }
  "The finished pictures match cell for cell ({finished.new_picture.size.with_noun("cell")}).\n"
}

pub fn write(outcome: Outcome) -> Text {
  // Each part is about this plan, and there's nothing else.
  claim result
    == instructions(outcome.plan)
      + "\n"
      + drawing.draw(picture.finish(outcome.plan))
      + "\n"
      + comparison(outcome.plan)
      + "\n"
      + verdict(outcome)
      + likeness(picture.finish(outcome.plan))

  plan = outcome.plan
  finished = picture.finish(plan)
  summary = verdict(outcome) + likeness(finished)
  [instructions(plan), drawing.draw(finished), comparison(plan), summary].join("\n")
}
