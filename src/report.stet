// Writes what the class reads.
import ./plan { Plan }

pub fn instructions(plan: Plan) -> Text {
  var text = ""
  for step, run in plan.new_runs {
    action = if step == 0 { "Thread the needle with" } else { "Change to" }
    text.add("{step + 1}. {action} {run.color}, and sew:\n")
    for index in run.patches {
      patch = plan.patches[index]
      start = patch.cells[0]
      text.add("     {patch.name} (patch {index + 1}), starting at {start.x} {start.y}\n")
    }
  }

  text
}
