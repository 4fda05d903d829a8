// Writes what the class reads.
import unicode
import ./design { thread_changes }
import ./plan { Plan }
import ./planner { Outcome }

fn instructions(plan: Plan) -> Text {
  var text = ""
  for step, run in plan.new_runs {
    action = if step == 0 { "Thread the needle with" } else { "Change to" }
    text.add("{step + 1}. {action} {run.color}, and sew:\n")
    for index in run.patches {
      patch = plan.patches[index]
      start = patch.cells[0]
      text.add("     {patch.name} (patch {index + 1}), starting at {start.x} {start.y}\n")
    }
  }

  text
}

fn comparison(plan: Plan) -> Text {
  unicode.format_table(
    [
      ["", "Old order", "New order"],
      ["Thread changes", "{thread_changes(plan.old_runs)}", "{thread_changes(plan.new_runs)}"],
    ],
    [:left, :right, :right],
  )
}

fn verdict(outcome: Outcome) -> Text {
  saved = thread_changes(outcome.plan.old_runs) - thread_changes(outcome.plan.new_runs)
  ending = if outcome.is_fewest {
    "No order needs fewer."
  } else {
    "There were too many orders to try them all."
  }

  "The new order saves {saved.with_noun("thread change")}. {ending}\n"
}

pub fn write(outcome: Outcome) -> Text {
  [instructions(outcome.plan), comparison(outcome.plan), verdict(outcome)].join("\n")
}
