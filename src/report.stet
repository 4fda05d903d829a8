// Writes what the class reads.
import unicode
import ./design { thread_changes }
import ./drawing
import ./figures { Figures }
import ./lengths
import ./picture { Finished }
import ./plan { Plan }
import ./planner { Outcome }

fn instructions(plan: Plan) -> Text {
  var text = ""
  for step, run in plan.new_runs {
    action = if step == 0 { "Thread the needle with" } else { "Change to" }
    text.add("{step + 1}. {action} {run.color}, and sew:\n")
    for index in run.patches {
      patch = plan.patches[index]
      start = patch.cells[0]
      text.add("     {patch.name} (patch {index + 1}), starting at {start.x} {start.y}\n")
    }
  }

  text
}

fn comparison(plan: Plan) -> Text {
  var rows: List<List<Text>> = [[""], ["Thread changes"], ["Jumps"], ["Jump length, in cells"]]
  for (title, runs) in [("Old order", plan.old_runs[..]), ("New order", plan.new_runs[..])] {
    counted = Figures.of(plan.patches, runs)
    length = F64(counted.length) / F64(lengths.units_per_cell)
    rows[0].push(title)
    rows[1].push("{counted.changes}")
    rows[2].push("{counted.jumps}")
    rows[3].push(length.to_fixed(1))
  }

  unicode.format_table(rows, [:left, :right, :right])
}

fn verdict(outcome: Outcome) -> Text {
  saved = thread_changes(outcome.plan.old_runs) - thread_changes(outcome.plan.new_runs)
  ending = if outcome.is_fewest {
    "No order needs fewer."
  } else {
    "There were too many orders to try them all."
  }

  "The new order saves {saved.with_noun("thread change")}. {ending}\n"
}

fn likeness(finished: Finished) -> Text {
  differences = picture.count_differences(finished.old_picture, finished.new_picture)
  if differences > 0 { panic("the pictures of a Plan are proved to match") }
  "The finished pictures match cell for cell ({finished.new_picture.size.with_noun("cell")}).\n"
}

pub fn write(outcome: Outcome) -> Text {
  plan = outcome.plan
  finished = picture.finish(plan)
  summary = verdict(outcome) + likeness(finished)
  [instructions(plan), drawing.draw(finished), comparison(plan), summary].join("\n")
}
