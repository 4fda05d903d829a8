// Writes what the class reads. The claims say that it describes the plan.
import unicode
import ./design { Patch, Step }
import ./drawing
import ./figures { Figures }
import ./lengths
import ./picture { Finished }
import ./plan { Plan }
import ./planner { Outcome }

spec fn patch_line(patches: [Patch], index: Size) -> [u8] {
  patch = patches.get(index) else return []
  "     {patch.name} (patch {index + 1}), starting at {patch.cells[0].x} {patch.cells[0].y}\n".bytes
}

// `needle` is what was threaded before the first step.
spec fn heading(number: Int, needle: Text?, color: Text) -> [u8] {
  if number == 1 and needle is none {
    "1. Thread the needle with {color}, and sew:\n".bytes
  } else if number == 1 and needle == color {
    "1. Keep {color} in the needle, and sew:\n".bytes
  } else {
    "{number}. Change to {color}, and sew:\n".bytes
  }
}

// A numbered heading for each step, with a line for each of its patches, all in order.
spec fn listing(patches: [Patch], steps: [Step], needle: Text?) -> [u8] {
  step = steps.last() else return []
  listing(patches, steps[..steps.size - 1], needle)
    + heading(steps.size, needle, step.color)
    + step.patches.flat_map(index => patch_line(patches, index))
}

fn needle_action(needle: Str?, color: Str) -> Text {
  threaded = needle else return "Thread the needle with {color}"
  if threaded == color { "Keep {color} in the needle" } else { "Change to {color}" }
}

pub fn instructions(plan: Plan) -> Text {
  claim result == listing(plan.patches, plan.new_steps, plan.needle)

  var text = ""
  for done, step in plan.new_steps {
    invariant text == listing(plan.patches, plan.new_steps[..done], plan.needle)

    needle = if done == 0 { plan.needle } else { some(plan.new_steps[done - 1].color) }
    text.add("{done + 1}. {needle_action(needle, step.color)}, and sew:\n")
    for at, index in step.patches {
      invariant text
        == listing(plan.patches, plan.new_steps[..done], plan.needle)
          + heading(done + 1, plan.needle, step.color)
          + step.patches[..at].flat_map(each => patch_line(plan.patches, each))

      patch = plan.patches[index]
      start = patch.cells[0]
      text.add("     {patch.name} (patch {index + 1}), starting at {start.x} {start.y}\n")
    }
  }

  text
}

fn in_cells(length: Int) -> Text { (F64(length) / F64(lengths.units_per_cell)).to_fixed(1) }

fn comparison_rows(before: Figures, after: Figures) -> List<List<Text>> {
  claim result.size == 4 and result[0] == ["", "Old order", "New order"]
  claim result[1] == ["Thread changes", "{before.changes}", "{after.changes}"]
    and result[2] == ["Jumps", "{before.jumps}", "{after.jumps}"]
    and result[3] == ["Jump length, in cells", in_cells(before.length), in_cells(after.length)]

  [
    ["", "Old order", "New order"],
    ["Thread changes", "{before.changes}", "{after.changes}"],
    ["Jumps", "{before.jumps}", "{after.jumps}"],
    ["Jump length, in cells", in_cells(before.length), in_cells(after.length)],
  ]
}

fn comparison(before: Figures, after: Figures) -> Text {
  unicode.format_table(comparison_rows(before, after), [:left, :right, :right])
}

fn verdict(saved: Int, is_fewest: Bool) -> Text {
  proved require saved >= 0
  claim result
    == "The new order saves ".bytes
      + decimal_with_commas(saved)
      + (if saved == 1 { " thread change. " } else { " thread changes. " }).bytes
      + (if is_fewest {
        "No order needs fewer.\n"
      } else {
        "There were too many orders to try them all.\n"
      }).bytes

  ending = if is_fewest {
    "No order needs fewer."
  } else {
    "There were too many orders to try them all."
  }

  "The new order saves {saved.with_noun("thread change")}. {ending}\n"
}

pub fn matching_cells(finished: Finished) -> Int {
  differences = picture.count_differences(finished.old_picture, finished.new_picture)
  if differences > 0 { panic("the pictures of a Plan are proved to match") }
  finished.new_picture.size
}

fn likeness(cells: Int) -> Text {
  "The finished pictures match cell for cell ({cells.with_noun("cell")}).\n"
}

// The table and the two closing lines.
pub fn summary(before: Figures, after: Figures, is_fewest: Bool, cells: Int) -> Text {
  proved require 0 <= after.changes <= before.changes
  claim result
    == comparison(before, after)
      + "\n"
      + verdict(before.changes - after.changes, is_fewest)
      + likeness(cells)

  saved = before.changes - after.changes
  "{comparison(before, after)}\n{verdict(saved, is_fewest)}{likeness(cells)}"
}

pub fn write(outcome: Outcome) -> Text {
  // Each part is about this plan, and there's nothing else.
  claim result
    == instructions(outcome.plan)
      + "\n"
      + drawing.draw(picture.finish(outcome.plan))
      + "\n"
      + summary(
        Figures.of(outcome.plan.patches, outcome.plan.old_steps, outcome.plan.needle),
        Figures.of(outcome.plan.patches, outcome.plan.new_steps, outcome.plan.needle),
        outcome.is_fewest,
        matching_cells(picture.finish(outcome.plan)),
      )

  plan = outcome.plan
  finished = picture.finish(plan)
  before = Figures.of(plan.patches, plan.old_steps, plan.needle)
  after = Figures.of(plan.patches, plan.new_steps, plan.needle)
  ending = summary(before, after, outcome.is_fewest, matching_cells(finished))
  [instructions(plan), drawing.draw(finished), ending].join("\n")
}
