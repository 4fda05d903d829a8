// Writes the report on a queue: each turn as for a design alone, and then one summary.
import parallel
import system
import ./drawing
import ./figures { Figures, jumps_in }
import ./lengths { jump_length }
import ./picture
import ./plan { Plan }
import ./queue_planner { Outcome }
import ./report
import ./schedules { Schedule, Turn, as_sewn }

// A turn's part of the report, and how many cells its pictures have.
data Section { text: Text, cells: Int }

// The name is escaped as in a message, or a line break in it could start a false step.
fn section(number: Int, name: Str, plan: Plan) -> Section {
  shown = system.unquoted_line(name)
  finished = picture.finish(plan)
  Section {
    text: "Turn {number}: {shown}\n{report.instructions(plan)}\n{drawing.draw(finished)}\n",
    cells: report.matching_cells(finished),
  }
}

fn sections(turns: [Turn], names: [Text]) -> List<Section> {
  proved require every turn in turns { turn.listed < names.size }
  claim result.size == turns.size and every place in 0..turns.size {
    result[place] == section(place + 1, names[turns[place].listed], turns[place].plan)
  }

  parallel.filled_by(turns.size, place => {
    section(place + 1, names[turns[place].listed], turns[place].plan)
  })
}

data Totals { before: Figures, after: Figures }

// Moving from one cloth to the next isn't a jump, so the jumps are just those within each turn.
fn Totals.of(schedule: Schedule) -> Totals {
  spec queue = schedule.queue
  spec turns = schedule.turns
  claim result.before.changes == queue.changes_for(queue.old_order())
  claim result.after.changes == queue.changes_for(as_sewn(turns))
  claim result.before.jumps == turns.sum(turn => {
    jumps_in(turn.plan.patches, turn.plan.old_steps.flat_map(step => step.patches))
  })

  claim result.after.jumps == turns.sum(turn => {
    jumps_in(turn.plan.patches, turn.plan.new_steps.flat_map(step => step.patches))
  })

  claim result.before.length
    == turns.sum(turn => jump_length(turn.plan.patches, turn.plan.old_steps))
  claim result.after.length
    == turns.sum(turn => jump_length(turn.plan.patches, turn.plan.new_steps))

  var before = Figures { changes: schedule.queue.old_changes(), jumps: 0, length: 0 }
  var after = Figures { changes: schedule.changes, jumps: 0, length: 0 }
  for turn in schedule.turns {
    plan = turn.plan
    before.add_jumps(Figures.of(plan.patches, plan.old_steps))
    after.add_jumps(Figures.of(plan.patches, plan.new_steps))
  }

  Totals { before, after }
}

// `names` has each design's name, as the designs are listed.
pub fn write(outcome: Outcome, names: [Text]) -> Text {
  require names.size == outcome.schedule.queue.designs.size

  totals = Totals.of(outcome.schedule)
  parts = sections(outcome.schedule.turns, names)
  parts.map(each => each.text).join("")
    + report.summary(totals.before, totals.after, outcome.is_fewest, parts.sum(each => each.cells))
}
