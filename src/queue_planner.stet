// Takes a queue through the searches for ways and turns, the shorter jumps and the checks.
import parallel
import ./design { last_thread, thread_changes }
import ./outward
import ./plan { BrokenRule }
import ./queues { Queue }
import ./regroup
import ./schedules { Proposal, Schedule, as_sewn }
import ./surveys { Survey, are_for }
import ./trades
import ./turns { Pick }
import ./ways

// `is_fewest` means that no order of turns and patches needs fewer thread changes.
pub data Outcome { schedule: Schedule, is_fewest: Bool }

// The changes in sewing, as listed, the plan that each design gets alone.
fn changes_one_by_one(queue: Queue, surveys: [Survey]) -> Int {
  var changes = 0, needle = queue.needle
  for survey in surveys {
    changes += thread_changes(survey.alone.steps, needle)
    needle = last_thread(survey.alone.steps)
  }

  changes
}

pub fn reorder(queue: Queue, surveys: [Survey]) -> Outcome {
  proved require are_for(surveys, queue.designs)
  claim if succeeds { result.schedule.queue == queue }
  claim if succeeds {
    result.schedule.changes <= changes_one_by_one(queue, surveys)
  }

  // Nobody waits for the next pupil's turn for nothing.
  claim if succeeds { queue.trades_only_to_save(as_sewn(result.schedule.turns)) }

  // This is about every order of the designs' cells, whatever overlaps Python reported.
  claim if succeeds and result.is_fewest { queue.no_order_needs_fewer(result.schedule.changes) }

  found_ways = parallel.filled_by(surveys.size, listed => ways.find(queue, listed, surveys[listed]))
  has_every_way = found_ways.all(each => each.is_complete)
  all_ways = found_ways.map(each => each.all)
  found = turns.fewest_changes(all_ways, queue.needle, queue.wait)

  // If no thread change is saved, starting from the old order keeps the jumps from getting longer.
  chosen = if found.changes < queue.old_changes() {
    found.picks
  } else {
    List.filled_by(surveys.size, listed => Pick { listed, way: ways.own_order_way })
  }

  picks = trades.undo_needless(all_ways, queue.needle, chosen)
  proposals = picks.map(pick => {
    survey = surveys[pick.listed]
    way = all_ways[pick.listed][pick.way]
    new_steps = regroup.shorten_jumps(queue.designs[pick.listed], survey.beneath, way)
    Proposal { listed: pick.listed, old_steps: survey.old_steps, new_steps }
  })

  schedule = Schedule.checked(queue, proposals)
  proof trades.settled_turns_trade_only_to_save(
    schedule,
    picks.map(pick => trades.ends_of(all_ways, pick)),
  )
  if schedule.changes > changes_one_by_one(queue, surveys) { fail BrokenRule.worse_than_alone }
  is_fewest = has_every_way and found.is_complete and schedule.changes == found.changes
  Outcome { schedule, is_fewest }
}

// The same turns and steps, each sewn from its own design's middle outward.
pub fn Outcome.sewn_outward(self) -> Outcome {
  claim if succeeds {
    result.schedule.queue == @schedule.queue and result.is_fewest == @is_fewest
  }

  claim if succeeds {
    result.schedule.turns.size == @schedule.turns.size
      and every place, turn in result.schedule.turns {
        turn.listed == @schedule.turns[place].listed
          and outward.keeps_steps(turn.plan, @schedule.turns[place].plan)
      }
  }

  claim if succeeds {
    every turn in result.schedule.turns {
      outward.each_goes_outward(turn.plan.patches, turn.plan.new_steps)
    }
  }

  // It never costs a thread change.
  claim if succeeds { result.schedule.changes == @schedule.changes }

  proposals = parallel.map(@schedule.turns, turn => {
    Proposal {
      listed: turn.listed,
      old_steps: turn.plan.old_steps,
      new_steps: outward.steps_for(turn.plan),
    }
  })

  Outcome { schedule: Schedule.checked(@schedule.queue, proposals), is_fewest: @is_fewest }
}
