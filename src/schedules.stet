// A queue with a plan for each turn. As with a Plan, the claims say that none can skip the checks.
import parallel
import ./design { Step, last_thread, thread_changes }
import ./figures
import ./plan { BrokenRule, Plan }
import ./queues { Queue, Sewing }

// `listed` is the design's place in the queue's list.
pub data Turn { listed: Size, plan: Plan }

pub spec fn as_sewn(turns: [Turn]) -> [Sewing] {
  turns.map(turn => {
    Sewing { listed: turn.listed, order: turn.plan.new_steps.flat_map(step => step.patches) }
  })
}

// Each turn's plan is for its design, and begins with what's really in the needle.
pub spec fn follow_on(queue: Queue, turns: [Turn]) -> Bool {
  every place in 0..turns.size {
    turns[place].listed < queue.designs.size
      and turns[place].plan.patches == queue.designs[turns[place].listed]
      and turns[place].plan.needle == queue.needle_after(as_sewn(turns), place)
  }
}

// The same thing in terms of steps: a turn begins with the color of the last step before it.
pub spec fn pass_on_the_needle(needle: Text?, turns: [Turn]) -> Bool {
  every place, turn in turns {
    turn.plan.needle
      == if place == 0 { needle } else { turns[place - 1].plan.new_steps.last()?.color }
  }
}

pub type Schedule {
  pub readonly queue: Queue,
  pub readonly turns: List<Turn>,
  pub readonly changes: Int,
}
  claim @queue.allows(as_sewn(@turns)) and follow_on(@queue, @turns)
  claim pass_on_the_needle(@queue.needle, @turns)
  claim @changes == @queue.changes_for(as_sewn(@turns))
  claim @changes == @turns.sum(turn => thread_changes(turn.plan.new_steps, turn.plan.needle))
  claim @changes <= @queue.changes_for(@queue.old_order())

// A turn that hasn't been checked.
pub data Proposal { listed: Size, old_steps: List<Step>, new_steps: List<Step> }

pub spec fn are_as_proposed(turns: [Turn], proposals: [Proposal]) -> Bool {
  turns.size == proposals.size and every at in 0..turns.size {
    turns[at].listed == proposals[at].listed
      and turns[at].plan.old_steps == proposals[at].old_steps
      and turns[at].plan.new_steps == proposals[at].new_steps
  }
}

fn count_changes(queue: Queue, turns: [Turn]) -> Int {
  proved require follow_on(queue, turns)
  claim result == queue.changes_for(as_sewn(turns))
  claim result == turns.sum(turn => thread_changes(turn.plan.new_steps, turn.plan.needle))

  var changes = 0
  for turn in turns {
    proof figures.each_step_is_a_change(turn.plan.patches, turn.plan.new_steps)
    changes += thread_changes(turn.plan.new_steps, turn.plan.needle)
  }

  changes
}

// Proofs only know the results of a parallel loop that can't fail.
type Verdict = passed(Turn) | broke(BrokenRule)

fn check_turn(queue: Queue, proposal: Proposal, needle: Text?) -> Verdict {
  Proposal { listed, old_steps, new_steps } = proposal
  plan = Plan.checked(queue.designs[listed], old_steps, new_steps, needle) catch rule {
    return :broke(rule)
  }

  :passed(Turn { listed, plan })
}

pub fn Schedule.checked(queue: Queue, proposals: [Proposal]) -> Schedule {
  claim if succeeds { result.queue == queue }
  claim if succeeds { are_as_proposed(result.turns, proposals) }

  if not queue.check_fair(proposals.map(each => each.listed)) { fail BrokenRule.fair_turns }

  verdicts = parallel.filled_by(proposals.size, place => {
    needle = if place == 0 { queue.needle } else { last_thread(proposals[place - 1].new_steps) }
    check_turn(queue, proposals[place], needle)
  })

  var turns = List<Turn>()
  for place, verdict in verdicts {
    invariant turns.size == place
      and every done in 0..place { verdicts[done] == :passed(turns[done]) }

    match verdict {
      :passed(turn) => turns.push(turn)
      :broke(rule) => fail rule
    }
  }

  prove every place, turn in turns {
    queue.needle_after(as_sewn(turns), place + 1) == turn.plan.new_steps.last()?.color
  } by {
    figures.each_step_is_a_change(turn.plan.patches, turn.plan.new_steps)
  }

  changes = count_changes(queue, turns)
  if changes > queue.old_changes() { fail BrokenRule.no_more_changes }
  Schedule { queue, turns, changes }
}
