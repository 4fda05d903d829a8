// Shortens the jumps of a whole order. The search sews each patch as early as it can, which may be
// far from the rest of its step, so this moves patches to other steps of their color.
import ./design { Patch, Step, same_step_colors }
import ./jumps
import ./lengths { Span, jump_length, step_length, spans_of }

// Most designs settle in under 10 rounds. In a few, each round only frees the next small move.
const most_rounds = 16

// A place in a step, which is just before the patch that's at `at`.
type Place { step: Size, at: Size }

type Groups {
  patches: [Patch],
  beneath: [List<Size>],
  above: List<List<Size>>,
  steps: List<Step>,
  step_of: List<Size>,
}

fn Groups.new(patches: [Patch], beneath: [List<Size>], take steps: List<Step>) -> Groups {
  claim result.patches == patches and result.steps == old steps

  var above = List.filled(patches.size, List<Size>()), step_of = List.filled(patches.size, Size(0))
  for upper, lower in beneath {
    for index in lower { above[index].push(upper) }
  }

  for number, step in steps {
    for index in step.patches { step_of[index] = number }
  }

  Groups { patches, beneath, above, steps, step_of }
}

spec fn span_if_any(patches: [Patch], index: Size?) -> Span? { lengths.span_of(patches, try index) }

// How much longer the jumps of a step get if a patch is put just before the one that's at `at`.
spec fn cost_at(patches: [Patch], members: [Size], at: Int, index: Size) -> Int {
  lengths.detour(
    span_if_any(patches, members.get(at - 1)),
    lengths.span_of(patches, index),
    span_if_any(patches, members.get(at)),
  )
}

proof fn inserting_adds_its_cost(
  patches: [Patch],
  members: [Size],
  longer: [Size],
  at: Int,
  index: Size,
) {
  require 0 <= at <= members.size, longer == members[..at] + [index] + members[at..]
  claim lengths.length_along(spans_of(patches, longer))
    == lengths.length_along(spans_of(patches, members)) + cost_at(patches, members, at, index)

  lengths.length_after_insert(
    spans_of(patches, members),
    spans_of(patches, longer),
    at,
    lengths.span_of(patches, index),
  )
}

// How much longer the jumps are with a patch between these two than without it.
fn Groups.detour(self, before: Size?, index: Size, after: Size?) -> Int {
  claim result == lengths.detour(
    span_if_any(@patches, before),
    lengths.span_of(@patches, index),
    span_if_any(@patches, after),
  )

  @jump(before, index) + @jump(index, after) - @jump(before, after)
}

fn Groups.jump(self, from: Size?, to: Size?) -> Int {
  claim result == lengths.jump(span_if_any(@patches, from), span_if_any(@patches, to))

  (some(first), some(second)) = (from, to) else return 0
  lengths.between(@patches[first], @patches[second])
}

spec fn Groups.costs_less(self, place: Place, index: Size, limit: Int) -> Bool {
  place.step < @steps.size
    and @step_of.get(index) != place.step
    and cost_at(@patches, @steps[place.step].patches, place.at, index) < limit
}

// Finds the place in another step where a patch adds least to the jumps, if that's less than
// `limit`.
fn Groups.better_place(self, index: Size, limit: Int) -> Place? {
  claim if result is some(place) { @costs_less(place, index, limit) }

  first_step = @beneath[index].map(lower => @step_of[lower]).max() else 0
  last_step = @above[index].map(upper => @step_of[upper]).min() else (@steps.size - 1)

  var best: Place? = none, shortest = limit
  for step in first_step..=last_step {
    invariant shortest <= limit and if best is some(place) { @costs_less(place, index, limit) }

    if step == @step_of[index] or @steps[step].color != @patches[index].color { continue }

    members = @steps[step].patches
    last_beneath = members.find_last_where(other => @beneath[index].has(other)) else -1
    first_above = members.find_where(other => @above[index].has(other)) else members.size
    for at in last_beneath + 1..=first_above {
      invariant shortest <= limit and if best is some(place) { @costs_less(place, index, limit) }

      detour = @detour(members.get(at - 1), index, members.get(at))
      if detour < shortest {
        best = Place { step, at }
        shortest = detour
      }
    }
  }

  best
}

// Returns true if the patch was moved. One that's alone in its step stays there.
fn Groups.try_moving(edit self, index: Size) -> Bool {
  claim @patches == old @patches and same_step_colors(@steps, old @steps)
  claim jump_length(@patches, @steps) <= jump_length(@patches, old @steps)

  step = @step_of[index]
  members = @steps[step].patches
  if members.size == 1 { return false }

  at = members.find(index) else panic("step_of says which step has each patch")
  detour = @detour(members.get(at - 1), index, members.get(at + 1))
  place = @better_place(index, detour) else return false
  spec before = @steps
  _ = @steps[step].patches.remove(at)
  proof inserting_adds_its_cost(@patches, @steps[step].patches, before[step].patches, at, index)
  @steps[place.step].patches.insert(place.at, index)
  proof inserting_adds_its_cost(
    @patches,
    before[place.step].patches,
    @steps[place.step].patches,
    place.at,
    index,
  )
  @step_of[index] = place.step
  true
}

fn shorten_each(patches: [Patch], beneath: [List<Size>], steps: [Step]) -> List<Step> {
  claim same_step_colors(result, steps)
    and jump_length(patches, result) <= jump_length(patches, steps)

  var shortened = List<Step>()
  for step in steps { shortened.push(jumps.shorten(patches, beneath, step)) }

  shortened
}

pub fn shorten_jumps(
  patches: [Patch],
  beneath: [List<Size>],
  take steps: List<Step>,
) -> List<Step> {
  // It never costs a thread change, and never makes the jumps longer.
  claim same_step_colors(result, old steps)
  claim jump_length(patches, result) <= jump_length(patches, old steps)
  claim terminates

  var groups = Groups.new(patches, beneath, steps)
  for _ in 0..most_rounds {
    groups.steps = shorten_each(patches, beneath, groups.steps)

    var has_moved = false
    for index in 0..patches.size {
      if groups.try_moving(index) { has_moved = true }
    }

    if not has_moved { break }
  }

  groups.steps
}
