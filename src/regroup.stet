// Shortens the jumps of a whole order. The search sews each patch as early as it can, which may be
// far from the rest of its run, so this moves patches to other runs of their color.
import ./design { Patch, Run, same_threadings }
import ./jumps
import ./lengths { Span, jump_length, run_length, spans_of }

// Most designs settle in under 10 rounds. In a few, each round only frees the next small move.
const most_rounds = 16

// A place in a run, which is just before the patch that's at `at`.
type Place { run: Size, at: Size }

type Groups {
  patches: [Patch],
  beneath: [List<Size>],
  above: List<List<Size>>,
  runs: List<Run>,
  run_of: List<Size>,
}

fn Groups.new(patches: [Patch], beneath: [List<Size>], take runs: List<Run>) -> Groups {
  claim result.patches == patches and result.runs == old runs

  var above = List.filled(patches.size, List<Size>()), run_of = List.filled(patches.size, Size(0))
  for upper, lower in beneath {
    for index in lower { above[index].push(upper) }
  }

  for number, run in runs {
    for index in run.patches { run_of[index] = number }
  }

  Groups { patches, beneath, above, runs, run_of }
}

spec fn span_if_any(patches: [Patch], index: Size?) -> Span? { lengths.span_of(patches, try index) }

// How much longer the jumps of a run get if a patch is put just before the one that's at `at`.
spec fn cost_at(patches: [Patch], members: [Size], at: Int, index: Size) -> Int {
  lengths.detour(
    span_if_any(patches, members.get(at - 1)),
    lengths.span_of(patches, index),
    span_if_any(patches, members.get(at)),
  )
}

proof fn inserting_adds_its_cost(
  patches: [Patch],
  members: [Size],
  longer: [Size],
  at: Int,
  index: Size,
) {
  require 0 <= at <= members.size, longer == members[..at] + [index] + members[at..]
  claim lengths.length_along(spans_of(patches, longer))
    == lengths.length_along(spans_of(patches, members)) + cost_at(patches, members, at, index)

  lengths.length_after_insert(
    spans_of(patches, members),
    spans_of(patches, longer),
    at,
    lengths.span_of(patches, index),
  )
}

// How much longer the jumps are with a patch between these two than without it.
fn Groups.detour(self, before: Size?, index: Size, after: Size?) -> Int {
  claim result == lengths.detour(
    span_if_any(@patches, before),
    lengths.span_of(@patches, index),
    span_if_any(@patches, after),
  )

  @jump(before, index) + @jump(index, after) - @jump(before, after)
}

fn Groups.jump(self, from: Size?, to: Size?) -> Int {
  claim result == lengths.jump(span_if_any(@patches, from), span_if_any(@patches, to))

  (some(first), some(second)) = (from, to) else return 0
  lengths.between(@patches[first], @patches[second])
}

spec fn Groups.costs_less(self, place: Place, index: Size, limit: Int) -> Bool {
  place.run < @runs.size
    and @run_of.get(index) != place.run
    and cost_at(@patches, @runs[place.run].patches, place.at, index) < limit
}

// Finds the place in another run where a patch adds least to the jumps, if that's less than
// `limit`.
fn Groups.better_place(self, index: Size, limit: Int) -> Place? {
  claim if result is some(place) { @costs_less(place, index, limit) }

  first_run = @beneath[index].map(lower => @run_of[lower]).max() else 0
  last_run = @above[index].map(upper => @run_of[upper]).min() else (@runs.size - 1)

  var best: Place? = none, shortest = limit
  for run in first_run..=last_run {
    invariant shortest <= limit and if best is some(place) { @costs_less(place, index, limit) }

    if run == @run_of[index] or @runs[run].color != @patches[index].color { continue }

    members = @runs[run].patches
    last_beneath = members.find_last_where(other => @beneath[index].has(other)) else -1
    first_above = members.find_where(other => @above[index].has(other)) else members.size
    for at in last_beneath + 1..=first_above {
      invariant shortest <= limit and if best is some(place) { @costs_less(place, index, limit) }

      detour = @detour(members.get(at - 1), index, members.get(at))
      if detour < shortest {
        best = Place { run, at }
        shortest = detour
      }
    }
  }

  best
}

// Returns true if the patch was moved. One that's alone in its run stays there.
fn Groups.try_moving(edit self, index: Size) -> Bool {
  claim @patches == old @patches and same_threadings(@runs, old @runs)
  claim jump_length(@patches, @runs) <= jump_length(@patches, old @runs)

  run = @run_of[index]
  members = @runs[run].patches
  if members.size == 1 { return false }

  at = members.find(index) else panic("run_of says which run has each patch")
  detour = @detour(members.get(at - 1), index, members.get(at + 1))
  place = @better_place(index, detour) else return false
  spec before = @runs
  _ = @runs[run].patches.remove(at)
  proof inserting_adds_its_cost(@patches, @runs[run].patches, before[run].patches, at, index)
  @runs[place.run].patches.insert(place.at, index)
  proof inserting_adds_its_cost(
    @patches,
    before[place.run].patches,
    @runs[place.run].patches,
    place.at,
    index,
  )
  @run_of[index] = place.run
  true
}

fn shorten_each(patches: [Patch], beneath: [List<Size>], runs: [Run]) -> List<Run> {
  claim same_threadings(result, runs) and jump_length(patches, result) <= jump_length(patches, runs)

  var shortened = List<Run>()
  for run in runs { shortened.push(jumps.shorten(patches, beneath, run)) }

  shortened
}

pub fn shorten_jumps(patches: [Patch], beneath: [List<Size>], take runs: List<Run>) -> List<Run> {
  // It never costs a thread change, and never makes the jumps longer.
  claim same_threadings(result, old runs)
  claim jump_length(patches, result) <= jump_length(patches, old runs)
  claim terminates

  var groups = Groups.new(patches, beneath, runs)
  for _ in 0..most_rounds {
    groups.runs = shorten_each(patches, beneath, groups.runs)

    var has_moved = false
    for index in 0..patches.size {
      if groups.try_moving(index) { has_moved = true }
    }

    if not has_moved { break }
  }

  groups.runs
}
