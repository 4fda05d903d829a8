// Shortens the jumps of a whole order. The search sews each patch as early as it can, which may be
// far from the rest of its run, so this moves patches to other runs of their color.
import ./design { Patch, Run }
import ./jumps
import ./lengths

// A place in a run, which is just before the patch that's at `at`.
type Place { run: Size, at: Size }

type Groups {
  patches: [Patch],
  beneath: [List<Size>],
  above: List<List<Size>>,
  runs: List<Run>,
  run_of: List<Size>,
}

fn Groups.new(patches: [Patch], beneath: [List<Size>], take runs: List<Run>) -> Groups {
  var above = List.filled(patches.size, List<Size>()), run_of = List.filled(patches.size, Size(0))
  for upper, lower in beneath {
    for index in lower { above[index].push(upper) }
  }

  for number, run in runs {
    for index in run.patches { run_of[index] = number }
  }

  Groups { patches, beneath, above, runs, run_of }
}

// How much longer the jumps are with a patch between these two than without it.
fn Groups.detour(self, before: Size?, index: Size, after: Size?) -> Int {
  @jump(before, index) + @jump(index, after) - @jump(before, after)
}

fn Groups.jump(self, from: Size?, to: Size?) -> Int {
  (some(first), some(second)) = (from, to) else return 0
  lengths.between(@patches[first], @patches[second])
}

// Finds the place in another run where a patch adds least to the jumps, if that's less than
// `limit`.
fn Groups.better_place(self, index: Size, limit: Int) -> Place? {
  first_run = @beneath[index].map(lower => @run_of[lower]).max() else 0
  last_run = @above[index].map(upper => @run_of[upper]).min() else (@runs.size - 1)

  var best: Place? = none, shortest = limit
  for run in first_run..=last_run {
    if run == @run_of[index] or @runs[run].color != @patches[index].color { continue }

    members = @runs[run].patches
    last_beneath = members.find_last_where(other => @beneath[index].has(other)) else -1
    first_above = members.find_where(other => @above[index].has(other)) else members.size
    for at in last_beneath + 1..=first_above {
      detour = @detour(members.get(at - 1), index, members.get(at))
      if detour < shortest {
        best = Place { run, at }
        shortest = detour
      }
    }
  }

  best
}

// Returns true if the patch was moved. One that's alone in its run stays there.
fn Groups.try_moving(edit self, index: Size) -> Bool {
  run = @run_of[index]
  members = @runs[run].patches
  if members.size == 1 { return false }

  at = members.find(index) else panic("run_of says which run has each patch")
  detour = @detour(members.get(at - 1), index, members.get(at + 1))
  place = @better_place(index, detour) else return false
  _ = @runs[run].patches.remove(at)
  @runs[place.run].patches.insert(place.at, index)
  @run_of[index] = place.run
  true
}

// Returns runs of the same colors as `runs`, whose jumps are no longer.
pub fn shorten_jumps(patches: [Patch], beneath: [List<Size>], take runs: List<Run>) -> List<Run> {
  var groups = Groups.new(patches, beneath, runs), has_moved = true
  while has_moved {
    for edit run in groups.runs { run = jumps.shorten(patches, beneath, run) }

    has_moved = false
    for index in 0..patches.size {
      if groups.try_moving(index) { has_moved = true }
    }
  }

  groups.runs
}
