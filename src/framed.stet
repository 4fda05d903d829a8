// Searches for the order of a design that fits best between two threads.
//
// The design gets a frame: a patch of the first color beneath all the others, and one of the second
// above them all. The ordinary search then has to begin and end with those colors.
import ./design { Patch, Run, is_change, thread_changes }
import ./overlaps
import ./queues { Design }
import ./search { Found }

// No design can name this color, so a frame of it costs every order just one change.
const no_color = ""

// The changes in these runs, if `before` is in the needle and `after` is needed next.
pub fn changes_between(before: Str?, runs: [Run], after: Str?) -> Int {
  last = runs.last() else return Int(is_change(before, after))
  thread_changes(runs, before) + Int(is_change(last.color, after))
}

fn with_frame(patches: Design, bottom: Str, top: Str) -> List<Patch> {
  cells = patches.map(patch => patch.cells[0])
  var framed: List<Patch> = [Patch { name: "frame", color: bottom, cells }]
  framed.extend(patches)
  framed.push(Patch { name: "frame", color: top, cells })
  framed
}

fn overlaps_with_frame(beneath: [List<Size>]) -> List<List<Size>> {
  var framed: List<List<Size>> = [[]]
  for lower in beneath { framed.push(lower.map(index => Size(index + 1)) + [0]) }
  framed.push(List.filled_by(beneath.size, index => Size(index + 1)))
  framed
}

fn without_frame(runs: [Run], patch_count: Size) -> List<Run> {
  var inner = List<Run>()
  for run in runs {
    patches = run.patches.filter(index => 1 <= index <= patch_count).map(index => Size(index - 1))
    if not patches.is_empty() { inner.push(Run { color: run.color, patches }) }
  }

  inner
}

// If `before` or `after` is none, any color will do at that end.
pub fn fewest_between(
  patches: Design,
  beneath: [List<Size>],
  before: Text?,
  after: Text?,
  effort: Size,
) -> Found {
  proved require overlaps.are_real(patches, beneath)

  framed = with_frame(patches, before else no_color, after else no_color)
  found = search.fewest_changes(framed, overlaps_with_frame(beneath), effort)
  Found { runs: without_frame(found.runs, patches.size), is_fewest: found.is_fewest }
}
