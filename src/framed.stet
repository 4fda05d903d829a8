// Searches for the order of a design that fits best between two threads.
//
// The design gets a frame: a patch of the first color beneath all the others, and one of the second
// above them all. The ordinary search then has to begin and end with those colors.
part framed_orders

import ./design { Cells, Design, Patch, Step, is_change, last_thread, thread_changes }
import ./figures { changes_in, first_color, last_color }
import ./overlaps
import ./rules { keeps_overlaps, sews_each_once }
import ./search { Found }

// No design can name this color, so a frame of it costs every order just one change.
const no_color = ""

// The changes in these steps, if `before` is in the needle and `after` is needed next.
pub fn changes_between(before: Str?, steps: [Step], after: Str?) -> Int {
  last = last_thread(steps) else return Int(is_change(before, after))
  thread_changes(steps, before) + Int(is_change(last, after))
}

// An order that follows the rules, and begins and ends with these colors, where they're given.
pub spec fn fits(patches: [Patch], order: [Size], before: Text?, after: Text?) -> Bool {
  sews_each_once(patches, order)
    and keeps_overlaps(patches, order)
    and (before is none or before == first_color(patches, order))
    and (after is none or after == last_color(patches, order))
}

pub spec fn none_fits_better(patches: [Patch], before: Text?, after: Text?, changes: Int) -> Bool {
  every order: List<Size> {
    if fits(patches, order, before, after) { changes_in(patches, order) >= changes }
  }
}

fn with_frame(patches: Design, bottom: Str, top: Str) -> List<Patch> {
  claim is_framed(result, patches)
  claim result[0].color == bottom and result[patches.size + 1].color == top
  claim every index in 1..patches.size + 1 {
    overlaps.overlap(result, 0, index) and overlaps.overlap(result, index, patches.size + 1)
  }

  cells = Frozen.of(Cells(patches.map(patch => patch.cells[0])))
  var framed: List<Patch> = [Patch { name: "frame", color: bottom, cells }]
  framed.extend(patches)
  framed.push(Patch { name: "frame", color: top, cells })
  framed
}

fn overlaps_with_frame(beneath: [List<Size>]) -> List<List<Size>> {
  claim result.size == beneath.size + 2 and result[0].size == 0
  claim every lower in result[beneath.size + 1] { 1 <= lower <= beneath.size }
  claim every upper in 1..beneath.size + 1 {
    every lower in result[upper] {
      lower == 0 or any each in beneath[upper - 1] { each + 1 == lower }
    }
  }

  var framed: List<List<Size>> = [[]]
  for lower in beneath { framed.push(lower.map(index => Size(index + 1)) + [0]) }
  framed.push(List.filled_by(beneath.size, index => Size(index + 1)))
  framed
}

fn without_frame(steps: [Step], patch_count: Size) -> List<Step> {
  var inner = List<Step>()
  for step in steps {
    patches = step.patches.filter(index => 1 <= index <= patch_count).map(index => Size(index - 1))
    if not patches.is_empty() { inner.push(Step { color: step.color, patches }) }
  }

  inner
}

// If `before` or `after` is none, any color will do at that end.
pub fn fewest_between(
  patches: Design,
  beneath: [List<Size>],
  before: Text?,
  after: Text?,
  effort: Size,
) -> Found {
  proved require overlaps.are_real(patches, beneath)
  claim if result.is_fewest {
    none_fits_better(patches, before, after, changes_between(before, result.steps, after))
  }

  framed = with_frame(patches, before else no_color, after else no_color)
  found = search.fewest_changes(framed, overlaps_with_frame(beneath), effort)
  steps = without_frame(found.steps, patches.size)

  // These are the same changes, but counting them again is simpler than proving that.
  changes = changes_between(before, steps, after) + Int(before is none) + Int(after is none)
  is_fewest = found.is_fewest and changes == found.steps.size - 1
  proof if is_fewest {
    frame_rules_out(framed, patches, before, after, changes_between(before, steps, after))
  }

  Found { steps, is_fewest }
}
