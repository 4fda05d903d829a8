// The numbers by which two orders are compared. They're worked out from the runs, and claimed to be
// what someone would count while sewing the patches one after another.
import ./design { Patch, Run, is_change }
import ./lengths { jump_length }
import ./rules { keeps_overlaps, sews_each_once, uses_own_colors, wastes_no_threading }

pub spec fn same_color(patches: [Patch], first: Size, second: Size) -> Bool {
  patches.get(first)?.color == patches.get(second)?.color
}

// How often the next patch is of another color.
pub spec fn changes_in(patches: [Patch], order: [Size]) -> Int {
  claim 0 <= result <= max(order.size - 1, 0)

  if order.size < 2 { return 0 }
  last = order.size - 1
  changes_in(patches, order[..last]) + Int(not same_color(patches, order[last - 1], order[last]))
}

pub spec fn first_color(patches: [Patch], order: [Size]) -> Text? {
  patches.get(try order.first())?.color
}

pub spec fn last_color(patches: [Patch], order: [Size]) -> Text? {
  patches.get(try order.last())?.color
}

// All the changes, if `needle` is threaded at the start.
pub spec fn changes_from(needle: Text?, patches: [Patch], order: [Size]) -> Int {
  Int(is_change(needle, first_color(patches, order))) + changes_in(patches, order)
}

// Every other move from one patch to the next is a jump.
pub spec fn jumps_in(patches: [Patch], order: [Size]) -> Int {
  max(order.size - 1, 0) - changes_in(patches, order)
}

// No way of sewing the patches that follows the rules has fewer thread changes than this.
pub spec fn no_order_needs_fewer(patches: [Patch], changes: Int) -> Bool {
  every order: List<Size> {
    if sews_each_once(patches, order) and keeps_overlaps(patches, order) {
      changes_in(patches, order) >= changes
    }
  }
}

// `length` is in `lengths.units_per_cell`.
pub data Figures { changes: Int, jumps: Int, length: Int }

pub spec fn Figures.describe(self, patches: [Patch], runs: [Run], needle: Text?) -> Bool {
  order = runs.flat_map(run => run.patches)
  @changes == changes_from(needle, patches, order)
    and @jumps == jumps_in(patches, order)
    and @length == jump_length(patches, runs)
}

pub fn Figures.of(patches: [Patch], runs: [Run], needle: Text? = none) -> Figures {
  proved require uses_own_colors(patches, runs) and wastes_no_threading(runs)
  claim result.describe(patches, runs, needle)

  proof each_run_is_a_change(patches, runs)
  Figures {
    changes: design.thread_changes(runs, needle),
    jumps: design.sewing_order(runs).size - runs.size,
    length: lengths.total_length(patches, runs),
  }
}

pub fn Figures.add_jumps(edit self, more: Figures) {
  @jumps += more.jumps
  @length += more.length
}

proof fn one_color_adds_one_change(patches: [Patch], done: [Size], more: [Size]) {
  require more.size > 0, every index in more { same_color(patches, index, more[0]) }
  require done.size == 0 or not same_color(patches, done[done.size - 1], more[0])
  claim changes_in(patches, done + more) == changes_in(patches, done) + Int(done.size > 0)

  if more.size > 1 {
    one_color_adds_one_change(patches, done, more[..more.size - 1])
  }
}

pub proof fn each_run_is_a_change(patches: [Patch], runs: [Run]) {
  require uses_own_colors(patches, runs), wastes_no_threading(runs)

  spec order = runs.flat_map(run => run.patches)
  claim changes_in(patches, order) == max(runs.size - 1, 0)
  claim first_color(patches, order) == runs.first()?.color
  claim if runs.last() is some(run) { order.size > 0 and order.last() == run.patches.last() }

  if runs.last() is some(run) {
    earlier = runs[..runs.size - 1]
    each_run_is_a_change(patches, earlier)
    one_color_adds_one_change(patches, earlier.flat_map(each => each.patches), run.patches)
  }
}
