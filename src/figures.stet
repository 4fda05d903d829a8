// The numbers by which two orders are compared. They're worked out from the steps, and claimed to
// be what someone would count while sewing the patches one after another.
import ./design { Patch, Step, is_change }
import ./lengths { jump_length }
import ./rules { keeps_overlaps, sews_each_once, uses_own_colors, wastes_no_step }

pub spec fn same_color(patches: [Patch], first: Size, second: Size) -> Bool {
  patches.get(first)?.color == patches.get(second)?.color
}

// How often the next patch is of another color.
pub spec fn changes_in(patches: [Patch], order: [Size]) -> Int {
  claim 0 <= result <= max(order.size - 1, 0)

  if order.size < 2 { return 0 }
  last = order.size - 1
  changes_in(patches, order[..last]) + Int(not same_color(patches, order[last - 1], order[last]))
}

pub spec fn first_color(patches: [Patch], order: [Size]) -> Text? {
  patches.get(try order.first())?.color
}

pub spec fn last_color(patches: [Patch], order: [Size]) -> Text? {
  patches.get(try order.last())?.color
}

// All the changes, if `needle` is threaded at the start.
pub spec fn changes_from(needle: Text?, patches: [Patch], order: [Size]) -> Int {
  Int(is_change(needle, first_color(patches, order))) + changes_in(patches, order)
}

// Every other move from one patch to the next is a jump.
pub spec fn jumps_in(patches: [Patch], order: [Size]) -> Int {
  max(order.size - 1, 0) - changes_in(patches, order)
}

// No way of sewing the patches that follows the rules has fewer thread changes than this.
pub spec fn no_order_needs_fewer(patches: [Patch], changes: Int) -> Bool {
  every order: List<Size> {
    if sews_each_once(patches, order) and keeps_overlaps(patches, order) {
      changes_in(patches, order) >= changes
    }
  }
}

// `length` is in `lengths.units_per_cell`.
pub data Figures { changes: Int, jumps: Int, length: Int }

pub spec fn Figures.describe(self, patches: [Patch], steps: [Step], needle: Text?) -> Bool {
  order = steps.flat_map(step => step.patches)
  @changes == changes_from(needle, patches, order)
    and @jumps == jumps_in(patches, order)
    and @length == jump_length(patches, steps)
}

pub fn Figures.of(patches: [Patch], steps: [Step], needle: Text? = none) -> Figures {
  proved require uses_own_colors(patches, steps) and wastes_no_step(steps)
  claim result.describe(patches, steps, needle)

  proof each_step_is_a_change(patches, steps)
  Figures {
    changes: design.thread_changes(steps, needle),
    jumps: design.sewing_order(steps).size - steps.size,
    length: lengths.total_length(patches, steps),
  }
}

pub fn Figures.add_jumps(edit self, more: Figures) {
  @jumps += more.jumps
  @length += more.length
}

proof fn one_color_adds_one_change(patches: [Patch], done: [Size], more: [Size]) {
  require more.size > 0, every index in more { same_color(patches, index, more[0]) }
  require done.size == 0 or not same_color(patches, done[done.size - 1], more[0])
  claim changes_in(patches, done + more) == changes_in(patches, done) + Int(done.size > 0)

  if more.size > 1 {
    one_color_adds_one_change(patches, done, more[..more.size - 1])
  }
}

pub proof fn each_step_is_a_change(patches: [Patch], steps: [Step]) {
  require uses_own_colors(patches, steps), wastes_no_step(steps)

  spec order = steps.flat_map(step => step.patches)
  claim changes_in(patches, order) == max(steps.size - 1, 0)
  claim first_color(patches, order) == steps.first()?.color
  claim if steps.last() is some(step) { order.size > 0 and order.last() == step.patches.last() }

  if steps.last() is some(step) {
    earlier = steps[..steps.size - 1]
    each_step_is_a_change(patches, earlier)
    one_color_adds_one_change(patches, earlier.flat_map(each => each.patches), step.patches)
  }
}
