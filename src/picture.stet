// Sews an order onto an imaginary cloth, to see what's left on top.
import ./design { Cell, Patch }
import ./plan { Plan }
import ./rules { covers, keeps_overlaps, names_only_patches, sews_each_once }

// The color of each cell that isn't bare.
pub type Picture = Map<Cell, Text>

// A cell shows the last patch that's sewn over it.
pub spec fn top_patch(patches: [Patch], order: [Size], cell: Cell) -> Size? {
  last = order.last() else return none
  if covers(patches, last, cell) { last } else { top_patch(patches, order[..order.size - 1], cell) }
}

pub spec fn shows(picture: Picture, patches: [Patch], order: [Size]) -> Bool {
  every cell: Cell {
    match top_patch(patches, order, cell) {
      some(index) => index < patches.size and picture.get(cell) == patches[index].color
      none => not picture.has(cell)
    }
  }
}

fn paint(edit picture: Picture, patch: Patch) {
  claim every cell: Cell {
    picture.get(cell)
      == if patch.cells.has(cell) { some(patch.color) } else { (old picture).get(cell) }
  }

  for cell in patch.cells { picture[cell] = patch.color }
}

fn sew(patches: [Patch], order: [Size]) -> Picture {
  proved require names_only_patches(patches, order)
  claim shows(result, patches, order)

  var picture = Picture()
  for index in order { paint(edit picture, patches[index]) }

  picture
}

// If overlaps keep their order, a cell shows the design's last patch there, of those that are sewn.
proof fn latest_is_on_top(patches: [Patch], order: [Size], cell: Cell) {
  require keeps_overlaps(patches, order)
  claim match top_patch(patches, order, cell) {
    some(top) => order.has(top) and covers(patches, top, cell) and every index in order {
      if covers(patches, index, cell) { index <= top }
    }
    none => every index in order { not covers(patches, index, cell) }
  }

  if order.size > 0 { latest_is_on_top(patches, order[..order.size - 1], cell) }
}

proof fn is_sewn(patches: [Patch], order: [Size], index: Size) {
  require sews_each_once(patches, order), index < patches.size
  claim order.has(index)
}

proof fn same_patch_is_on_top(patches: [Patch], first: [Size], second: [Size], cell: Cell) {
  require sews_each_once(patches, first), keeps_overlaps(patches, first)
  require sews_each_once(patches, second), keeps_overlaps(patches, second)
  claim top_patch(patches, first, cell) == top_patch(patches, second, cell)

  latest_is_on_top(patches, first, cell)

  // Each order's top patch is also sewn by the other, so neither can be later than the other's.
  latest_is_on_top(patches, second, cell)
  if top_patch(patches, first, cell) is some(top) { is_sewn(patches, second, top) }
  if top_patch(patches, second, cell) is some(top) { is_sewn(patches, first, top) }
}

pub data Finished { old_picture: Picture, new_picture: Picture }

pub fn finish(plan: Plan) -> Finished {
  claim shows(result.old_picture, plan.patches, plan.old_steps.flat_map(step => step.patches))
  claim shows(result.new_picture, plan.patches, plan.new_steps.flat_map(step => step.patches))
  claim every cell: Cell { result.old_picture.get(cell) == result.new_picture.get(cell) }

  old_order = design.sewing_order(plan.old_steps)
  new_order = design.sewing_order(plan.new_steps)
  prove every cell: Cell {
    top_patch(plan.patches, old_order, cell) == top_patch(plan.patches, new_order, cell)
  } by {
    same_patch_is_on_top(plan.patches, old_order, new_order, cell)
  }

  Finished { old_picture: sew(plan.patches, old_order), new_picture: sew(plan.patches, new_order) }
}

// Counts the cells that have different colors, or are bare in just one of the pictures.
pub fn count_differences(first: Picture, second: Picture) -> Int {
  first.count((cell, color) => second.get(cell) != color)
    + second.count((cell, _) => not first.has(cell))
}
