// The rules that an order has to follow. Each is stated in the spec's words, beside a fast check
// that accepts exactly the orders that follow it.
import ./design { Cell, Patch, Step }

pub spec fn names_only_patches(patches: [Patch], order: [Size]) -> Bool {
  every index in order { index < patches.size }
}

pub spec fn sews_each_once(patches: [Patch], order: [Size]) -> Bool {
  names_only_patches(patches, order)
    and every index in 0..patches.size { order.count_of(index) == 1 }
}

pub proof fn is_no_longer_than_its_design(patches: [Patch], order: [Size]) {
  require sews_each_once(patches, order)
  claim order.size <= patches.size

  prove every later in 0..order.size {
    every earlier in 0..later { order[earlier] != order[later] }
  } by {
    if order[earlier] == order[later] { count_of_repeated(order, earlier, later) }
  }

  pigeonhole_in_range(order, index => index, 0, patches.size)
}

pub fn check_each_once(patches: [Patch], order: [Size]) -> Bool {
  claim result == sews_each_once(patches, order)

  var times_sewn = List.filled(patches.size, 0)
  for at, index in order {
    invariant times_sewn.size == patches.size and names_only_patches(patches, order[..at])
    invariant every each in 0..patches.size { times_sewn[each] == order[..at].count_of(each) }

    if index >= patches.size { return false }
    times_sewn[index] += 1
  }

  times_sewn.all(times => times == 1)
}

pub spec fn uses_own_colors(patches: [Patch], steps: [Step]) -> Bool {
  every step in steps {
    every index in step.patches { index < patches.size and patches[index].color == step.color }
  }
}

pub fn check_own_colors(patches: [Patch], steps: [Step]) -> Bool {
  claim result == uses_own_colors(patches, steps)

  steps.all(step => {
    step.patches.all(index => index < patches.size and patches[index].color == step.color)
  })
}

pub spec fn covers(patches: [Patch], index: Int, cell: Cell) -> Bool {
  0 <= index < patches.size and patches[index].cells.has(cell)
}

// Of two patches that share a cell, the one that's sewn first doesn't come later in the design.
pub spec fn keeps_overlaps(patches: [Patch], order: [Size]) -> Bool {
  every later in 0..order.size {
    every earlier in 0..later {
      every cell: Cell {
        if covers(patches, order[earlier], cell) and covers(patches, order[later], cell) {
          order[earlier] <= order[later]
        }
      }
    }
  }
}

// This works from the cells, so it doesn't depend on the overlaps that Python found.
pub fn check_overlaps(patches: [Patch], order: [Size]) -> Bool {
  proved require names_only_patches(patches, order)
  claim result == keeps_overlaps(patches, order)

  var top = Map<Cell, Size>()
  for at, index in order {
    invariant every cell, below in top { covers(patches, below, cell) and order[..at].has(below) }
    invariant every earlier in 0..at {
      every cell: Cell {
        if covers(patches, order[earlier], cell) { top.has(cell) and order[earlier] <= top[cell] }
      }
    }

    cells = patches[index].cells
    if cells.any(cell => top.get(cell) is some(below) and below > index) { return false }
    mark(edit top, cells, index)
  }

  true
}

fn mark(edit top: Map<Cell, Size>, cells: [Cell], index: Size) {
  claim every cell: Cell {
    top.get(cell) == if cells.has(cell) { some(index) } else { (old top).get(cell) }
  }

  for cell in cells { top[cell] = index }
}

// Each step has something to sew, and is of another color than the one before it.
pub spec fn wastes_no_step(steps: [Step]) -> Bool {
  (every step in steps { step.patches.size > 0 })
    and (every at in 1..steps.size { steps[at - 1].color != steps[at].color })
}

pub fn check_no_wasted_step(steps: [Step]) -> Bool {
  claim result == wastes_no_step(steps)

  for at in 1..steps.size {
    if steps[at - 1].color == steps[at].color { return false }
  }

  steps.all(step => step.patches.size > 0)
}

// The old order: the design's own, with a new step only where the color changes.
pub spec fn is_old_order(patches: [Patch], steps: [Step]) -> Bool {
  uses_own_colors(patches, steps)
    and steps.flat_map(step => step.patches) == range_list(0, patches.size)
    and wastes_no_step(steps)
}

pub fn check_old_order(patches: [Patch], steps: [Step]) -> Bool {
  claim result == is_old_order(patches, steps)

  order = design.sewing_order(steps)
  for at, index in order {
    if index != at { return false }
  }

  order.size == patches.size and check_own_colors(patches, steps) and check_no_wasted_step(steps)
}
