// Checks the overlaps that Python reports. One that it made up would keep the search from orders
// that are allowed, and the search would then wrongly say that no order needs fewer changes.
import ./design { Cell, Patch }
import ./rules { covers }

pub spec fn overlap(patches: [Patch], first: Int, second: Int) -> Bool {
  any cell: Cell {
    covers(patches, first, cell) and covers(patches, second, cell)
  }
}

// Each patch has a list, of earlier patches that share a cell with it. A list may leave some out.
pub spec fn are_real(patches: [Patch], beneath: [List<Size>]) -> Bool {
  beneath.size == patches.size and every upper in 0..beneath.size {
    every lower in beneath[upper] { lower < upper and overlap(patches, lower, upper) }
  }
}

// Goes through the smaller patch, since a background may lie beneath thousands of dots.
fn share_a_cell(first: Set<Cell>, second: Set<Cell>) -> Bool {
  claim result == any cell: Cell { first.has(cell) and second.has(cell) }

  if first.size <= second.size {
    first.any(cell => second.has(cell))
  } else {
    second.any(cell => first.has(cell))
  }
}

pub fn check_real(patches: [Patch], beneath: [List<Size>]) -> Bool {
  claim result == are_real(patches, beneath)

  if beneath.size != patches.size { return false }
  shapes = patches.map(patch => Set.of(patch.cells))
  for upper, listed in beneath {
    for lower in listed {
      if lower >= upper or not share_a_cell(shapes[lower], shapes[upper]) { return false }
    }
  }

  true
}

// For each patch, those that lie directly beneath one of its cells, once each and in order.
pub fn directly_beneath(patches: [Patch]) -> List<List<Size>> {
  claim are_real(patches, result)

  var direct = List<List<Size>>(), top = Map<Cell, Size>()
  for upper, patch in patches {
    invariant every cell, lower in top { lower < upper and covers(patches, lower, cell) }

    direct.push(Set.of(patch.cells.filter_map(cell => top.get(cell))).keys().sorted())
    for cell in patch.cells { top[cell] = upper }
  }

  direct
}

// Keeps just the patches that lie directly beneath each one. The rest of a stack follows from
// those, and would only use up the search's effort.
pub fn only_direct(patches: [Patch], beneath: [List<Size>]) -> List<List<Size>> {
  proved require are_real(patches, beneath)
  claim are_real(patches, result)

  direct = directly_beneath(patches)
  List.filled_by(patches.size, upper => {
    listed = Set.of(beneath[upper])
    direct[upper].filter(lower => listed.has(lower))
  })
}
