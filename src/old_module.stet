// The old Python module, legacy/patch_order.py. The glue in old_module.py answers this port.
import glue
import ./design { Patch, Run }

// A patch's cells, as the x and then the y of each, in 8 bytes apiece with the lowest first. Python
// reads those several times faster than a record for each cell.
pub type Shape = List<u8>

pub fn shapes_of(patches: [Patch]) -> List<Shape> {
  patches.map(patch => {
    var shape = Shape()
    for cell in patch.cells {
      shape.put_le64(u64.wrap(cell.x))
      shape.put_le64(u64.wrap(cell.y))
    }

    shape
  })
}

pub port OldModule {
  // Returns, for each patch, the earlier patches that lie directly beneath one of its cells. It
  // may also list those that are further down.
  find_overlaps(shapes: [Shape]) readonly -> List<List<Size>> fails glue.LibraryError

  // Returns the design's own order, with neighboring patches of one color joined in a run.
  merge_neighbors(colors: [Text]) readonly -> List<Run> fails glue.LibraryError
}
