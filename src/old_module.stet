// The old Python module, legacy/patch_order.py. The glue in old_module.py answers this port.
import glue
import ./design { Patch, Run }

pub port OldModule {
  // Returns, for each patch, the earlier patches that lie directly beneath one of its cells. It
  // may also list those that are further down.
  find_overlaps(patches: [Patch]) readonly -> List<List<Size>> fails glue.LibraryError

  // Returns the design's own order, with neighboring patches of one color joined in a run.
  merge_neighbors(patches: [Patch]) readonly -> List<Run> fails glue.LibraryError
}
