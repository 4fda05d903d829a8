// The old Python module, legacy/patch_order.py. The glue in old_module.py answers this port.
import glue
import ./design { Patch, Step }

// A patch's cells, as the x and then the y of each, in 8 bytes apiece with the lowest first. Python
// reads those several times faster than a record for each cell.
pub type Shape = List<u8>

// A part of the cloth, with a shape for every patch, which may be empty.
pub type Piece = List<Shape>

// The old module is much faster while its table of cells fits in the processor's cache.
const cells_per_piece = 20_000

// But each piece also costs it some time for each patch, as much as a few cells do.
const least_cells_per_shape = 100

fn piece_count(patches: [Patch]) -> Int {
  cells = patches.sum(patch => patch.cells.size)
  1 + cells / max(cells_per_piece, least_cells_per_shape * patches.size)
}

// Deals the cloth's diagonals into pieces. A cell is only in one piece, so two patches overlap just
// if they do in some piece.
fn dealt(patches: [Patch], count: Int) -> List<Piece> {
  var pieces = List.filled(count, List.filled(patches.size, Shape()))
  for index, patch in patches {
    for cell in patch.cells {
      edit shape = pieces[(cell.x + cell.y).floor_mod(count)][index]
      shape.put_le64(u64.wrap(cell.x))
      shape.put_le64(u64.wrap(cell.y))
    }
  }

  pieces
}

pub fn pieces_of(patches: [Patch]) -> List<Piece> { dealt(patches, piece_count(patches)) }

pub port OldModule {
  // Returns, for each patch, the earlier patches that lie directly beneath one of its cells. It
  // may also list those that are further down.
  find_overlaps(pieces: [Piece]) readonly -> List<List<Size>> fails glue.LibraryError

  // Returns the design's own order, with neighboring patches of one color joined in a step.
  merge_neighbors(colors: [Text]) readonly -> List<Step> fails glue.LibraryError
}
