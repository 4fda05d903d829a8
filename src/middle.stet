// How far each patch is from its design's middle.
//
// The middle may fall between cells, so distances are in half cells. They're also left squared,
// which keeps them whole numbers, and doesn't change which of two is less.
import ./design { Cell, Frame, Patch }

fn cell_distance(frame: Frame, cell: Cell) -> i128 {
  across = i128(2 * cell.x - frame.left - frame.right)
  down = i128(2 * cell.y - frame.top - frame.bottom)
  across * across + down * down
}

// For each patch, the distance from the middle to its nearest cell.
pub fn distances(patches: [Patch]) -> List<i128> {
  frame = Frame.around(patches.flat_map(patch => patch.cells)) else return []
  patches.map(patch => {
    patch.cells.map(cell => cell_distance(frame, cell)).min() else panic("a patch has a cell")
  })
}
