// How far each patch is from its design's middle.
//
// The middle may fall between cells, so distances are in half cells. They're also left squared,
// which keeps them whole numbers, and doesn't change which of two is less.
import ./design { Bounds, Cell, Patch }

// A list's own `min` can't be used here, since a squared distance may not fit in 64 bits.
spec fn least(numbers: [Int]) -> Int {
  claim every number in numbers { result <= number }
  claim numbers.size == 0 or any number in numbers { result == number }

  last = numbers.last() else return 0
  if numbers.size == 1 { last } else { min(least(numbers[..numbers.size - 1]), last) }
}

// Twice the number that's halfway between the least and the greatest.
spec fn twice_halfway(numbers: [Int]) -> Int {
  least(numbers) - least(numbers.map(number => -number))
}

// A point, counted in half cells.
spec data Middle { x: Int, y: Int }

spec fn middle_of(cells: [Cell]) -> Middle {
  Middle {
    x: twice_halfway(cells.map(cell => Int(cell.x))),
    y: twice_halfway(cells.map(cell => Int(cell.y))),
  }
}

spec fn Middle.distance_to(self, cell: Cell) -> Int {
  (2 * cell.x - @x) * (2 * cell.x - @x) + (2 * cell.y - @y) * (2 * cell.y - @y)
}

// The distance from the design's middle to the patch's nearest cell.
pub spec fn distance_of(patches: [Patch], index: Size) -> Int {
  middle = middle_of(patches.flat_map(patch => patch.cells))
  patch = patches.get(index) else return 0
  least(patch.cells.map(cell => middle.distance_to(cell)))
}

spec fn center_of(bounds: Bounds) -> Middle {
  Middle { x: bounds.left + bounds.right, y: bounds.top + bounds.bottom }
}

fn cell_distance(bounds: Bounds, cell: Cell) -> i128 {
  claim result == center_of(bounds).distance_to(cell)

  across = i128(2 * cell.x - bounds.left - bounds.right)
  down = i128(2 * cell.y - bounds.top - bounds.bottom)
  across * across + down * down
}

fn patch_distance(bounds: Bounds, patch: Patch) -> i128 {
  claim result == least(patch.cells.map(cell => center_of(bounds).distance_to(cell)))

  patch.cells.map(cell => cell_distance(bounds, cell)).min() else panic("a patch has a cell")
}

pub fn distances(patches: [Patch]) -> List<i128> {
  claim result.size == patches.size
    and every index in 0..patches.size { result[index] == distance_of(patches, index) }

  cells = patches.flat_map(patch => patch.cells)
  bounds = Bounds.around(cells) else return []
  prove center_of(bounds) == middle_of(cells)
  patches.map(patch => patch_distance(bounds, patch))
}
