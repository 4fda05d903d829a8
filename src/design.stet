// A design is a list of patches, in the order in which its author meant them to be sewn.

// A patch's corner fits in 32 bits, and its rows are part of a text, which has at most 2^48 bytes.
pub type Coordinate = Int where -(1 << 31) <= it <= (1 << 31) + (1 << 48)

// x counts to the right, and y counts down.
pub data Cell { x: Coordinate, y: Coordinate }

// The smallest rectangle that holds some cells. It includes its edges.
pub data Bounds { left: Coordinate, top: Coordinate, right: Coordinate, bottom: Coordinate }

pub fn Bounds.around(cells: [Cell]) -> Bounds? {
  xs = cells.map(cell => cell.x)
  ys = cells.map(cell => cell.y)
  Bounds { left: try xs.min(), top: try ys.min(), right: try xs.max(), bottom: try ys.max() }
}

// The cells are in the order in which the needle visits them.
pub type Cells = List<Cell> where it.size > 0

// A patch may have hundreds of thousands of cells, so its copies share them.
pub data Patch { name: Text, color: Text, cells: Frozen<Cells> }

pub type Design = List<Patch> where it.size > 0

// One of the numbered instructions: a thread, and what's sewn with it before the next. A patch is
// named by its index in the design.
pub data Step { color: Text, patches: List<Size> }

// Threading an empty needle isn't a change, and nor is having nothing more to sew.
pub fn is_change(from: Str?, to: Str?) -> Bool {
  from is not none and to is not none and from != to
}

// `needle` is the color that's already threaded, if any is.
pub fn thread_changes(steps: [Step], needle: Str? = none) -> Int {
  first = steps.first() else return 0
  Int(is_change(needle, first.color)) + steps.size - 1
}

// The thread that these steps begin with, and the one that they leave in the needle.
pub fn first_thread(steps: [Step]) -> Str? { steps.first()?.color }
pub fn last_thread(steps: [Step]) -> Str? { steps.last()?.color }

pub fn sewing_order(steps: [Step]) -> List<Size> { steps.flat_map(step => step.patches) }

pub spec fn same_step_colors(first: [Step], second: [Step]) -> Bool {
  first.size == second.size and every at in 0..first.size { first[at].color == second[at].color }
}
