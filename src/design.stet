// A design is a list of patches, in the order in which its author meant them to be sewn.

// A patch's corner fits in 32 bits, and its rows are part of a text, which has at most 2^48 bytes.
pub type Coordinate = Int where -(1 << 31) <= it <= (1 << 31) + (1 << 48)

// x counts to the right, and y counts down.
pub data Cell { x: Coordinate, y: Coordinate }

// The cells are in the order in which the needle visits them.
pub type Cells = List<Cell> where it.size > 0

pub data Patch { name: Text, color: Text, cells: Cells }

// What's sewn with one threading of the needle. A patch is named by its index in the design.
pub data Run { color: Text, patches: List<Size> }

// The first threading isn't a change.
pub fn thread_changes(runs: [Run]) -> Int { max(runs.size - 1, 0) }

pub fn sewing_order(runs: [Run]) -> List<Size> { runs.flat_map(run => run.patches) }
