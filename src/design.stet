// A design is a list of patches, in the order in which its author meant them to be sewn.

// x counts to the right, and y counts down.
pub data Cell { x: Int, y: Int }

// The cells are in the order in which the needle visits them.
pub type Cells = List<Cell> where it.size > 0

pub data Patch { name: Text, color: Text, cells: Cells }
