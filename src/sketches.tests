// Small designs for tests. They have few colors and little room, so patches often overlap.
import ./design { Cell, Patch }

pub type Thread = red | green | blue | gold
pub type Offset = Int where 0 <= it <= 4
pub type Side = Int where 1 <= it <= 2
pub data Sketch { thread: Thread, x: Offset, y: Offset, width: Side, height: Side }

pub fn rectangle(color: Str, x: Int, y: Int, width: Int = 1, height: Int = 1) -> Patch {
  cells = List.filled_by(width * height, at => Cell { x: x + at % width, y: y + at / width })
  Patch { name: "box", color, cells }
}

pub fn sketched(sketches: [Sketch]) -> List<Patch> {
  sketches.map(each => rectangle(each.thread.name, each.x, each.y, each.width, each.height))
}

pub fn share_a_cell(a: Patch, b: Patch) -> Bool { a.cells.any(cell => b.cells.has(cell)) }
