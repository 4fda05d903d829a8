// How long the jumps are, and what moving patches does to that.
import ./design { Cell, Patch, Step }

// Lengths are in hundredths of a cell. With whole numbers, rounding can't make two routes each look
// shorter than the other.
pub const units_per_cell = 100

pub fn distance(from: Cell, to: Cell) -> Int {
  claim never panics

  across = F64(to.x - from.x)
  down = F64(to.y - from.y)
  length = (across * across + down * down).sqrt() * F64(units_per_cell)
  length.round().to_int() else panic("no two Cells are that far apart")
}

// Where the needle starts and ends a patch.
pub data Span { start: Cell, end: Cell }

pub spec fn span_of(patches: [Patch], index: Size) -> Span? {
  cells = (try patches.get(index)).cells
  Span { start: cells[0], end: cells[cells.size - 1] }
}

pub spec fn spans_of(patches: [Patch], order: [Size]) -> [Span?] {
  order.map(index => span_of(patches, index))
}

pub spec fn jump(from: Span?, to: Span?) -> Int {
  (some(first), some(second)) = (from, to) else return 0
  distance(first.end, second.start)
}

// The jump between two places in a list. There's none before its start or after its end.
pub spec fn jump_at(spans: [Span?], from: Int, to: Int) -> Int {
  jump(spans.get(from) else none, spans.get(to) else none)
}

// The jumps from each of these to the next.
pub spec fn length_along(spans: [Span?]) -> Int {
  if spans.size < 2 { return 0 }
  last = spans.size - 1
  length_along(spans[..last]) + jump(spans[last - 1], spans[last])
}

pub spec fn step_length(patches: [Patch], step: Step) -> Int {
  length_along(spans_of(patches, step.patches))
}

// The thread is cut between steps, so there's no jump from one to the next.
pub spec fn jump_length(patches: [Patch], steps: [Step]) -> Int {
  steps.sum(step => step_length(patches, step))
}

pub fn last_cell(patch: Patch) -> Cell { patch.cells[patch.cells.size - 1] }

pub fn between(from: Patch, to: Patch) -> Int { distance(last_cell(from), to.cells[0]) }

pub fn total_length(patches: [Patch], steps: [Step]) -> Int {
  claim result == jump_length(patches, steps)

  var total = 0
  for number, step in steps {
    invariant total == jump_length(patches, steps[..number])

    for at in 1..step.patches.size {
      invariant total
        == jump_length(patches, steps[..number])
          + length_along(spans_of(patches, step.patches).first_items(at))

      total += between(patches[step.patches[at - 1]], patches[step.patches[at]])
    }
  }

  total
}

proof fn length_of_joined(first: [Span?], second: [Span?]) {
  claim length_along(first + second)
    == length_along(first)
      + jump_at(first + second, first.size - 1, first.size)
      + length_along(second)

  if second.size > 0 { length_of_joined(first, second[..second.size - 1]) }
}

// Swapping two neighboring stretches changes only the three jumps at their edges.
pub proof fn length_after_swap(
  spans: [Span?],
  swapped: [Span?],
  start: Int,
  middle: Int,
  end: Int,
) {
  require 0 <= start < middle < end <= spans.size
  require swapped == spans[..start] + spans[middle..end] + spans[start..middle] + spans[end..]
  claim length_along(swapped) - length_along(spans)
    == jump_at(spans, start - 1, middle)
      + jump_at(spans, end - 1, start)
      + jump_at(spans, middle - 1, end)
      - jump_at(spans, start - 1, start)
      - jump_at(spans, middle - 1, middle)
      - jump_at(spans, end - 1, end)

  (head, early, late, tail) =
    (spans[..start], spans[start..middle], spans[middle..end], spans[end..])
  prove spans == head + early + late + tail

  // Before the swap, the length is that of the four parts and the three jumps that join them.
  length_of_joined(head, early)
  length_of_joined(head + early, late)
  length_of_joined(head + early + late, tail)

  // After it, the parts are the same, and only the joins differ.
  length_of_joined(head, late)
  length_of_joined(head + late, early)
  length_of_joined(head + late + early, tail)
}

// How much longer the jumps are with `span` between two others than without it.
pub spec fn detour(before: Span?, span: Span?, after: Span?) -> Int {
  jump(before, span) + jump(span, after) - jump(before, after)
}

pub proof fn length_after_insert(spans: [Span?], longer: [Span?], at: Int, span: Span?) {
  require 0 <= at <= spans.size, longer == spans[..at] + [span] + spans[at..]
  claim length_along(longer)
    == length_along(spans) + detour(spans.get(at - 1) else none, span, spans.get(at) else none)
}
