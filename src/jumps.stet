// Shortens the jumps between the patches of one step. No patch leaves its step, so this can't add a
// thread change.
import ./design { Cell, Patch, Step }
import ./lengths { Span, distance, jump_at, last_cell, length_along, step_length, spans_of }

// The most patches that are moved at once. More finds slightly shorter routes, but takes longer.
const longest_stretch = 32

// Most routes settle in under 20 passes. But a stray patch only moves back by one stretch in each.
const most_passes = 32

// A patch of the step. `waits_for` has the numbers of the stops that have to come before it.
type Stop { start: Cell, end: Cell, waits_for: List<Size> }

spec fn span_of_stop(stops: [Stop], number: Size) -> Span? {
  stop = try stops.get(number)
  Span { start: stop.start, end: stop.end }
}

spec fn spans_along(stops: [Stop], order: [Size]) -> [Span?] {
  order.map(number => span_of_stop(stops, number))
}

// Starts at the first stop, and always goes on to the nearest one that's free.
fn nearest_first(stops: [Stop]) -> List<Size> {
  var route = List<Size>(), is_sewn = List.filled(stops.size, false)
  while route.size < stops.size {
    here = if route.last() is some(last) { stops[last].end } else { stops[0].start }
    var nearest: Size? = none, shortest = Int.max_value()
    for number, stop in stops {
      if is_sewn[number] { continue }
      length = distance(here, stop.start)
      if length < shortest and stop.waits_for.all(lower => is_sewn[lower]) {
        nearest = number
        shortest = length
      }
    }

    next = nearest else panic("the earliest stop that's left is always free")
    is_sewn[next] = true
    route.push(next)
  }

  route
}

// `order` lists the stops' numbers, and `places` says where each stop is in that list.
type Route { stops: [Stop], order: List<Size>, places: List<Size> }

// The jump between two places in the route. There's none before its start or after its end.
fn Route.jump(self, from: Int, to: Int) -> Int {
  claim result == jump_at(spans_along(@stops, @order), from, to)

  if from < 0 or to == @order.size { return 0 }
  distance(@stops[@order[from]].end, @stops[@order[to]].start)
}

fn Route.length(self) -> Int {
  claim result == length_along(spans_along(@stops, @order))

  var length = 0
  for place in 1..@order.size {
    invariant length == length_along(spans_along(@stops, @order).first_items(place))

    length += @jump(place - 1, place)
  }

  length
}

// Whether it's shorter to sew the places middle..end before start..middle.
spec fn is_shorter_swapped(spans: [Span?], start: Int, middle: Int, end: Int) -> Bool {
  jump_at(spans, start - 1, middle)
      + jump_at(spans, end - 1, start)
      + jump_at(spans, middle - 1, end)
    < jump_at(spans, start - 1, start)
      + jump_at(spans, middle - 1, middle)
      + jump_at(spans, end - 1, end)
}

// Finds an `end` for which it's shorter to sew the places middle..end before start..middle.
fn Route.find_swap(self, start: Size, middle: Size) -> Size? {
  claim if result is some(end) {
    middle < end <= @order.size
      and is_shorter_swapped(spans_along(@stops, @order), start, middle, end)
  }

  gain = @jump(start - 1, start) + @jump(middle - 1, middle) - @jump(start - 1, middle)
  for last in middle..min(middle + longest_stretch, @order.size) {
    if @stops[@order[last]].waits_for.any(lower => start <= @places[lower] < middle) { break }
    end = last + 1
    if @jump(last, start) + @jump(middle - 1, end) - @jump(last, end) < gain { return end }
  }

  none
}

fn Route.swap(edit self, start: Size, middle: Size, end: Size) {
  proved require start < middle < end <= @order.size
  spec before = old @order
  claim @order == before[..start] + before[middle..end] + before[start..middle] + before[end..]

  @order[start..middle].reverse()
  @order[middle..end].reverse()
  @order[start..end].reverse()
  for place in start..end { @places[@order[place]] = place }
}

// Swaps neighboring stretches of the route where that shortens it.
fn improved(stops: [Stop], take order: List<Size>) -> Route {
  spec at_first = length_along(spans_along(stops, old order))
  claim result.stops == stops and length_along(spans_along(stops, result.order)) <= at_first

  var places = List.filled(order.size, Size(0))
  for place, number in order { places[number] = place }

  var route = Route { stops, order, places }
  for _ in 0..most_passes {
    invariant route.stops == stops and length_along(spans_along(stops, route.order)) <= at_first

    var has_changed = false
    for middle in 1..stops.size {
      for start in max(middle - longest_stretch, 0)..middle {
        end = route.find_swap(start, middle) else continue
        spec before = spans_along(stops, route.order)
        route.swap(start, middle, end)
        proof lengths.length_after_swap(before, spans_along(stops, route.order), start, middle, end)
        has_changed = true
      }
    }

    if not has_changed { break }
  }

  route
}

// `beneath` lists, for each patch, the patches that have to be sewn before it. `step` has to follow
// that already.
pub fn shorten(patches: [Patch], beneath: [List<Size>], step: Step) -> Step {
  claim result.color == step.color
  claim step_length(patches, result) <= step_length(patches, step)

  var numbers = Map<Size, Size>(), stops = List<Stop>()
  for number, index in step.patches {
    invariant stops.size == number
    invariant every each in 0..number {
      span_of_stop(stops, each) == lengths.span_of(patches, step.patches[each])
    }

    numbers[index] = number
    waits_for = beneath[index].filter_map(lower => numbers.get(lower))
    stops.push(Stop { start: patches[index].cells[0], end: last_cell(patches[index]), waits_for })
  }

  // The step's own order is one of the starting points, so the result is never longer than that.
  as_given = List.filled_by(stops.size, number => Size(number))
  prove spans_along(stops, as_given) == spans_of(patches, step.patches)
  own = improved(stops, as_given)
  nearest = improved(stops, nearest_first(stops))
  best = if nearest.length() < own.length() { nearest.order } else { own.order }
  shortened = best.map(number => step.patches[number])
  prove spans_along(stops, best) == spans_of(patches, shortened)
  Step { color: step.color, patches: shortened }
}
