import ./sketches { queue_of }

fn for_first(queue: Queue, effort: Size = search.default_effort) -> (Text, Bool) {
  ways = find(queue, 0, surveys.survey_each(queue.designs)[0], effort)
  (ways.all.map(way => way.map(step => step.color).join("")).join(" "), ways.is_complete)
}

test "the design's own order comes first, and then what it gets alone" {
  expect for_first(queue_of(["r g r"])) == ("rgr rg", true)
}

test "only the needle's color and those of other designs are tried at the ends" {
  expect for_first(queue_of(["r g b w"], needle: "g")) == ("rgbw grbw", true)
  expect for_first(queue_of(["r g b w", "b"])) == ("rgbw rgwb brgw", true)
  expect for_first(queue_of(["rgbw", "b"], needle: "g")) == ("rgbw", true)
}

test "a small design is searched in full, however little effort there is" {
  dots = "a b c d e f g h i j"
  (ways, is_complete) = for_first(queue_of([dots, dots]), effort: 0)
  expect ways.words().count() == 10 * 9 and is_complete
}

test "a larger design with no overlaps is searched in full, however little effort there is" {
  dots = "a b c d e f g h i j k"
  (ways, is_complete) = for_first(queue_of([dots, dots]), effort: 0)
  expect ways.words().count() == 11 * 10 and is_complete
}

test "a design with too many pairs of colors still tries the needle's, and admits to the rest" {
  dots = "a b c d e f g h i j kk"
  expect for_first(queue_of([dots, dots], needle: "f"), effort: 0)
    == ("abcdefghijk bcdefghijka fabcdeghijk fbcdeghijka", false)
}
