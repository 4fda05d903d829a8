import ./sketches { own_order, rectangle }

test "a search that gave up doesn't promise the fewest changes" {
  patches = [rectangle("red", 0, 0)]
  plan = Plan.checked(patches, own_order(patches), own_order(patches))
  text = write(Outcome { plan, is_fewest: false })
  expect text.lines().last_items(2)[0]
    == "The new order saves 0 thread changes. There were too many orders to try them all."
}

fn headings_from(needle: Text?) -> List<Text> {
  patches = [rectangle("red", 0, 0), rectangle("blue", 0, 0)]
  text = instructions(Plan.checked(patches, own_order(patches), own_order(patches), needle))
  text.lines().filter(line => not line.starts_with(" ")).map(line => "{line}")
}

test "the first step depends on what's in the needle" {
  second = "2. Change to blue, and sew:"
  expect headings_from(none) == ["1. Thread the needle with red, and sew:", second]
  expect headings_from("red") == ["1. Keep red in the needle, and sew:", second]
  expect headings_from("blue") == ["1. Change to red, and sew:", second]
}
