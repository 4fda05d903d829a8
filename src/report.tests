import ./sketches { own_order, rectangle }

test "a search that gave up doesn't promise the fewest changes" {
  patches = [rectangle("red", 0, 0)]
  plan = Plan.checked(patches, own_order(patches), own_order(patches))
  expect verdict(Outcome { plan, is_fewest: false })
    == "The new order saves 0 thread changes. There were too many orders to try them all.\n"
}
