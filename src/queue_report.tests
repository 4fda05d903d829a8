import ./sketches { plan_queue, queue_of }

test "turns are named in sewing order, and the totals come once" {
  queue = queue_of(["b b", "r b r"], needle: "r")
  outcome = plan_queue(queue)
  expect write(Outcome { ..outcome, is_fewest: false }, ["ann", "ben"]) == """
    Turn 1: ben
    1. Keep r in the needle, and sew:
         box (patch 1), starting at 0 0
         box (patch 3), starting at 2 0
    2. Change to b, and sew:
         box (patch 2), starting at 1 0

    Old order    New order
    r b r        r b r
    Key: r = r, b = b

    Turn 2: ann
    1. Keep b in the needle, and sew:
         box (patch 1), starting at 0 0
         box (patch 2), starting at 1 0

    Old order    New order
    b b          b b
    Key: b = b

                           Old order  New order
    Thread changes                 4          1
    Jumps                          1          2
    Jump length, in cells        1.0        3.0

    The new order saves 3 thread changes. There were too many orders to try them all.
    The finished pictures match cell for cell (5 cells).

    """
}
