// The whole command, on one design.
import server/scenarios { CommandResult, run_command }
import ./command { flags, flags_report, with_tool }

test "a design is read from a file or from standard input" with scenarios {
  with_tool(() => {
    expect run_command("flags.txt") == CommandResult { stdout: flags_report }
    expect run_command("-", input: flags) == run_command("flags.txt")
  })
}

test "a wide design's drawings go one above the other, with a letter for each color"
    with scenarios {
  input = """
    patch post blue at 0 0
    #
    patch rail black at 0 0
    #######################
    patch bird blue at 22 0
    #
    patch berry blue at 23 0
    ##

    """

  stdout = """
    1. Thread the needle with blue, and sew:
         post (patch 1), starting at 0 0
    2. Change to black, and sew:
         rail (patch 2), starting at 0 0
    3. Change to blue, and sew:
         bird (patch 3), starting at 22 0
         berry (patch 4), starting at 23 0

    Old order
    b b b b b b b b b b b b b b b b b b b b b b l l l

    New order
    b b b b b b b b b b b b b b b b b b b b b b l l l
    Key: b = black, l = blue

                           Old order  New order
    Thread changes                 2          2
    Jumps                          1          1
    Jump length, in cells        1.0        1.0

    The new order saves 0 thread changes. No order needs fewer.
    The finished pictures match cell for cell (25 cells).

    """

  with_tool(() => { expect run_command("-", input) == CommandResult { stdout } })
}
