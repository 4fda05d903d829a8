// The whole command, with --outward.
import server/scenarios { CommandResult, run_command, write_file }
import ./command { refusal, with_tool }
import ./old_module { OldModule }

const beads = """
  patch one red at 0 0
    #
  patch two red at 2 0
    #
  patch three red at 4 0
    #
  patch four red at 6 0
    #
  patch five red at 8 0
    #

  """

test "--outward sews a line of beads from the middle one" with scenarios {
  stdout = """
    1. Thread the needle with red, and sew:
         three (patch 3), starting at 4 0
         two (patch 2), starting at 2 0
         four (patch 4), starting at 6 0
         one (patch 1), starting at 0 0
         five (patch 5), starting at 8 0

    Old order            New order
    r . r . r . r . r    r . r . r . r . r
    Key: r = red

                           Old order  New order
    Thread changes                 0          0
    Jumps                          4          4
    Jump length, in cells        8.0       20.0

    The new order saves 0 thread changes. No order needs fewer.
    The finished pictures match cell for cell (5 cells).

    """

  with_tool(() => {
    write_file("beads.txt", beads)
    expect run_command("--outward beads.txt") == CommandResult { stdout }
  })
}

test "without --outward, a line of beads is sewn from end to end" with scenarios {
  stdout = """
    1. Thread the needle with red, and sew:
         one (patch 1), starting at 0 0
         two (patch 2), starting at 2 0
         three (patch 3), starting at 4 0
         four (patch 4), starting at 6 0
         five (patch 5), starting at 8 0

    Old order            New order
    r . r . r . r . r    r . r . r . r . r
    Key: r = red

                           Old order  New order
    Thread changes                 0          0
    Jumps                          4          4
    Jump length, in cells        8.0        8.0

    The new order saves 0 thread changes. No order needs fewer.
    The finished pictures match cell for cell (5 cells).

    """

  with_tool(() => {
    write_file("beads.txt", beads)
    expect run_command("beads.txt") == CommandResult { stdout }
  })
}

test "--outward orders each color within its own step" with scenarios {
  input = """
    patch left-petals pink at 0 0
      ###
      ###
      ###
    patch left-heart yellow at 1 1
      #
    patch middle-petals pink at 5 0
      ###
      ###
      ###
    patch middle-heart yellow at 6 1
      #
    patch right-petals pink at 9 0
      #####
      #####
      #####
    patch right-heart yellow at 11 1
      #

    """

  stdout = """
    1. Thread the needle with pink, and sew:
         middle-petals (patch 3), starting at 5 0
         right-petals (patch 5), starting at 9 0
         left-petals (patch 1), starting at 0 0
    2. Change to yellow, and sew:
         middle-heart (patch 4), starting at 6 1
         right-heart (patch 6), starting at 11 1
         left-heart (patch 2), starting at 1 1

    Old order                      New order
    p p p . . p p p . p p p p p    p p p . . p p p . p p p p p
    p y p . . p y p . p p y p p    p y p . . p y p . p p y p p
    p p p . . p p p . p p p p p    p p p . . p p p . p p p p p
    Key: p = pink, y = yellow

                           Old order  New order
    Thread changes                 5          1
    Jumps                          0          4
    Jump length, in cells        0.0       31.0

    The new order saves 4 thread changes. No order needs fewer.
    The finished pictures match cell for cell (33 cells).

    """

  with_tool(() => {
    expect run_command("--outward -", input: input) == CommandResult { stdout }
  })
}

test "--outward sews a border last, though it's centered" with scenarios {
  badge = """
    patch border gold at -4 -3
      #########
      #.......#
      #.......#
      #.......#
      #.......#
      #.......#
      #########
    patch dot gold at 2 1
      #
    patch bar gold at -2 -1
      ##

    """

  stdout = """
    1. Thread the needle with gold, and sew:
         bar (patch 3), starting at -2 -1
         dot (patch 2), starting at 2 1
         border (patch 1), starting at -4 -3

    Old order            New order
    g g g g g g g g g    g g g g g g g g g
    g . . . . . . . g    g . . . . . . . g
    g . g g . . . . g    g . g g . . . . g
    g . . . . . . . g    g . . . . . . . g
    g . . . . . g . g    g . . . . . g . g
    g . . . . . . . g    g . . . . . . . g
    g g g g g g g g g    g g g g g g g g g
    Key: g = gold

                           Old order  New order
    Thread changes                 0          0
    Jumps                          2          2
    Jump length, in cells        7.3       10.8

    The new order saves 0 thread changes. No order needs fewer.
    The finished pictures match cell for cell (31 cells).

    """

  with_tool(() => {
    write_file("badge.txt", badge)
    expect run_command("badge.txt --outward") == CommandResult { stdout }
  })
}

test "--outward's middle may fall between cells, and empty cells don't move it" with scenarios {
  dots = """
    patch a blue at 0 2
      #
    patch b blue at 5 4
      #......
      .......
      .......
    patch c blue at 3 3
      #
    patch d blue at 2 3
      #
    patch e blue at 4 2
      #

    """

  stdout = """
    1. Thread the needle with blue, and sew:
         c (patch 3), starting at 3 3
         d (patch 4), starting at 2 3
         e (patch 5), starting at 4 2
         a (patch 1), starting at 0 2
         b (patch 2), starting at 5 4

    Old order      New order
    b . . . b .    b . . . b .
    . . b b . .    . . b b . .
    . . . . . b    . . . . . b
    Key: b = blue

                           Old order  New order
    Thread changes                 0          0
    Jumps                          4          4
    Jump length, in cells       10.9       12.6

    The new order saves 0 thread changes. No order needs fewer.
    The finished pictures match cell for cell (5 cells).

    """

  with_tool(() => {
    write_file("dots.txt", dots)
    expect run_command("--outward dots.txt") == CommandResult { stdout }
  })
}

test "--outward compares distances exactly, however large" with scenarios {
  far = """
    patch a red at -2000000000 1
      #
    patch b red at 2000000000 0
      #
    patch c red at 7 -1
      #

    """

  stdout = """
    1. Thread the needle with red, and sew:
         c (patch 3), starting at 7 -1
         b (patch 2), starting at 2000000000 0
         a (patch 1), starting at -2000000000 1

    At 4000000001 by 3 cells, the pictures are too large to draw here.

                              Old order     New order
    Thread changes                    0             0
    Jumps                             2             2
    Jump length, in cells  5999999993.0  5999999993.0

    The new order saves 0 thread changes. No order needs fewer.
    The finished pictures match cell for cell (3 cells).

    """

  with_tool(() => {
    write_file("far.txt", far)
    expect run_command("--outward far.txt") == CommandResult { stdout }
  })
}

test "--outward gives each design in a queue its own middle" with scenarios {
  ann = """
    patch sky blue at 0 0
      #######
    patch star white at 0 0
      #
    patch moon white at 4 0
      #

    """

  ben = """
    patch leaf green at 20 10
      #
    patch bud green at 22 10
      #
    patch stem green at 25 10
      #
    patch pond blue at 25 10
      ##

    """

  stdout = """
    Turn 1: ben.txt
    1. Keep green in the needle, and sew:
         bud (patch 2), starting at 22 10
         stem (patch 3), starting at 25 10
         leaf (patch 1), starting at 20 10
    2. Change to blue, and sew:
         pond (patch 4), starting at 25 10

    Old order        New order
    g . g . . b b    g . g . . b b
    Key: g = green, b = blue

    Turn 2: ann.txt
    1. Keep blue in the needle, and sew:
         sky (patch 1), starting at 0 0
    2. Change to white, and sew:
         moon (patch 3), starting at 4 0
         star (patch 2), starting at 0 0

    Old order        New order
    w b b b w b b    w b b b w b b
    Key: w = white, b = blue

                           Old order  New order
    Thread changes                 4          2
    Jumps                          3          3
    Jump length, in cells        9.0       12.0

    The new order saves 2 thread changes. No order needs fewer.
    The finished pictures match cell for cell (11 cells).

    """

  with_tool(() => {
    write_file("ann.txt", ann)
    write_file("ben.txt", ben)
    expect run_command("--needle green --outward ann.txt ben.txt") == CommandResult { stdout }
  })
}

test "with --outward, a patch waits for one beneath it, even of its own color" with scenarios {
  input = """
    patch leaf green at 0 0
    ###
    patch vein green at 2 0
    ###
    patch bud green at 7 0
    #
    patch tip green at 10 0
    #

    """

  stdout = """
    1. Thread the needle with green, and sew:
         bud (patch 3), starting at 7 0
         leaf (patch 1), starting at 0 0
         vein (patch 2), starting at 2 0
         tip (patch 4), starting at 10 0

    Old order                New order
    g g g g g . . g . . g    g g g g g . . g . . g
    Key: g = green

                           Old order  New order
    Thread changes                 0          0
    Jumps                          3          3
    Jump length, in cells        6.0       13.0

    The new order saves 0 thread changes. No order needs fewer.
    The finished pictures match cell for cell (7 cells).

    """

  with_tool(() => {
    expect run_command("--outward -", input) == CommandResult { stdout }
  })
}

test "--outward keeps an overlap within a step, even if Python misses it" with scenarios {
  with_tool(() => {
    layered = "patch far red at 0 0\n#\npatch near red at 0 0\n###"
    usual = run_command("-", input: layered)
    expect usual.stdout.contains("far (patch 1), starting at 0 0\n     near (patch 2)")
    expect run_command("--outward -", input: layered) == usual

    OldModule.find_overlaps.answer_next([[], []])
    expect run_command("--outward -", input: layered) == usual
  })
}

test "with --outward, a mistaken design is still refused with its line" with scenarios {
  with_tool(() => {
    write_file("bad.txt", "patch a red at 0 0\n  #x\n")
    expect run_command("--outward bad.txt")
      == refusal(1, "line 2: expected a `patch` line, or a row that has only # and . in it")
  })
}

test "the help describes --outward" with scenarios {
  with_tool(() => {
    expect run_command("--help").stdout
      .contains("--outward       sew each step's patches nearest the design's middle first\n")
  })
}
