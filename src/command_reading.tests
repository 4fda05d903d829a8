// How the whole command reads a design file, or refuses it.
import server/scenarios { CommandResult, run_command, write_file }
import ./command { dots_in_a_row, refusal, sun, with_tool }

test "a design that can't be used is refused" with scenarios {
  with_tool(() => {
    expect run_command("x") == refusal(2, "\"x\": no such file or folder")
    expect run_command("-", input: [0xff]) == refusal(1, "the design isn't UTF-8 text")
    expect run_command("-", input: "// Soon\n") == refusal(1, "the design has no patches")
    expect run_command("-", input: "\npatch a")
      == refusal(1, "line 2: expected `patch NAME COLOR at X Y`")
    expect run_command("").exit_code == 2
  })
}

test "a color that's typed in two ways is still one thread" with scenarios {
  with_tool(() => {
    spellings = [("écru", "e\u{301}cru"), ("weiß", "WEISS"), ("red", "red\u{200b}")]
    for (first, second) in spellings {
      dots = dots_in_a_row([first, "blue", second])
      expect run_command("-", input: dots) == run_command("-", input: dots.replace(second, first))
    }
  })
}

test "a file from Windows is read, and a thread is printed as it was first spelled" with scenarios {
  stdout = """
    1. Thread the needle with weiß, and sew:
         snow (patch 1), starting at 0 0
         star (patch 3), starting at 4 0
    2. Change to black, and sew:
         coal (patch 2), starting at 0 0

    Old order      New order
    b b . . w w    b b . . w w
    Key: b = black, w = weiß

                           Old order  New order
    Thread changes                 2          1
    Jumps                          0          1
    Jump length, in cells        0.0        3.0

    The new order saves 1 thread change. No order needs fewer.
    The finished pictures match cell for cell (4 cells).

    """

  with_tool(() => {
    write_file(
      "snow.txt",
      "\u{feff}patch snow Weiß at 0 0\r\n  ##\r\n"
        + "patch coal black at 0 0\r\n  ##\r\n"
        + "patch star WEISS at 4 0\r\n  ##\r\n",
    )
    expect run_command("snow.txt") == CommandResult { stdout }
  })
}

test "a patch isn't lost in a comment whose line ends with a lone CR" with scenarios {
  with_tool(() => {
    mixed = "patch a red at 0 0\n#\n// From another file\rpatch b blue at 2 0\r#\r"
    expect run_command("-", input: mixed)
      == refusal(1, "line 3: a line has to end with LF or CR LF, and not another kind of break")
  })
}

test "rows whose `patch` line is commented out aren't sewn in another patch's color"
    with scenarios {
  with_tool(() => {
    stray = "this row has no `patch` line or other row just above it"
    expect run_command("-", input: "patch a red at 0 0\n#\n// patch b blue at 5 5\n###\n")
      == refusal(1, "line 4: {stray}")

    write_file("ann.txt", sun)
    write_file(
      "ben.txt",
      """
        patch roof red at 0 0
          ##
          //patch wall white at 0 1 // later
          // ##
          ##

        """,
    )

    expect run_command("ann.txt ben.txt") == refusal(1, "ben.txt: line 5: {stray}")
  })
}

test "a spare `patch` line, a note and a patch that's all commented out are passed over"
    with scenarios {
  input = """
    patch roof red at 0 0
    // patch roof blue at 0 0
    ##
    // patch of shade below
    #.
    // patch wall white at 0 2
    // ##
    patch door green at 0 1
    ##

    """

  stdout = """
    1. Thread the needle with red, and sew:
         roof (patch 1), starting at 0 0
    2. Change to green, and sew:
         door (patch 2), starting at 0 1

    Old order    New order
    r r          r r
    g g          g g
    Key: r = red, g = green

                           Old order  New order
    Thread changes                 1          1
    Jumps                          0          0
    Jump length, in cells        0.0        0.0

    The new order saves 0 thread changes. No order needs fewer.
    The finished pictures match cell for cell (4 cells).

    """

  with_tool(() => { expect run_command("-", input) == CommandResult { stdout } })
}

test "a commented-out `patch` line ends a patch whose only row is empty" with scenarios {
  with_tool(() => {
    input = "patch a red at 0 0\n#\npatch b blue at 2 0\n..\n// patch c red at 5 5\n#\n"
    expect run_command("-", input) == refusal(1, "line 3: this patch has no # to sew")
  })
}

test "rows have to be indented alike, even with a comment between them" with scenarios {
  uneven = "this row isn't indented like the one above it (write . for an empty cell)"
  with_tool(() => {
    expect run_command("-", input: "patch a red at 0 0\n  ###\n  // the stem\n   #\n")
      == refusal(1, "line 4: {uneven}")
  })
}

test "an unseen direction mark in a name, a color or --needle is ignored" with scenarios {
  stdout = """
    Turn 1: -
    1. Keep red in the needle, and sew:
         left (patch 1), starting at 0 0
         right (patch 2), starting at 1 0

    Old order    New order
    r r r        r r r
    Key: r = red

                           Old order  New order
    Thread changes                 0          0
    Jumps                          1          1
    Jump length, in cells        0.0        0.0

    The new order saves 0 thread changes. No order needs fewer.
    The finished pictures match cell for cell (3 cells).

    """

  with_tool(() => {
    input = "patch left\u{200e} red\u{200f} at 0 0\n##\npatch right \u{61c}red at 1 0\n##\n"
    for needle in ["red\u{200e}", "\u{200f}red", "r\u{61c}ed"] {
      expect run_command("--needle {needle} -", input) == CommandResult { stdout }
    }

    expect run_command("-", input: "patch a red at 0 0\n#\npatch b red\u{202e} at 2 0\n#\n")
      == refusal(1, "line 3: a name or a color can't have a control character in it")
  })
}
