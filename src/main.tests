// These tests run the real main on a simulated machine.
import server/scenarios { CommandResult, run_command }
import ./old_module { OldModule }

const flags = """
  patch left red at 0 0
    ##
  patch middle white at 1 0
    ##
  patch right red at 5 0
    ##
  """

const flags_report = """
  1. Thread the needle with red, and sew:
       left (patch 1), starting at 0 0
       right (patch 3), starting at 5 0
  2. Change to white, and sew:
       middle (patch 2), starting at 1 0

  Old order        New order
  r w w . . r r    r w w . . r r
  Key: r = red, w = white

                         Old order  New order
  Thread changes                 2          1
  Jumps                          0          1
  Jump length, in cells        0.0        4.0

  The new order saves 1 thread change. No order needs fewer.
  The finished pictures match cell for cell (5 cells).

  """

fn with_tool(scene: fn()) {
  scenarios.run(main, autostart: false, files: [("flags.txt", flags)], scene)
}

test "a design is read from a file or from standard input" with scenarios {
  with_tool(() => {
    expect run_command("flags.txt") == CommandResult { stdout: flags_report }
    expect run_command("-", input: flags) == run_command("flags.txt")
  })
}

fn refusal(exit_code: u8, message: Str) -> CommandResult {
  CommandResult { exit_code, stderr: "rethread: {message}\n" }
}

test "a design that can't be used is refused" with scenarios {
  with_tool(() => {
    expect run_command("x") == refusal(2, "\"x\": no such file or folder")
    expect run_command("-", input: [0xff]) == refusal(1, "the design isn't UTF-8 text")
    expect run_command("-", input: "// Soon\n") == refusal(1, "the design has no patches")
    expect run_command("-", input: "\npatch a")
      == refusal(1, "line 2: expected `patch NAME COLOR at X Y`")
    expect run_command("").exit_code == 2
  })
}

test "nothing is printed if Python's answer would spoil the picture" with scenarios {
  with_tool(() => {
    OldModule.find_overlaps.answer_next([[], [], []])
    sandwich = "patch a red at 0 0\n#\npatch b blue at 0 0\n#\npatch c red at 0 0\n#"
    expect run_command("-", input: sandwich)
      == refusal(3, "the new order swaps two patches that overlap")
  })
}

test "nothing is printed if Python makes up an overlap" with scenarios {
  with_tool(() => {
    dots = "patch a red at 0 0\n#\npatch b blue at 2 0\n#\npatch c red at 4 0\n#"
    expect run_command("-", input: dots).stdout.contains("saves 1 thread change. No order needs")

    OldModule.find_overlaps.answer_next([[], [0], [1]])
    expect run_command("-", input: dots)
      == refusal(3, "the old Python module's overlaps don't fit the design")
  })
}

test "a color that's typed in two ways is still one thread" with scenarios {
  with_tool(() => {
    spellings = [("écru", "e\u{301}cru"), ("weiß", "WEISS"), ("red", "red\u{200b}")]
    for (first, second) in spellings {
      dots = "patch a {first} at 0 0\n#\npatch b blue at 2 0\n#\npatch c {second} at 4 0\n#"
      expect run_command("-", input: dots) == run_command("-", input: dots.replace(second, first))
    }
  })
}

test "a patch isn't lost in a comment whose line ends with a lone CR" with scenarios {
  with_tool(() => {
    mixed = "patch a red at 0 0\n#\n// From another file\rpatch b blue at 2 0\r#\r"
    expect run_command("-", input: mixed)
      == refusal(1, "line 3: a line has to end with LF or CR LF, and not another kind of break")
  })
}
