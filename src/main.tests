// These tests run the real main on a simulated machine.
import shlex
import server/scenarios { CommandResult, run_command, write_file }
import ./old_module { OldModule }

const flags = """
  patch left red at 0 0
    ##
  patch middle white at 1 0
    ##
  patch right red at 5 0
    ##
  """

const flags_report = """
  1. Thread the needle with red, and sew:
       left (patch 1), starting at 0 0
       right (patch 3), starting at 5 0
  2. Change to white, and sew:
       middle (patch 2), starting at 1 0

  Old order        New order
  r w w . . r r    r w w . . r r
  Key: r = red, w = white

                         Old order  New order
  Thread changes                 2          1
  Jumps                          0          1
  Jump length, in cells        0.0        4.0

  The new order saves 1 thread change. No order needs fewer.
  The finished pictures match cell for cell (5 cells).

  """

fn with_tool(scene: fn()) {
  scenarios.run(main, autostart: false, files: [("flags.txt", flags)], scene)
}

test "a design is read from a file or from standard input" with scenarios {
  with_tool(() => {
    expect run_command("flags.txt") == CommandResult { stdout: flags_report }
    expect run_command("-", input: flags) == run_command("flags.txt")
  })
}

fn refusal(exit_code: u8, message: Str) -> CommandResult {
  CommandResult { exit_code, stderr: "rethread: {message}\n" }
}

test "a design that can't be used is refused" with scenarios {
  with_tool(() => {
    expect run_command("x") == refusal(2, "\"x\": no such file or folder")
    expect run_command("-", input: [0xff]) == refusal(1, "the design isn't UTF-8 text")
    expect run_command("-", input: "// Soon\n") == refusal(1, "the design has no patches")
    expect run_command("-", input: "\npatch a")
      == refusal(1, "line 2: expected `patch NAME COLOR at X Y`")
    expect run_command("").exit_code == 2
  })
}

test "nothing is printed if Python's answer would spoil the picture" with scenarios {
  with_tool(() => {
    OldModule.find_overlaps.answer_next([[], [], []])
    sandwich = "patch a red at 0 0\n#\npatch b blue at 0 0\n#\npatch c red at 0 0\n#"
    expect run_command("-", input: sandwich)
      == refusal(3, "the new order swaps two patches that overlap")
  })
}

test "nothing is printed if Python makes up an overlap" with scenarios {
  with_tool(() => {
    dots = "patch a red at 0 0\n#\npatch b blue at 2 0\n#\npatch c red at 4 0\n#"
    expect run_command("-", input: dots).stdout.contains("saves 1 thread change. No order needs")

    OldModule.find_overlaps.answer_next([[], [0], [1]])
    expect run_command("-", input: dots)
      == refusal(3, "the old Python module's overlaps don't fit the design")
  })
}

test "a color that's typed in two ways is still one thread" with scenarios {
  with_tool(() => {
    spellings = [("écru", "e\u{301}cru"), ("weiß", "WEISS"), ("red", "red\u{200b}")]
    for (first, second) in spellings {
      dots = "patch a {first} at 0 0\n#\npatch b blue at 2 0\n#\npatch c {second} at 4 0\n#"
      expect run_command("-", input: dots) == run_command("-", input: dots.replace(second, first))
    }
  })
}

test "a patch isn't lost in a comment whose line ends with a lone CR" with scenarios {
  with_tool(() => {
    mixed = "patch a red at 0 0\n#\n// From another file\rpatch b blue at 2 0\r#\r"
    expect run_command("-", input: mixed)
      == refusal(1, "line 3: a line has to end with LF or CR LF, and not another kind of break")
  })
}

test "either option makes a queue of one design" with scenarios {
  with_tool(() => {
    as_queue = CommandResult { stdout: "Turn 1: flags.txt\n{flags_report}" }
    for places in ["0", "+3", "007", "9223372036854775807", "99999999999999999999"] {
      expect run_command("--wait {places} flags.txt") == as_queue
    }

    expect run_command("--needle RED ./flags.txt").stdout
      .starts_with("Turn 1: ./flags.txt\n1. Keep red")
    expect run_command("--needle=-x flags.txt").stdout
      .starts_with("Turn 1: flags.txt\n1. Change to red")
  })
}

test "wrong arguments for a queue are refused" with scenarios {
  with_tool(() => {
    waits = ["--wait -1", "--wait 1.5", "--wait two", "--wait=", "--wait -99999999999999999999"]
    for wrong in waits[..] + ["--needle=", "--needle a//b", "--needle r\x07d", "- -"] {
      result = run_command("{wrong} flags.txt", input: flags)
      expect (result.exit_code, result.stdout) == (2, "")
    }

    expect run_command("--needle red").exit_code == 2
  })
}

test "a queue stops at its first bad design, and names it" with scenarios {
  with_tool(() => {
    write_file("empty", "")
    expect run_command("flags.txt x empty") == refusal(2, "\"x\": no such file or folder")
    expect run_command("flags.txt empty x") == refusal(1, "empty: the design has no patches")
    expect run_command("- x", input: [0xff]) == refusal(1, "-: the design isn't UTF-8 text")
    expect run_command("--wait 0 -", input: "\npatch a")
      == refusal(1, "-: line 2: expected `patch NAME COLOR at X Y`")
  })
}

test "a queue prints nothing if Python's answer for one design is wrong" with scenarios {
  with_tool(() => {
    OldModule.find_overlaps.answer_next([[], [0], [1]])
    expect run_command("flags.txt flags.txt")
      == refusal(3, "flags.txt: the old Python module's overlaps don't fit the design")

    OldModule.find_overlaps.answer_next([[], [], []])
    sandwich = "patch a red at 0 0\n#\npatch b blue at 0 0\n#\npatch c red at 0 0\n#"
    expect run_command("- flags.txt", input: sandwich)
      == refusal(3, "the new order swaps two patches that overlap")
  })
}

test "a thread is spelled as in the first design that's listed with it" with scenarios {
  with_tool(() => {
    write_file("a", "patch a red at 0 0\n#\npatch b Weiß at 0 0\n#")
    write_file("b", "patch a WEISS at 0 0\n#\npatch b red at 0 0\n#")
    expect run_command("--needle weiss a b").stdout.starts_with("Turn 1: b\n1. Keep weiß in the")
  })
}

test "the help describes --outward" with scenarios {
  with_tool(() => {
    expect run_command("--help").stdout
      .contains("--outward       sew each step's patches nearest the design's middle first\n")
  })
}

test "--outward keeps an overlap within a step, even if Python misses it" with scenarios {
  with_tool(() => {
    layered = "patch far red at 0 0\n#\npatch near red at 0 0\n###"
    usual = run_command("-", input: layered)
    expect usual.stdout.contains("far (patch 1), starting at 0 0\n     near (patch 2)")
    expect run_command("--outward -", input: layered) == usual

    OldModule.find_overlaps.answer_next([[], []])
    expect run_command("--outward -", input: layered) == usual
  })
}

test "rows whose `patch` line is commented out aren't sewn in another patch's color"
    with scenarios {
  with_tool(() => {
    stray = "this row has no `patch` line or other row just above it"
    expect run_command("-", input: "patch a red at 0 0\n#\n// patch b blue at 5 5\n###\n")
      == refusal(1, "line 4: {stray}")

    write_file("ann.txt", "patch sun yellow at 0 0\n#\n")
    write_file(
      "ben.txt",
      """
        patch roof red at 0 0
          ##
          //patch wall white at 0 1 // later
          // ##
          ##

        """,
    )

    expect run_command("ann.txt ben.txt") == refusal(1, "ben.txt: line 5: {stray}")
  })
}

test "a spare `patch` line, a note and a patch that's all commented out are passed over"
    with scenarios {
  input = """
    patch roof red at 0 0
    // patch roof blue at 0 0
    ##
    // patch of shade below
    #.
    // patch wall white at 0 2
    // ##
    patch door green at 0 1
    ##

    """

  stdout = """
    1. Thread the needle with red, and sew:
         roof (patch 1), starting at 0 0
    2. Change to green, and sew:
         door (patch 2), starting at 0 1

    Old order    New order
    r r          r r
    g g          g g
    Key: r = red, g = green

                           Old order  New order
    Thread changes                 1          1
    Jumps                          0          0
    Jump length, in cells        0.0        0.0

    The new order saves 0 thread changes. No order needs fewer.
    The finished pictures match cell for cell (4 cells).

    """

  with_tool(() => { expect run_command("-", input) == CommandResult { stdout } })
}

test "a file's name can't put a false step in the report" with scenarios {
  stdout = """
    Turn 1: Zoë's sun.txt
    1. Thread the needle with yellow, and sew:
         sun (patch 1), starting at 0 0

    Old order    New order
    y            y
    Key: y = yellow

    Turn 2: x\\x0a2. Change to blue, and sew:
    1. Keep yellow in the needle, and sew:
         sun (patch 1), starting at 0 0

    Old order    New order
    y            y
    Key: y = yellow

                           Old order  New order
    Thread changes                 0          0
    Jumps                          0          0
    Jump length, in cells        0.0        0.0

    The new order saves 0 thread changes. No order needs fewer.
    The finished pictures match cell for cell (2 cells).

    """

  with_tool(() => {
    names: List<Text> = ["Zoë's sun.txt", "x\n2. Change to blue, and sew:"]
    for name in names { write_file(name, "patch sun yellow at 0 0\n#\n") }
    expect run_command(shlex.join(names)) == CommandResult { stdout }
  })
}

// Parts of a file's name that could start a line, or change how a terminal shows one.
const odd_parts: List<Text> = [
  "\n",
  "\r",
  "\t",
  "\x0b",
  "\x0c",
  "\x08",
  "\x1b[2K",
  "\x7f",
  "\u{85}",
  "\u{9b}",
  "\u{2028}",
  "\u{2029}",
  "\u{202e}",
  "\u{200f}",
  "\\x0a",
  "\{\"",
  " ",
  "é",
  "2. Change to blue, and sew:",
]

test "a Turn line shows any name as a message does, and only real steps look like steps" (
  first: u8,
  rest: List<u8>,
) with scenarios {
  name = ([first] + rest.first_items(6)).map(part => odd_parts[Int(part) % odd_parts.size]).join("")
  arguments = shlex.join(["--wait", "0", name])
  with_tool(() => {
    write_file(name, "")
    message = run_command(arguments).stderr
    shown = message.trim_prefix("rethread: ").trim_suffix(": the design has no patches\n")
    expect shown.chars.all(char => char == '\t' or not char.is_unsafe_to_print())

    write_file(name, flags)
    expect run_command(arguments) == CommandResult { stdout: "Turn 1: {shown}\n{flags_report}" }
  })
}

test "an unseen direction mark in a name, a color or --needle is ignored" with scenarios {
  stdout = """
    Turn 1: -
    1. Keep red in the needle, and sew:
         left (patch 1), starting at 0 0
         right (patch 2), starting at 1 0

    Old order    New order
    r r r        r r r
    Key: r = red

                           Old order  New order
    Thread changes                 0          0
    Jumps                          1          1
    Jump length, in cells        0.0        0.0

    The new order saves 0 thread changes. No order needs fewer.
    The finished pictures match cell for cell (3 cells).

    """

  with_tool(() => {
    input = "patch left\u{200e} red\u{200f} at 0 0\n##\npatch right \u{61c}red at 1 0\n##\n"
    for needle in ["red\u{200e}", "\u{200f}red", "r\u{61c}ed"] {
      expect run_command("--needle {needle} -", input) == CommandResult { stdout }
    }

    expect run_command("-", input: "patch a red at 0 0\n#\npatch b red\u{202e} at 2 0\n#\n")
      == refusal(1, "line 3: a name or a color can't have a control character in it")
  })
}
