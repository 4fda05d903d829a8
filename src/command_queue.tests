// The whole command, on a queue.
import shlex
import server/scenarios { CommandResult, run_command, write_file }
import ./command { dots_in_a_stack, flags, flags_report, refusal, sun, with_tool }

const heart_and_moon = "patch heart red at 0 0\n  ##\npatch moon white at 3 0\n  ##\n"

const target = """
  patch ground red at 0 0
    #####
  patch ring white at 1 0
    ###
  patch bar red at 2 0
    #
    #
    #
  patch foot red at 2 1
    ##

  """

fn dot_on(ground: Str, dot: Str) -> Text {
  "patch ground {ground} at 0 0\n  ###\npatch dot {dot} at 1 0\n  #\n"
}

test "one pupil's last thread is the next one's first" with scenarios {
  stdout = """
    Turn 1: ann.txt
    1. Thread the needle with white, and sew:
         moon (patch 2), starting at 3 0
    2. Change to red, and sew:
         heart (patch 1), starting at 0 0

    Old order    New order
    r r . w w    r r . w w
    Key: r = red, w = white

    Turn 2: ben.txt
    1. Keep red in the needle, and sew:
         ground (patch 1), starting at 0 0
    2. Change to blue, and sew:
         dot (patch 2), starting at 1 0

    Old order    New order
    r b r        r b r
    Key: r = red, b = blue

                           Old order  New order
    Thread changes                 3          2
    Jumps                          0          0
    Jump length, in cells        0.0        0.0

    The new order saves 1 thread change. No order needs fewer.
    The finished pictures match cell for cell (7 cells).

    """

  with_tool(() => {
    write_file("ann.txt", heart_and_moon)
    write_file("ben.txt", dot_on("RED", "blue"))
    expect run_command("ann.txt ben.txt") == CommandResult { stdout }
  })
}

test "turns move as far as they like without --wait" with scenarios {
  stdout = """
    Turn 1: -
    1. Thread the needle with blue, and sew:
         ground (patch 1), starting at 0 0
    2. Change to red, and sew:
         dot (patch 2), starting at 1 0

    Old order    New order
    b r b        b r b
    Key: b = blue, r = red

    Turn 2: cat.txt
    1. Keep red in the needle, and sew:
         ground (patch 1), starting at 0 0
    2. Change to white, and sew:
         dot (patch 2), starting at 1 0

    Old order    New order
    r w r        r w r
    Key: r = red, w = white

    Turn 3: ann.txt
    1. Keep white in the needle, and sew:
         ground (patch 1), starting at 0 0
    2. Change to green, and sew:
         dot (patch 2), starting at 1 0

    Old order    New order
    w g w        w g w
    Key: w = white, g = green

    Turn 4: ben.txt
    1. Keep green in the needle, and sew:
         ground (patch 1), starting at 0 0
    2. Change to gold, and sew:
         dot (patch 2), starting at 1 0

    Old order    New order
    g o g        g o g
    Key: g = green, o = gold

                           Old order  New order
    Thread changes                 6          4
    Jumps                          0          0
    Jump length, in cells        0.0        0.0

    The new order saves 2 thread changes. No order needs fewer.
    The finished pictures match cell for cell (12 cells).

    """

  with_tool(() => {
    write_file("ann.txt", dot_on("white", "green"))
    write_file("ben.txt", dot_on("green", "gold"))
    write_file("cat.txt", dot_on("red", "white"))
    expect run_command("ann.txt ben.txt cat.txt -", input: dot_on("blue", "red"))
      == CommandResult { stdout }
  })
}

test "--wait limits how late a turn comes" with scenarios {
  stdout = """
    Turn 1: ann.txt
    1. Thread the needle with white, and sew:
         ground (patch 1), starting at 0 0
    2. Change to green, and sew:
         dot (patch 2), starting at 1 0

    Old order    New order
    w g w        w g w
    Key: w = white, g = green

    Turn 2: dev.txt
    1. Keep green in the needle, and sew:
         ground (patch 1), starting at 0 0
    2. Change to pink, and sew:
         dot (patch 2), starting at 1 0

    Old order    New order
    g p g        g p g
    Key: g = green, p = pink

    Turn 3: ben.txt
    1. Change to blue, and sew:
         ground (patch 1), starting at 0 0
    2. Change to red, and sew:
         dot (patch 2), starting at 1 0

    Old order    New order
    b r b        b r b
    Key: b = blue, r = red

    Turn 4: cat.txt
    1. Keep red in the needle, and sew:
         ground (patch 1), starting at 0 0
    2. Change to white, and sew:
         dot (patch 2), starting at 1 0

    Old order    New order
    r w r        r w r
    Key: r = red, w = white

                           Old order  New order
    Thread changes                 6          5
    Jumps                          0          0
    Jump length, in cells        0.0        0.0

    The new order saves 1 thread change. No order needs fewer.
    The finished pictures match cell for cell (12 cells).

    """

  with_tool(() => {
    write_file("ann.txt", dot_on("white", "green"))
    write_file("ben.txt", dot_on("blue", "red"))
    write_file("cat.txt", dot_on("red", "white"))
    write_file("dev.txt", dot_on("green", "pink"))
    expect run_command("--wait 1 ann.txt ben.txt cat.txt dev.txt") == CommandResult { stdout }
  })
}

test "a queue of one design starts with what's in the needle" with scenarios {
  stdout = """
    Turn 1: ann.txt
    1. Keep white in the needle, and sew:
         moon (patch 2), starting at 3 0
    2. Change to red, and sew:
         heart (patch 1), starting at 0 0

    Old order    New order
    r r . w w    r r . w w
    Key: r = red, w = white

                           Old order  New order
    Thread changes                 2          1
    Jumps                          0          0
    Jump length, in cells        0.0        0.0

    The new order saves 1 thread change. No order needs fewer.
    The finished pictures match cell for cell (4 cells).

    """

  with_tool(() => {
    write_file("ann.txt", heart_and_moon)
    expect run_command("--needle WHITE ann.txt") == CommandResult { stdout }
  })
}

test "a file that's listed twice gets two turns" with scenarios {
  stdout = """
    Turn 1: target.txt
    1. Change to red, and sew:
         ground (patch 1), starting at 0 0
    2. Change to white, and sew:
         ring (patch 2), starting at 1 0
    3. Change to red, and sew:
         bar (patch 3), starting at 2 0
         foot (patch 4), starting at 2 1

    Old order    New order
    r w r w r    r w r w r
    . . r r .    . . r r .
    . . r . .    . . r . .
    Key: r = red, w = white

    Turn 2: target.txt
    1. Keep red in the needle, and sew:
         ground (patch 1), starting at 0 0
    2. Change to white, and sew:
         ring (patch 2), starting at 1 0
    3. Change to red, and sew:
         bar (patch 3), starting at 2 0
         foot (patch 4), starting at 2 1

    Old order    New order
    r w r w r    r w r w r
    . . r r .    . . r r .
    . . r . .    . . r . .
    Key: r = red, w = white

                           Old order  New order
    Thread changes                 5          5
    Jumps                          2          2
    Jump length, in cells        2.0        2.0

    The new order saves 0 thread changes. No order needs fewer.
    The finished pictures match cell for cell (16 cells).

    """

  with_tool(() => {
    write_file("target.txt", target)
    expect run_command("--needle navy target.txt target.txt") == CommandResult { stdout }
  })
}

test "--wait 0 keeps the listed turns" with scenarios {
  stdout = """
    Turn 1: ann.txt
    1. Thread the needle with white, and sew:
         ground (patch 1), starting at 0 0
    2. Change to green, and sew:
         dot (patch 2), starting at 1 0

    Old order    New order
    w g w        w g w
    Key: w = white, g = green

    Turn 2: ben.txt
    1. Change to red, and sew:
         ground (patch 1), starting at 0 0
    2. Change to white, and sew:
         dot (patch 2), starting at 1 0

    Old order    New order
    r w r        r w r
    Key: r = red, w = white

                           Old order  New order
    Thread changes                 3          3
    Jumps                          0          0
    Jump length, in cells        0.0        0.0

    The new order saves 0 thread changes. No order needs fewer.
    The finished pictures match cell for cell (6 cells).

    """

  with_tool(() => {
    write_file("ann.txt", dot_on("white", "green"))
    write_file("ben.txt", dot_on("red", "white"))
    expect run_command("--wait 0 ann.txt ben.txt") == CommandResult { stdout }
  })
}

test "a turn takes an extra step to use the thread before it and leave the next one's"
    with scenarios {
  ben = """
    patch a red at 0 0
    ##
    patch b red at 6 0
    ##
    patch c green at 0 0
    ##
    patch d green at 3 0
    ##
    patch e blue at 6 0
    ##
    patch f blue at 9 0
    ##
    patch g red at 3 0
    ##
    patch h red at 9 0
    ##

    """

  stdout = """
    Turn 1: ann.txt
    1. Thread the needle with white, and sew:
         ground (patch 1), starting at 0 0
    2. Change to green, and sew:
         dot (patch 2), starting at 1 0

    Old order    New order
    w g w        w g w
    Key: w = white, g = green

    Turn 2: ben.txt
    1. Keep green in the needle, and sew:
         d (patch 4), starting at 3 0
    2. Change to blue, and sew:
         f (patch 6), starting at 9 0
    3. Change to red, and sew:
         a (patch 1), starting at 0 0
         g (patch 7), starting at 3 0
         b (patch 2), starting at 6 0
         h (patch 8), starting at 9 0
    4. Change to green, and sew:
         c (patch 3), starting at 0 0
    5. Change to blue, and sew:
         e (patch 5), starting at 6 0

    Old order                New order
    g g . r r . b b . r r    g g . r r . b b . r r
    Key: g = green, b = blue, r = red

    Turn 3: cat.txt
    1. Keep blue in the needle, and sew:
         ground (patch 1), starting at 0 0
    2. Change to yellow, and sew:
         dot (patch 2), starting at 1 0

    Old order    New order
    b y b        b y b
    Key: b = blue, y = yellow

                           Old order  New order
    Thread changes                 7          6
    Jumps                          4          3
    Jump length, in cells       14.0        6.0

    The new order saves 1 thread change. No order needs fewer.
    The finished pictures match cell for cell (14 cells).

    """

  with_tool(() => {
    write_file("ann.txt", dot_on("white", "green"))
    write_file("ben.txt", ben)
    write_file("cat.txt", dot_on("blue", "yellow"))
    expect run_command("--wait 0 ann.txt ben.txt cat.txt") == CommandResult { stdout }
  })
}

test "neighboring turns in a long queue don't trade places for nothing" with scenarios {
  colors = Map.of(["red", "green", "blue"], color => (color[0], color))
  listed = "rb gr gb br bg rg gr rb rb bg bg bg br gb rb br rg br rg gb".words().list()
  sewn = "rb bg gr rg gb br rb bg gr rb bg bg gb br rb br rg gb br rg".words().list()

  var stdout = ""
  for place, pair in sewn {
    (ground, dot) = (colors[pair[0]], colors[pair[1]])
    action = match place + 1 {
      1 => "Thread the needle with {ground}"
      12 => "Change to {ground}"
      else => "Keep {ground} in the needle"
    }

    stdout.add("""
      Turn {place + 1}: {pair}
      1. {action}, and sew:
           ground (patch 1), starting at 0 0
      2. Change to {dot}, and sew:
           dot (patch 2), starting at 1 0

      Old order    New order
      {pair[..1]} {pair[1..]}          {pair[..1]} {pair[1..]}
      Key: {pair[..1]} = {ground}, {pair[1..]} = {dot}


      """)
  }

  stdout.add("""
                           Old order  New order
    Thread changes                31         21
    Jumps                          0          0
    Jump length, in cells        0.0        0.0

    The new order saves 10 thread changes. There were too many orders to try them all.
    The finished pictures match cell for cell (40 cells).

    """)

  with_tool(() => {
    for pair in listed {
      (ground, dot) = (colors[pair[0]], colors[pair[1]])
      write_file(pair, "patch ground {ground} at 0 0\n##\npatch dot {dot} at 1 0\n#\n")
    }

    expect run_command(listed.join(" ")) == CommandResult { stdout }
  })
}

test "--wait or --needle makes a queue of one design" with scenarios {
  with_tool(() => {
    as_queue = CommandResult { stdout: "Turn 1: flags.txt\n{flags_report}" }
    for places in ["0", "+3", "007", "9223372036854775807", "99999999999999999999"] {
      expect run_command("--wait {places} flags.txt") == as_queue
    }

    expect run_command("--needle RED ./flags.txt").stdout
      .starts_with("Turn 1: ./flags.txt\n1. Keep red")
    expect run_command("--needle=-x flags.txt").stdout
      .starts_with("Turn 1: flags.txt\n1. Change to red")
  })
}

test "if an option is given twice, the last one counts" with scenarios {
  stdout = """
    Turn 1: dev.txt
    1. Change to red, and sew:
         ground (patch 1), starting at 0 0
    2. Change to blue, and sew:
         dot (patch 2), starting at 1 0

    Old order    New order
    r b r        r b r
    Key: r = red, b = blue

    Turn 2: cat.txt
    1. Keep blue in the needle, and sew:
         ground (patch 1), starting at 0 0
    2. Change to yellow, and sew:
         dot (patch 2), starting at 1 0

    Old order    New order
    b y b        b y b
    Key: b = blue, y = yellow

                           Old order  New order
    Thread changes                 4          3
    Jumps                          0          0
    Jump length, in cells        0.0        0.0

    The new order saves 1 thread change. No order needs fewer.
    The finished pictures match cell for cell (6 cells).

    """

  with_tool(() => {
    write_file("cat.txt", dot_on("blue", "yellow"))
    write_file("dev.txt", dot_on("red", "blue"))
    for first in ["0", "soon"] {
      options = "--wait {first} --wait 99999999999999999999 --needle blue --needle=-x"
      expect run_command("{options} cat.txt dev.txt") == CommandResult { stdout }
    }
  })
}

test "a thread is spelled as in the first design that's listed with it" with scenarios {
  with_tool(() => {
    write_file("a", dots_in_a_stack(["red", "Weiß"]))
    write_file("b", dots_in_a_stack(["WEISS", "red"]))
    expect run_command("--needle weiss a b").stdout.starts_with("Turn 1: b\n1. Keep weiß in the")
  })
}

test "wrong arguments for a queue are refused" with scenarios {
  with_tool(() => {
    waits = ["--wait -1", "--wait 1.5", "--wait two", "--wait=", "--wait -99999999999999999999"]
    for wrong in waits[..] + ["--needle=", "--needle a//b", "--needle r\x07d", "- -"] {
      result = run_command("{wrong} flags.txt", input: flags)
      expect (result.exit_code, result.stdout) == (2, "")
    }

    expect run_command("--needle red").exit_code == 2
  })
}

test "a --wait that isn't a whole number is refused, with the reason" with scenarios {
  with_tool(() => {
    write_file("cat.txt", dot_on("blue", "yellow"))
    expect run_command("--wait 1.5 cat.txt")
      == refusal(2, "--wait: has to be a whole number from 0 up (see --help)")
  })
}

test "standard input can't have two turns" with scenarios {
  with_tool(() => {
    expect run_command("- -", input: heart_and_moon)
      == refusal(2, "- can only be listed once (see --help)")
  })
}

test "a queue stops at its first bad design, and names it" with scenarios {
  with_tool(() => {
    write_file("empty", "")
    expect run_command("flags.txt x empty") == refusal(2, "\"x\": no such file or folder")
    expect run_command("flags.txt empty x") == refusal(1, "empty: the design has no patches")
    expect run_command("- x", input: [0xff]) == refusal(1, "-: the design isn't UTF-8 text")
    expect run_command("--wait 0 -", input: "\npatch a")
      == refusal(1, "-: line 2: expected `patch NAME COLOR at X Y`")
  })
}

test "a missing file is named ahead of a mistaken design that's listed later" with scenarios {
  with_tool(() => {
    write_file("cat.txt", dot_on("blue", "yellow"))
    write_file("empty.txt", "")
    expect run_command("cat.txt lost.txt empty.txt")
      == refusal(2, "\"lost.txt\": no such file or folder")
  })
}

test "the first of two mistaken designs is named" with scenarios {
  with_tool(() => {
    write_file("ann.txt", heart_and_moon)
    write_file("ben.txt", "patch sun gold at 0 0\n  #x\n")
    write_file("cat.txt", "")
    expect run_command("ann.txt ben.txt cat.txt") == refusal(
      1,
      "ben.txt: line 2: expected a `patch` line, or a row that has only # and . in it",
    )
  })
}

test "a file's name can't put a false step in the report" with scenarios {
  stdout = """
    Turn 1: Zoë's sun.txt
    1. Thread the needle with yellow, and sew:
         sun (patch 1), starting at 0 0

    Old order    New order
    y            y
    Key: y = yellow

    Turn 2: x\\x0a2. Change to blue, and sew:
    1. Keep yellow in the needle, and sew:
         sun (patch 1), starting at 0 0

    Old order    New order
    y            y
    Key: y = yellow

                           Old order  New order
    Thread changes                 0          0
    Jumps                          0          0
    Jump length, in cells        0.0        0.0

    The new order saves 0 thread changes. No order needs fewer.
    The finished pictures match cell for cell (2 cells).

    """

  with_tool(() => {
    names: List<Text> = ["Zoë's sun.txt", "x\n2. Change to blue, and sew:"]
    for name in names { write_file(name, sun) }
    expect run_command(shlex.join(names)) == CommandResult { stdout }
  })
}

// Parts of a file's name that could start a line, or change how a terminal shows one.
const odd_parts: List<Text> = [
  "\n",
  "\r",
  "\t",
  "\x0b",
  "\x0c",
  "\x08",
  "\x1b[2K",
  "\x7f",
  "\u{85}",
  "\u{9b}",
  "\u{2028}",
  "\u{2029}",
  "\u{202e}",
  "\u{200f}",
  "\\x0a",
  "\{\"",
  " ",
  "é",
  "2. Change to blue, and sew:",
]

test "a Turn line shows any name as a message does, and only real steps look like steps" (
  first: u8,
  rest: List<u8>,
) with scenarios {
  name = ([first] + rest.first_items(6)).map(part => odd_parts[Int(part) % odd_parts.size]).join("")
  arguments = shlex.join(["--wait", "0", name])
  with_tool(() => {
    write_file(name, "")
    message = run_command(arguments).stderr
    shown = message.trim_prefix("rethread: ").trim_suffix(": the design has no patches\n")
    expect shown.chars.all(char => char == '\t' or not char.is_unsafe_to_print())

    write_file(name, flags)
    expect run_command(arguments) == CommandResult { stdout: "Turn 1: {shown}\n{flags_report}" }
  })
}
