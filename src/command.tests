// What the tests of the whole command share. They run the real main on a simulated machine, and are
// filed by subject:
// - command_alone.tests: the report on one design.
// - command_reading.tests: how a design file is read, or refused.
// - command_queue.tests: several designs, --needle and --wait.
// - command_outward.tests: --outward, alone or in a queue.
// - command_python.tests: wrong answers from the old module.
import server/scenarios { CommandResult }
import ./main

pub const flags = """
  patch left red at 0 0
    ##
  patch middle white at 1 0
    ##
  patch right red at 5 0
    ##
  """

pub const flags_report = """
  1. Thread the needle with red, and sew:
       left (patch 1), starting at 0 0
       right (patch 3), starting at 5 0
  2. Change to white, and sew:
       middle (patch 2), starting at 1 0

  Old order        New order
  r w w . . r r    r w w . . r r
  Key: r = red, w = white

                         Old order  New order
  Thread changes                 2          1
  Jumps                          0          1
  Jump length, in cells        0.0        4.0

  The new order saves 1 thread change. No order needs fewer.
  The finished pictures match cell for cell (5 cells).

  """

pub const sun = "patch sun yellow at 0 0\n#\n"

// Patches of one cell each, named a, b, c and so on. Each is `gap` cells to the right of the last.
fn dots(colors: [Str], gap: Int) -> Text {
  List
    .filled_by(colors.size, at => { "patch {Char(u8('a' + at))} {colors[at]} at {gap * at} 0\n#" })
    .join("\n")
}

pub fn dots_in_a_row(colors: [Str]) -> Text { dots(colors, gap: 2) }
pub fn dots_in_a_stack(colors: [Str]) -> Text { dots(colors, gap: 0) }

// The red patches could share a step, if the blue one didn't lie between them.
pub fn sandwich() -> Text { dots_in_a_stack(["red", "blue", "red"]) }

// The machine starts with one file, flags.txt.
pub fn with_tool(scene: fn()) {
  scenarios.run(main.main, autostart: false, files: [("flags.txt", flags)], scene)
}

pub fn refusal(exit_code: u8, message: Str) -> CommandResult {
  CommandResult { exit_code, stderr: "rethread: {message}\n" }
}
