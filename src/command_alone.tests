// The whole command, on one design.
import server/scenarios { CommandResult, run_command }
import ./command { flags, flags_report, with_tool }

test "a design is read from a file or from standard input" with scenarios {
  with_tool(() => {
    expect run_command("flags.txt") == CommandResult { stdout: flags_report }
    expect run_command("-", input: flags) == run_command("flags.txt")
  })
}
