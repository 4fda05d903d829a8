// rethread DESIGN
import cli
import glue
import io
import system
import ./design { Patch }
import ./design_file
import ./plan
import ./planner
import ./report

// Orders an embroidery design's patches so that the thread is changed less often.
data Options {
  design: cli.FileOrDash,  // the design file, or - for standard input
}

Options is cli.Cli { design as "DESIGN" }

type Failure { exit_code: u8, message: Text }

fn read_design(file: cli.FileOrDash) -> List<Patch> {
  bytes = io.reader_or_stdin(file.path()).read_all() catch e {
    fail Failure { exit_code: 2, message: "{e}" }
  }

  text = bytes.utf8() else fail Failure { exit_code: 1, message: "the design isn't UTF-8 text" }
  patches = design_file.parse(text) catch e {
    fail Failure { exit_code: 1, message: "line {e.line_number}: {e.problem.message}" }
  }

  if patches.is_empty() {
    fail Failure { exit_code: 1, message: "the design has no patches" }
  }

  patches
}

fn run(options: Options) {
  patches = read_design(options.design)
  outcome = planner.reorder(patches) catch e {
    message: Text = match e {
      glue.LibraryError(error) => "the old Python module failed: {error.message}"
      planner.ImpossibleOverlaps(_) => "the old Python module's overlaps don't fit the design"
      plan.BrokenRule(rule) => "{rule.message}"
    }

    fail Failure { exit_code: 3, message }
  }

  io.write_stdout(report.write(outcome)) catch e {
    fail Failure { exit_code: 2, message: "the output is incomplete: {e}" }
  }
}

fn main() -> u8 {
  options = cli.read<Options>("rethread") catch e { return cli.report(e) }
  run(options) catch failure {
    return io.report(failure.exit_code, "rethread: {system.unquoted_line(failure.message)}")
  }

  0
}
