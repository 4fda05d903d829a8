// rethread DESIGN
import cli
import glue
import io
import system
import tasks
import ./design { Patch }
import ./design_file
import ./plan
import ./planner
import ./report

// Orders an embroidery design's patches so that the thread is changed less often.
data Options {
  design: cli.FileOrDash,  // the design file, or - for standard input
}

Options is cli.Cli { design as "DESIGN" }

type Failure { exit_code: u8, message: Text }

fn read_design(file: cli.FileOrDash) -> List<Patch> {
  bytes = io.reader_or_stdin(file.path()).read_all() catch e {
    fail Failure { exit_code: 2, message: "{e}" }
  }

  text = bytes.utf8() else fail Failure { exit_code: 1, message: "the design isn't UTF-8 text" }
  var palette = design_file.Palette.new()
  patches = design_file.parse(text, edit palette) catch e {
    fail Failure { exit_code: 1, message: "line {e.line_number}: {e.problem.message}" }
  }

  if patches.is_empty() {
    fail Failure { exit_code: 1, message: "the design has no patches" }
  }

  patches
}

// Apart from help on the arguments, there's no other way to standard output.
claim never uses Stdout except [run, cli.read, cli.report]

fn run(options: Options) {
  // It prints nothing but the report on the design that it read, and prints that once.
  claim before io.write_stdout(text) {
    any read_design(_) returned patches {
      any planner.reorder(given) returned outcome {
        given == patches and text == report.write(outcome)
      }
    }
  }

  claim never uses Stdout except [io.write_stdout]
  claim if succeeds {
    io.write_stdout.calls.size == 1 and io.write_stdout never failed
  }

  patches = read_design(options.design)
  outcome = planner.reorder(patches) catch e {
    message: Text = match e {
      glue.LibraryError(error) => "the old Python module failed: {error.message}"
      tasks.StopReport(_) => "the old Python module stopped, or gave an answer of the wrong type"
      planner.ImpossibleOverlaps(_) => "the old Python module's overlaps don't fit the design"
      plan.BrokenRule(rule) => "{rule.message}"
    }

    fail Failure { exit_code: 3, message }
  }

  io.write_stdout(report.write(outcome)) catch e {
    fail Failure { exit_code: 2, message: "the output is incomplete: {e}" }
  }
}

fn main() -> u8 {
  options = cli.read<Options>("rethread") catch e { return cli.report(e) }
  run(options) catch failure {
    return io.report(failure.exit_code, "rethread: {system.unquoted_line(failure.message)}")
  }

  0
}
