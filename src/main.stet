// Reads the designs, has them planned, and prints the report, or else a message and an exit code.
import cli
import io
import system
import ./design { Design }
import ./design_file { Palette }
import ./options { Files, Options }
import ./plan { BrokenRule }
import ./planner
import ./queue_planner
import ./queue_report
import ./queues { Queue }
import ./report
import ./surveys { Survey }

type Failure { exit_code: u8, message: Text }

fn read_design(options: Options, listed: Size, edit palette: Palette) -> Design {
  // A message about reading already names the file.
  bytes = io.reader_or_stdin(options.designs[listed].path()).read_all() catch e {
    fail Failure { exit_code: 2, message: "{e}" }
  }

  label = options.label(listed)
  text = bytes.utf8()
    else fail Failure { exit_code: 1, message: "{label}the design isn't UTF-8 text" }
  patches = design_file.parse(text, edit palette) catch e {
    fail Failure { exit_code: 1, message: "{label}line {e.line_number}: {e.problem.message}" }
  }

  if patches.is_empty() {
    fail Failure { exit_code: 1, message: "{label}the design has no patches" }
  }

  patches
}

fn read_alone(options: Options) -> Design {
  var palette = Palette.new()
  read_design(options, 0, edit palette)
}

fn read_queue(options: Options) -> Queue {
  var palette = Palette.new()
  designs =
    List.filled_by(options.designs.size, listed => read_design(options, listed, edit palette))

  // The needle comes last, so that it takes the designs' spelling.
  needle = options.needle.map(color => palette.color_for(color))
  Queue { designs, needle, wait: options.longest_wait() }
}

fn surveyed(options: Options, designs: [Design]) -> List<Survey> {
  claim if succeeds { surveys.are_for(result, designs) }

  surveys.survey_each(designs) catch e {
    fail Failure { exit_code: 3, message: options.label(e.listed) + e.problem.message() }
  }
}

fn print(bytes: [u8]) {
  io.write_stdout(bytes) catch e {
    fail Failure { exit_code: 2, message: "the output is incomplete: {e}" }
  }
}

// Apart from help on the arguments, there's no other way to standard output.
claim never uses Stdout except [run_alone, run_queue, cli.read, cli.report]

fn run_alone(options: Options) {
  // It prints nothing but the report on the design that it read, and prints that once.
  claim before io.write_stdout(text) {
    any read_alone(_) returned patches {
      any planner.reorder(given, _) returned outcome {
        given == patches
          and if options.outward {
            any planner.Outcome.sewn_outward(usual) returned outward {
              usual == outcome and text == report.write(outward)
            }
          } else {
            text == report.write(outcome)
          }
      }
    }
  }

  claim never uses Stdout except [io.write_stdout]
  claim if succeeds {
    io.write_stdout.calls.size == 1 and io.write_stdout never failed
  }

  patches = read_alone(options)
  planned = planner.reorder(patches, surveyed(options, [patches])[0])
  shown = if options.outward { planned.sewn_outward() } else { planned }
  print(report.write(shown))
}

fn queue_output(outcome: queue_planner.Outcome, files: Files) -> Text {
  queue_report.write(outcome, files.map(file => "{file.text()}"))
}

fn run_queue(options: Options) {
  // It prints nothing but the report on the queue that it read, and prints that once.
  claim before io.write_stdout(text) {
    any read_queue(_) returned queue {
      any queue_planner.reorder(given, _) returned outcome {
        given == queue
          and if options.outward {
            any queue_planner.Outcome.sewn_outward(usual) returned outward {
              usual == outcome and text == queue_output(outward, options.designs)
            }
          } else {
            text == queue_output(outcome, options.designs)
          }
      }
    }
  }

  claim never uses Stdout except [io.write_stdout]
  claim if succeeds {
    io.write_stdout.calls.size == 1 and io.write_stdout never failed
  }

  queue = read_queue(options)
  planned = queue_planner.reorder(queue, surveyed(options, queue.designs))
  shown = if options.outward { planned.sewn_outward() } else { planned }
  print(queue_output(shown, options.designs))
}

fn run(options: Options) {
  {
    if options.is_queue() { run_queue(options) } else { run_alone(options) }
  } catch BrokenRule(rule) {
    fail Failure { exit_code: 3, message: "{rule.message}" }
  }
}

fn main() -> u8 {
  options = cli.read<Options>("rethread") catch e { return cli.report(e) }
  if options.designs.count(design => design.file() is none) > 1 {
    return cli.report(cli.invalid("rethread", "- can only be listed once"))
  }

  run(options) catch failure {
    return io.report(failure.exit_code, "rethread: {system.unquoted_line(failure.message)}")
  }

  0
}
