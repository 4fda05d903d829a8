// rethread [--outward] [--needle COLOR] [--wait N] DESIGN...
import cli
import glue
import io
import parallel
import system
import tasks
import ./design { Design }
import ./design_file { Palette }
import ./plan
import ./planner { Survey }
import ./queue_planner
import ./queue_report
import ./queues { Queue }
import ./report

// Orders embroidery designs and their patches so that the thread is changed less often.
data Options {
  outward: Bool,   // sew each step's patches nearest the design's middle first
  needle: Color?,  // the color that's already threaded
  wait: Places?,   // sew no design more than N places later than it's listed
  designs: Files,  // a design file for each turn, or - for standard input
}

Options is cli.Cli {
  needle as "--needle COLOR", wait as "--wait N", designs as "DESIGN"
}

type Color = Text where design_file.is_color(it), "has to be a color that a design could name"
type Places = Text where parse_places(it) is not none, "has to be a whole number from 0 up"
type Files = List<cli.FileOrDash> where it.size > 0

// No queue has this many places.
const no_limit: Size = 1 << 56

fn parse_places(text: Str) -> Size? {
  digits = text.trim_prefix("+")
  if digits.is_empty() or not digits.bytes.all(byte => byte.is_digit()) { return none }
  places = digits.to_int() else return no_limit
  Size.of(places) else no_limit
}

type Failure { exit_code: u8, message: Text }

// `label` goes before a message about a mistake. One about reading already names the file.
fn read_design(file: cli.FileOrDash, label: Str, edit palette: Palette) -> Design {
  bytes = io.reader_or_stdin(file.path()).read_all() catch e {
    fail Failure { exit_code: 2, message: "{e}" }
  }

  text = bytes.utf8()
    else fail Failure { exit_code: 1, message: "{label}the design isn't UTF-8 text" }
  patches = design_file.parse(text, edit palette) catch e {
    fail Failure { exit_code: 1, message: "{label}line {e.line_number}: {e.problem.message}" }
  }

  if patches.is_empty() {
    fail Failure { exit_code: 1, message: "{label}the design has no patches" }
  }

  patches
}

fn read_alone(file: cli.FileOrDash) -> Design {
  var palette = Palette.new()
  read_design(file, "", edit palette)
}

fn read_queue(options: Options) -> Queue {
  var palette = Palette.new()
  designs = options.designs.map(file => read_design(file, "{file.text()}: ", edit palette))

  // The needle comes last, so that it takes the designs' spelling.
  needle = options.needle.map(color => palette.color_for(color))
  wait = options.wait.map(places => parse_places(places) else panic("Places checks this"))
  Queue { designs, needle, wait: wait else no_limit }
}

// Gives the failures of planning their message and exit code.
fn planning<T>(
  label: Str,
  work: fn() -> T fails glue.LibraryError | tasks.StopReport | planner.ImpossibleOverlaps | plan.BrokenRule,
) -> T {
  work() catch e {
    message: Text = match e {
      glue.LibraryError(error) => "the old Python module failed: {error.message}"
      tasks.StopReport(_) => "the old Python module stopped, or gave an answer of the wrong type"
      planner.ImpossibleOverlaps(_) => "the old Python module's overlaps don't fit the design"
      plan.BrokenRule(rule) => "{rule.message}"
    }

    fail Failure { exit_code: 3, message: "{label}{message}" }
  }
}

fn print(bytes: [u8]) {
  io.write_stdout(bytes) catch e {
    fail Failure { exit_code: 2, message: "the output is incomplete: {e}" }
  }
}

// Apart from help on the arguments, there's no other way to standard output.
claim never uses Stdout except [run_alone, run_queue, cli.read, cli.report]

fn run_alone(file: cli.FileOrDash, is_outward: Bool) {
  // It prints nothing but the report on the design that it read, and prints that once.
  claim before io.write_stdout(text) {
    any read_alone(_) returned patches {
      any planner.reorder(given) returned outcome {
        given == patches
          and if is_outward {
            any planner.Outcome.sewn_outward(usual) returned outward {
              usual == outcome and text == report.write(outward)
            }
          } else {
            text == report.write(outcome)
          }
      }
    }
  }

  claim never uses Stdout except [io.write_stdout]
  claim if succeeds {
    io.write_stdout.calls.size == 1 and io.write_stdout never failed
  }

  patches = read_alone(file)
  var outcome = planning("", () => planner.reorder(patches))
  if is_outward { outcome = planning("", () => outcome.sewn_outward()) }
  print(report.write(outcome))
}

fn queue_output(outcome: queue_planner.Outcome, files: Files) -> Text {
  queue_report.write(outcome, files.map(file => "{file.text()}"))
}

// Python answers for one design at a time, so that a crash is blamed on the right file. The rest is
// done on all cores.
fn survey_each(queue: Queue, files: Files) -> List<Survey> {
  claim if succeeds { queue_planner.are_for(result, queue) }

  labels = files.map(file => "{file.text()}: ")
  var answers = List<planner.Answers>()
  for listed, patches in queue.designs {
    answers.push(planning(labels[listed], () => planner.ask_python(patches)))
  }

  found = parallel.filled_by(
    queue.designs.size,
    listed => Survey.from_answers(queue.designs[listed], answers[listed]),
  )
  var surveys = List<Survey>()
  for listed, survey in found {
    surveys.push(planning(labels[listed], () => survey else fail planner.ImpossibleOverlaps {}))
  }

  surveys
}

fn run_queue(options: Options) {
  // It prints nothing but the report on the queue that it read, and prints that once.
  claim before io.write_stdout(text) {
    any read_queue(_) returned queue {
      any queue_planner.reorder(given, _) returned outcome {
        given == queue
          and if options.outward {
            any queue_planner.Outcome.sewn_outward(usual) returned outward {
              usual == outcome and text == queue_output(outward, options.designs)
            }
          } else {
            text == queue_output(outcome, options.designs)
          }
      }
    }
  }

  claim never uses Stdout except [io.write_stdout]
  claim if succeeds {
    io.write_stdout.calls.size == 1 and io.write_stdout never failed
  }

  queue = read_queue(options)
  surveys = survey_each(queue, options.designs)
  var outcome = planning("", () => queue_planner.reorder(queue, surveys))
  if options.outward { outcome = planning("", () => outcome.sewn_outward()) }
  print(queue_output(outcome, options.designs))
}

fn run(options: Options) {
  if options.designs is [file] and options.needle is none and options.wait is none {
    run_alone(file, options.outward)
  } else {
    run_queue(options)
  }
}

fn main() -> u8 {
  options = cli.read<Options>("rethread") catch e { return cli.report(e) }
  if options.designs.count(design => design.file() is none) > 1 {
    return cli.report(cli.invalid("rethread", "- can only be listed once"))
  }

  run(options) catch failure {
    return io.report(failure.exit_code, "rethread: {system.unquoted_line(failure.message)}")
  }

  0
}
