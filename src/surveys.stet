// Asks the old module about each design, checks its answers, and searches for the design's order.
//
// If Python exits, crashes or gives an answer of the wrong type, its call panics. So each call is
// isolated, which turns that into a failure.
import glue
import parallel
import tasks
import ./design { Patch, Step }
import ./figures
import ./old_module { OldModule }
import ./overlaps
import ./plan { BrokenRule }
import ./rules
import ./search

// A design with Python's answers, and the steps that it gets alone, before their jumps are
// shortened.
pub type Survey {
  pub readonly old_steps: List<Step>,
  pub readonly beneath: List<List<Size>>,
  pub readonly alone: search.Found,
}
  // If no thread change is saved, starting from the old order keeps the jumps from getting longer.
  claim @alone.steps.size < @old_steps.size or @alone.steps == @old_steps

pub spec fn Survey.is_for(self, patches: [Patch]) -> Bool {
  overlaps.are_real(patches, @beneath)
    and if @alone.is_fewest { figures.no_order_needs_fewer(patches, @alone.steps.size - 1) }
}

pub spec fn are_for(surveys: [Survey], designs: [List<Patch>]) -> Bool {
  surveys.size == designs.size
    and every listed in 0..surveys.size { surveys[listed].is_for(designs[listed]) }
}

pub type Problem = raised(Text) | stopped | wrong_old_order | impossible_overlaps

pub fn Problem.message(self) -> Text {
  match self {
    :raised(error) => "the old Python module failed: {error}"
    :stopped => "the old Python module stopped, or gave an answer of the wrong type"
    :wrong_old_order => "{BrokenRule.old_order.message}"
    :impossible_overlaps => "the old Python module's overlaps don't fit the design"
  }
}

// `listed` is the place of the design that Python failed on.
pub data PythonFailure { listed: Size, problem: Problem }

// What Python says of a design. `reported` is its overlaps, which have yet to be checked.
type Answers { old_steps: List<Step>, reported: List<List<Size>> }

fn isolated<T: Copy + Owned>(call: fn() -> T fails glue.LibraryError) -> T {
  tasks.isolated(call) catch e {
    match e {
      glue.LibraryError(error) => fail Problem.raised("{error.message}")
      tasks.StopReport(_) => fail Problem.stopped
    }
  }
}

fn ask_python(patches: [Patch]) -> Answers {
  old_steps = isolated(() => OldModule.merge_neighbors(patches.map(patch => patch.color)))
  if not rules.check_old_order(patches, old_steps) { fail Problem.wrong_old_order }

  reported = isolated(() => OldModule.find_overlaps(old_module.pieces_of(patches)))
  Answers { old_steps, reported }
}

// Returns none if an overlap isn't real.
fn Survey.from_answers(patches: [Patch], answers: Answers) -> Survey? {
  claim if result is some(survey) { survey.is_for(patches) }

  Answers { old_steps, reported } = answers
  if not overlaps.check_real(patches, reported) { return none }

  beneath = overlaps.only_direct(patches, reported)
  var alone = search.fewest_changes(patches, beneath)
  if alone.steps.size >= old_steps.size { alone.steps = old_steps }
  Survey { old_steps, beneath, alone }
}

// This is the only way to a Survey, whether for a queue or for one design. Python answers for one
// design at a time, so that a crash is blamed on the right one. The rest is done on all cores.
pub fn survey_each(designs: [List<Patch>]) -> List<Survey> {
  claim if succeeds { are_for(result, designs) }

  var answers = List<Answers>()
  for listed, patches in designs {
    answers.push(ask_python(patches) catch problem { fail PythonFailure { listed, problem } })
  }

  found = parallel.filled_by(
    designs.size,
    listed => Survey.from_answers(designs[listed], answers[listed]),
  )
  var surveys = List<Survey>()
  for listed, survey in found {
    surveys.push(survey else fail PythonFailure { listed, problem: :impossible_overlaps })
  }

  surveys
}
