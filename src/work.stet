// Works out what the runners have to do for each step of a pipeline.
import ./matrix { Axis, Choice, Combination, Exclusion }
import ./names { Label }
import ./pipeline { invalid, Match, Step }

// Both are for a whole pipeline. Combinations are counted before any are excluded.
const max_jobs = 1_000
const max_combinations = 10_000

// A run's work, by step name. It never changes.
pub data Work { steps: Map<Text, StepWork> }

// `matches` has the step's matched needs, as they were written.
pub data StepWork {
  command: Text,
  axes: List<Text>,
  jobs: List<JobWork>,
  matches: List<Match> = [],
}

pub data JobWork { options: Combination, labels: List<Label> }

pub fn Work.of_step(self, name: Str) -> read StepWork {
  @steps.get(name) else panic("a run's work has each of its steps")
}

// A job's option on each axis.
pub fn StepWork.matrix_of(self, job: Size) -> Map<Text, Text> {
  var chosen = Map<Text, Text>()
  for at, axis in @axes { chosen[axis] = @jobs[job].options[at] }
  chosen
}

pub fn StepWork.option_of(self, job: Size, axis: Str) -> Text? {
  // The claims about matching use this too, so it has one of its own.
  claim if job < @jobs.size and @jobs[job].options.size == @axes.size and @axes.has(axis) {
    any at, name in @axes { name == axis and result == @jobs[job].options[at] }
  }

  (try @jobs.get(job)).options.get(try @axes.find_where(each => each == axis))
}

// Fails with 400.
pub fn plan(steps: [Step]) -> Work {
  // gates.plan refuses steps that share a name.
  claim if succeeds and pipeline.have_own_names(steps) {
    every step in steps {
      result.steps.get(step.name) is some(found) and is_work_of(step, found)
    }
  }

  var planned = Map<Text, StepWork>(), combination_count = 0, job_count = 0
  for position, step in steps {
    // Count first, since a short request can describe more combinations than fit in memory.
    combination_count += count_within(step, max_combinations - combination_count) else fail invalid(
      position,
      "matrix",
      "takes the pipeline past {max_combinations} combinations",
    )

    step_work = plan_step(step, position)
    job_count += step_work.jobs.size
    if job_count > max_jobs {
      fail invalid(position, "matrix", "takes the pipeline past {max_jobs} jobs")
    }

    planned[step.name] = step_work
  }

  Work { steps: planned }
}

// Returns none if the step has more than `room` combinations.
fn count_within(step: Step, room: Int) -> Int? {
  var count = 1
  for _, options in step.matrix { count = try count.checked_mul(options.size) }
  if count <= room { count } else { none }
}

fn plan_step(step: Step, position: Int) -> StepWork {
  claim if succeeds { is_work_of(step, result) }

  axes =
    step.matrix.map((name, options) => Axis { name, options: options.map<Text>(option => option) })
  if not axes.all(axis => matrix.is_distinct(axis.options)) {
    fail invalid(position, "matrix", "lists an option twice")
  }

  exclusions = step.exclude.map(choices => {
    read_exclusion(choices, axes)
      else fail invalid(position, "exclude", "must name options of the step's matrix")
  })

  // The axes and exclusions that were read mean what the step says.
  prove every wanted: Combination {
    matrix.is_combination(axes, wanted) == is_in_matrix(step, wanted)
  }

  prove every wanted: Combination {
    if is_ruled_out(step, wanted) { matrix.is_excluded(exclusions, wanted) }
  }

  combinations = matrix.expand(axes, exclusions)
  jobs = combinations.map(options => {
    labels = step.labels.map(pattern => {
      fill_in(pattern, axes, options) else fail invalid(
        position,
        "labels",
        "must have only an axis in braces, and come to 1 to 200 bytes",
      )
    })

    JobWork { options, labels }
  })

  prove every wanted: Combination {
    jobs.count(job => job.options == wanted) == matrix.copies(combinations, wanted)
  }

  matches =
    step.needs.filter_map<Match>(need => if need is :matched(wanted) { wanted } else { none })
  StepWork { command: step.command, axes: axes.map(axis => axis.name), jobs, matches }
}

// Returns none for a misspelled exclusion, which would rule out nothing, and for an empty one,
// which would rule out everything.
fn read_exclusion(written: Map<names.Name, pipeline.ShortText>, axes: [Axis]) -> Exclusion? {
  claim if result is some(exclusion) {
    (every choice in exclusion.choices {
      choice.axis < axes.size and written.get(axes[choice.axis].name) == choice.option
    })
      and every name, option in written {
        any choice in exclusion.choices {
          axes[choice.axis].name == name and choice.option == option
        }
      }
  }

  var choices = List<Choice>()
  for name, option in written {
    axis = try axes.find_where(each => each.name == name and each.options.has(option))
    choices.push(Choice { axis, option })
  }

  if choices.is_empty() { none } else { Exclusion { choices } }
}

fn fill_in(pattern: Str, axes: [Axis], options: [Text]) -> Label? {
  var label = ""
  for at, piece in pattern.split('{').list() {
    if at == 0 {
      label.add(piece)
    } else {
      (name, rest) = piece.cut('}')
      label.add(options[try axes.find_where(axis => axis.name == name)])
      label.add(try rest)
    }
  }

  Label.of(label)
}

// There's one job for each combination that the step doesn't exclude, and no other job. Each has
// a label for each of the step's, though this doesn't say how a placeholder is filled in.
pub spec fn is_work_of(step: Step, planned: StepWork) -> Bool {
  written = step.matrix.entry_list()
  planned.command == step.command
    and planned.axes.size == written.size
    and (every at, axis in written { planned.axes[at] == axis.key })
    and (every job in planned.jobs { job.labels.size == step.labels.size })
    and every wanted: Combination {
      planned.jobs.count(job => job.options == wanted)
        == Int(is_in_matrix(step, wanted) and not is_ruled_out(step, wanted))
    }
}

spec fn is_in_matrix(step: Step, wanted: [Text]) -> Bool {
  written = step.matrix.entry_list()
  wanted.size == written.size and every at, axis in written {
    any option in axis.value { option == wanted[at] }
  }
}

// Some exclusion agrees with the combination on each axis that it names.
spec fn is_ruled_out(step: Step, wanted: [Text]) -> Bool {
  any exclusion in step.exclude {
    every name, option in exclusion {
      any at, axis in step.matrix.entry_list() { axis.key == name and wanted.get(at) == option }
    }
  }
}
