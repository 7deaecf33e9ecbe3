// Conditions on the results and outputs of earlier steps.
import json { Json }
import ./links { Part, Scope }
import ./names { Name }
import ./run_steps { Job, RunStep }

pub type Condition =
  | result(ResultTest)
  | output(OutputTest)
  | all_of(List<Condition>)
  | any_of(List<Condition>)
  | none_of(List<Condition>)

pub Condition is Json

// How a job or a whole step ended.
pub type Ending = succeeded | failed | skipped | canceled

pub type Expected = Text where it.size <= 1_000
pub type WhichJobs = all | any
pub data ResultTest { step: Name, equals: Ending }
pub data OutputTest { step: Name, name: Name, equals: Expected, jobs: WhichJobs = :all }

// `findings` tell a viewer which facts settled it.
pub data Verdict { holds: Bool, findings: List<Finding> }

// A test, and what it found. It's put into words only as it's sent, since those may take 6 KB.
pub type Finding =
  | result(read ResultTest, Ending)
  | output(read OutputTest, matches: Int, total: Int)

pub fn Finding.text(self) -> Text {
  match self {
    :result(test, actual) => "the result of {test.step} is {actual.name}"
    :output(test, matches, total) =>
      "{test.name} is {json.quote(test.equals)} in {matches} of {total} jobs of {test.step}"
  }
}

// An attempt's outputs, by name. They're shared, since a long condition would copy gigabytes.
pub type OutputMap = Frozen<Map<Text, Text>>

pub fn no_outputs() -> OutputMap { Frozen.of(Map()) }

// For each test so far, whether each job of its step passes. A matched step evaluates its condition
// for each job, and fetching the same outputs every time would take longer than a change may.
pub type TestCache = Map<OutputTest, List<Bool>>

pub spec fn are_accurate(
  known: TestCache,
  earlier: [RunStep],
  outputs_of: fn(Str) -> OutputMap,
) -> Bool {
  every wanted, passed in known {
    step_named(earlier, wanted.step) is some(at)
      and agrees_with(passed, earlier[at].jobs, wanted, outputs_of)
  }
}

spec fn agrees_with(
  passed: [Bool],
  jobs: [Job],
  wanted: OutputTest,
  outputs_of: fn(Str) -> OutputMap,
) -> Bool {
  passed.size == jobs.size
    and every index, job in jobs { passed[index] == has_reported(job, wanted, outputs_of) }
}

// `earlier` has the steps that it tests, of whose jobs it sees those in `scope`. `outputs_of` is
// given an attempt's id.
pub fn Condition.evaluate(
  self,
  earlier: [RunStep],
  scope: Scope,
  edit known: TestCache,
  outputs_of: fn(Str) -> OutputMap,
) -> Verdict {
  proved require are_accurate(known, earlier, outputs_of)

  claim are_accurate(known, earlier, outputs_of)
  claim result.holds == is_true(self, earlier, scope, outputs_of)

  match self {
    :result(wanted) => {
      at = position_of(earlier, wanted.step) else not_upstream()
      wanted.judge(earlier[at].ending(scope.upstream(at)) else not_upstream())
    }
    :output(wanted) => {
      at = position_of(earlier, wanted.step) else not_upstream()
      if not known.has(wanted) {
        known[wanted] = wanted.passed_by(earlier[at].jobs, outputs_of)
      }

      wanted.judge(known[wanted], scope.upstream(at))
    }
    :all_of(parts) => combine(parts, settled_by: false, earlier, scope, edit known, outputs_of)
    :any_of(parts) => combine(parts, settled_by: true, earlier, scope, edit known, outputs_of)
    :none_of(parts) => {
      found = combine(parts, settled_by: true, earlier, scope, edit known, outputs_of)
      Verdict { holds: not found.holds, findings: found.findings }
    }
  }
}

// What a condition means.
pub spec fn is_true(
  condition: Condition,
  earlier: [RunStep],
  scope: Scope,
  outputs_of: fn(Str) -> OutputMap,
) -> Bool {
  match condition {
    :result(wanted) => {
      at = step_named(earlier, wanted.step) else return false
      earlier[at].ending(scope.upstream(at)) == wanted.equals
    }
    :output(wanted) => {
      at = step_named(earlier, wanted.step) else return false
      is_reported_in(earlier[at].jobs, scope.upstream(at), wanted, outputs_of)
    }
    :all_of(parts) => every part in parts { is_true(part, earlier, scope, outputs_of) }
    :any_of(parts) => any part in parts { is_true(part, earlier, scope, outputs_of) }
    :none_of(parts) => every part in parts { not is_true(part, earlier, scope, outputs_of) }
  }
}

spec fn step_named(steps: [RunStep], name: Str) -> Size? {
  Size.of(try steps.find_where(each => each.gate.name == name))
}

// An output that no job reported never equals anything.
spec fn is_reported_in(
  jobs: [Job],
  seen: Part,
  wanted: OutputTest,
  outputs_of: fn(Str) -> OutputMap,
) -> Bool {
  (any index, job in jobs { seen.has(index) and has_reported(job, wanted, outputs_of) })
    and (wanted.jobs is :any
      or every index, job in jobs { not seen.has(index) or has_reported(job, wanted, outputs_of) })
}

// Only a job's current attempt counts, and a job that hasn't ended has reported nothing.
spec fn has_reported(job: Job, wanted: OutputTest, outputs_of: fn(Str) -> OutputMap) -> Bool {
  job.status.has_ended
    and job.attempt is some(id)
    and outputs_of(id).get(wanted.name) == wanted.equals
}

fn position_of(steps: [RunStep], name: Str) -> Size? {
  steps.find_where(step => step.gate.name == name)
}

fn not_upstream() -> never { panic("a condition tests only upstream steps") }

// The first part whose answer is `settled_by` settles it alone. Otherwise every part counts.
fn combine(
  parts: [Condition],
  settled_by: Bool,
  earlier: [RunStep],
  scope: Scope,
  edit known: TestCache,
  outputs_of: fn(Str) -> OutputMap,
) -> Verdict {
  proved require are_accurate(known, earlier, outputs_of)

  claim are_accurate(known, earlier, outputs_of)
  claim (result.holds == settled_by)
    == any part in parts { is_true(part, earlier, scope, outputs_of) == settled_by }

  var findings = List<Finding>()
  for part in parts {
    verdict = part.evaluate(earlier, scope, edit known, outputs_of)
    if verdict.holds == settled_by { return verdict }
    findings.extend(verdict.findings)
  }

  Verdict { holds: not settled_by, findings }
}

fn ResultTest.judge(self, actual: Ending) -> Verdict {
  Verdict { holds: actual == @equals, findings: [:result(self, actual)] }
}

fn OutputTest.passed_by(self, jobs: [Job], outputs_of: fn(Str) -> OutputMap) -> List<Bool> {
  claim agrees_with(result, jobs, self, outputs_of)

  jobs.map(
    job => job.status.has_ended and job.attempt is some(id) and outputs_of(id).get(@name) == @equals
  )
}

fn OutputTest.judge(self, passed: [Bool], seen: Part) -> Verdict {
  claim result.holds
    == ((any index, has_passed in passed { seen.has(index) and has_passed })
      and (@jobs is :any
        or every index, has_passed in passed { has_passed or not seen.has(index) }))

  var matches = 0, total = 0
  for index, has_passed in passed {
    invariant (matches == total) == every done in 0..index { passed[done] or not seen.has(done) }

    if not seen.has(index) { continue }
    total += 1
    if has_passed { matches += 1 }
  }

  Verdict {
    holds: matches > 0 and (@jobs is :any or matches == total),
    findings: [:output(self, matches, total)],
  }
}

// Calls `visit` with this condition and each one inside it, the field that it's written in, and how
// deeply it's nested.
pub fn Condition.walk<E>(self, field: Str, depth: Int, visit: fn(Condition, Str, Int) fails E)
    fails E {
  visit(self, field, depth)
  (group, parts) = match self {
    :result(_) | :output(_) => return
    :all_of(inner) => ("all_of", inner[..])
    :any_of(inner) => ("any_of", inner[..])
    :none_of(inner) => ("none_of", inner[..])
  }

  for at, part in parts { part.walk("{field}.{group}[{at}]", depth + 1, visit) }
}

pub fn Condition.tested_step(self) -> Str? {
  match self {
    :result(wanted) => wanted.step
    :output(wanted) => wanted.step
    :all_of(_) | :any_of(_) | :none_of(_) => none
  }
}
