// Conditions on the results and outputs of earlier steps.
import json { Json }
import ./links { Part, Scope }
import ./names { Name }
import ./run { Job, RunStep }

pub type Condition =
  | result(ResultTest)
  | output(OutputTest)
  | all_of(List<Condition>)
  | any_of(List<Condition>)
  | none_of(List<Condition>)

pub Condition is Json

// How a job or a whole step ended.
pub type Ending = succeeded | failed | skipped | canceled

pub type Expected = Text where it.size <= 1_000
pub type WhichJobs = all | any
pub data ResultTest { step: Name, equals: Ending }
pub data OutputTest { step: Name, name: Name, equals: Expected, jobs: WhichJobs = :all }

// `findings` tell a viewer which facts settled it.
pub data Verdict { holds: Bool, findings: List<Text> }

// An attempt's outputs, by name. They're shared, since a long condition would copy gigabytes.
pub type OutputMap = Frozen<Map<Text, Text>>

// `earlier` has the steps that it tests, of whose jobs it sees those in `scope`. `outputs_of` is
// given an attempt's id.
pub fn Condition.evaluate(
  self,
  earlier: [RunStep],
  scope: Scope,
  outputs_of: fn(Str) -> OutputMap,
) -> Verdict {
  claim result.holds == is_true(self, earlier, scope, outputs_of)

  match self {
    :result(wanted) => {
      at = position_of(earlier, wanted.step) else not_upstream()
      wanted.judge(earlier[at].ending(scope.upstream(at)) else not_upstream())
    }
    :output(wanted) => {
      at = position_of(earlier, wanted.step) else not_upstream()
      wanted.judge(earlier[at].jobs, scope.upstream(at), outputs_of)
    }
    :all_of(parts) => combine(parts, false, earlier, scope, outputs_of)
    :any_of(parts) => combine(parts, true, earlier, scope, outputs_of)
    :none_of(parts) => {
      found = combine(parts, true, earlier, scope, outputs_of)
      Verdict { holds: not found.holds, findings: found.findings }
    }
  }
}

// What a condition means.
pub spec fn is_true(
  condition: Condition,
  earlier: [RunStep],
  scope: Scope,
  outputs_of: fn(Str) -> OutputMap,
) -> Bool {
  match condition {
    :result(wanted) => {
      at = earlier.find_where(each => each.gate.name == wanted.step) else return false
      earlier[at].ending(scope.upstream(at)) == wanted.equals
    }
    :output(wanted) => {
      at = earlier.find_where(each => each.gate.name == wanted.step) else return false
      is_reported_in(earlier[at].jobs, scope.upstream(at), wanted, outputs_of)
    }
    :all_of(parts) => every part in parts { is_true(part, earlier, scope, outputs_of) }
    :any_of(parts) => any part in parts { is_true(part, earlier, scope, outputs_of) }
    :none_of(parts) => every part in parts { not is_true(part, earlier, scope, outputs_of) }
  }
}

// An output that no job reported never equals anything.
spec fn is_reported_in(
  jobs: [Job],
  seen: Part,
  wanted: OutputTest,
  outputs_of: fn(Str) -> OutputMap,
) -> Bool {
  (any index, job in jobs { seen.has(index) and has_reported(job, wanted, outputs_of) })
    and (wanted.jobs is :any
      or every index, job in jobs { not seen.has(index) or has_reported(job, wanted, outputs_of) })
}

// Only a job's current attempt counts, and a job that hasn't run has reported nothing.
spec fn has_reported(job: Job, wanted: OutputTest, outputs_of: fn(Str) -> OutputMap) -> Bool {
  job.attempt is some(id) and outputs_of(id).get(wanted.name) == wanted.equals
}

fn position_of(steps: [RunStep], name: Str) -> Size? {
  steps.find_where(step => step.gate.name == name)
}

fn not_upstream() -> never { panic("a condition tests only upstream steps") }

// The first part whose answer is `decisive` settles it alone. Otherwise every part counts.
fn combine(
  parts: [Condition],
  decisive: Bool,
  earlier: [RunStep],
  scope: Scope,
  outputs_of: fn(Str) -> OutputMap,
) -> Verdict {
  claim (result.holds == decisive)
    == any part in parts { is_true(part, earlier, scope, outputs_of) == decisive }

  var findings = List<Text>()
  for part in parts {
    verdict = part.evaluate(earlier, scope, outputs_of)
    if verdict.holds == decisive { return verdict }
    findings.extend(verdict.findings)
  }

  Verdict { holds: not decisive, findings }
}

fn ResultTest.judge(self, actual: Ending) -> Verdict {
  Verdict { holds: actual == @equals, findings: ["the result of {@step} is {actual.name}"] }
}

fn OutputTest.judge(self, jobs: [Job], seen: Part, outputs_of: fn(Str) -> OutputMap) -> Verdict {
  claim result.holds == is_reported_in(jobs, seen, self, outputs_of)

  var matches = 0, total = 0
  for index, job in jobs {
    if not seen.has(index) { continue }
    total += 1
    if job.attempt is some(id) and outputs_of(id).get(@name) == @equals { matches += 1 }
  }

  Verdict {
    holds: matches > 0 and (@jobs is :any or matches == total),
    findings: ["{@name} is {json.quote(@equals)} in {matches} of {total} jobs of {@step}"],
  }
}

// Calls `visit` with this condition and each one inside it, the field that it's written in, and how
// deeply it's nested.
pub fn Condition.walk<E>(self, field: Str, depth: Int, visit: fn(Condition, Str, Int) fails E)
    fails E {
  visit(self, field, depth)
  (group, parts) = match self {
    :result(_) | :output(_) => return
    :all_of(inner) => ("all_of", inner[..])
    :any_of(inner) => ("any_of", inner[..])
    :none_of(inner) => ("none_of", inner[..])
  }

  for at, part in parts { part.walk("{field}.{group}[{at}]", depth + 1, visit) }
}

pub fn Condition.tested_step(self) -> Str? {
  match self {
    :result(wanted) => wanted.step
    :output(wanted) => wanted.step
    :all_of(_) | :any_of(_) | :none_of(_) => none
  }
}
