// Conditions on the results and outputs of earlier steps.
import json { Json }
import ./names { Name }

pub type Condition =
  | result(ResultTest)
  | output(OutputTest)
  | all_of(List<Condition>)
  | any_of(List<Condition>)
  | none_of(List<Condition>)

pub Condition is Json

// How a job or a whole step ended.
pub type Ending = succeeded | failed | skipped | canceled

pub type Expected = Text where it.size <= 1_000
pub type WhichJobs = all | any
pub data ResultTest { step: Name, equals: Ending }
pub data OutputTest { step: Name, name: Name, equals: Expected, jobs: WhichJobs = :all }

// `findings` tell a viewer which facts settled it.
pub data Verdict { holds: Bool, findings: List<Text> }

// `values_of` is given a step and an output's name, and returns what each of its jobs reported.
pub fn Condition.evaluate(
  self,
  result_of: fn(Str) -> Ending,
  values_of: fn(Str, Str) -> List<Text?>,
) -> Verdict {
  match self {
    :result(wanted) => wanted.judge(result_of(wanted.step))
    :output(wanted) => wanted.judge(values_of(wanted.step, wanted.name))
    :all_of(parts) => combine(parts, false, part => part.evaluate(result_of, values_of))
    :any_of(parts) => combine(parts, true, part => part.evaluate(result_of, values_of))
    :none_of(parts) => {
      found = combine(parts, true, part => part.evaluate(result_of, values_of))
      Verdict { holds: not found.holds, findings: found.findings }
    }
  }
}

// The first part whose answer is `decisive` settles it alone. Otherwise every part counts.
fn combine(parts: [Condition], decisive: Bool, judge: fn(Condition) -> Verdict) -> Verdict {
  var findings = List<Text>()
  for part in parts {
    verdict = judge(part)
    if verdict.holds == decisive { return verdict }
    findings.extend(verdict.findings)
  }

  Verdict { holds: not decisive, findings }
}

fn ResultTest.judge(self, actual: Ending) -> Verdict {
  Verdict { holds: actual == @equals, findings: ["the result of {@step} is {actual.name}"] }
}

fn OutputTest.judge(self, values: [Text?]) -> Verdict {
  // An output that no job reported never equals anything.
  claim if result.holds {
    any value in values { value == @equals }
  }

  matches = values.count(value => value == @equals)
  Verdict {
    holds: matches > 0 and (@jobs is :any or matches == values.size),
    findings: ["{@name} is {json.quote(@equals)} in {matches} of {values.size} jobs of {@step}"],
  }
}

// Calls `visit` with this condition and each one inside it, and how deeply that one is nested.
pub fn Condition.walk<E>(self, depth: Int, visit: fn(Condition, Int) fails E) fails E {
  visit(self, depth)
  match self {
    :result(_) | :output(_) => {}
    :all_of(parts) | :any_of(parts) | :none_of(parts) => for part in parts {
      part.walk(depth + 1, visit)
    }
  }
}

pub fn Condition.tested_step(self) -> Str? {
  match self {
    :result(wanted) => wanted.step
    :output(wanted) => wanted.step
    :all_of(_) | :any_of(_) | :none_of(_) => none
  }
}
