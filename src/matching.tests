import json

fn steps_of(fields: [Str]) -> List<Step> {
  fields.map(each => json.decode<Step>(`{"command":"",` + each + "}"))
}

fn refusal(fields: [Str]) -> Text {
  steps = steps_of(fields)
  _ = plan(steps, gates.plan(steps), work.plan(steps)) catch e { return e.public_message() }
  "accepted"
}

// Lists all that a job of the last step depends on, with a * after those that it needs.
fn seen_by(job: Size, fields: [Str]) -> Text {
  steps = steps_of(fields)
  (ordered, planned) = (gates.plan(steps), work.plan(steps))
  found = plan(steps, ordered, planned)
  scope = found.scope(ordered.size - 1, job)
  var seen = List<Text>()
  for at, gate in ordered {
    for other, job_work in planned.of_step(gate.name).jobs {
      mark = if scope.needed(at).has(other) { "*" } else { "" }
      if scope.upstream(at).has(other) {
        seen.push("{([gate.name] + job_work.options).join("-")}{mark}")
      }
    }
  }

  seen.join(" ")
}

const build = `"name":"build","matrix":{"os":["linux","mac"],"cc":["gcc","clang"]},`
  + `"exclude":[{"os":"mac","cc":"gcc"}]`

const test_all = `"name":"test","matrix":{"cc":["clang","gcc"],"os":["mac","linux"]},`
  + `"needs":[{"step":"build","match":["os","cc"]}]`

const tested = test_all + `,"exclude":[{"os":"mac","cc":"gcc"}]`

fn package(needs: Str) -> Text {
  `"name":"package","matrix":{"os":["linux","mac"]},"needs":` + needs
}

fn matches_test(axes: Str) -> Text { package(`[{"step":"test","match":` + axes + "}]") }

test "jobs are matched by their options, in whatever order those are written" {
  expect seen_by(0, [build, tested]) == "build-mac-clang*"
  expect seen_by(0, [build, tested, matches_test(`["os"]`)])
    == "build-linux-gcc build-linux-clang test-clang-linux* test-gcc-linux*"
}

test "a mistaken match is refused" {
  (axes, reason) = each(
    ("[]", "must have an axis"),
    (`["os","os"]`, "twice"),
    (`["cc"]`, "both steps have"),
    (`["os","cpu"]`, "both steps have"),
  )

  refused = refusal([matches_test(axes), build, tested])
  expect refused.contains("steps[0].needs[0].match") and refused.contains(reason)
}

test "a match on an axis that the earlier step lacks is refused" {
  expect refusal([`"name":"test"`, matches_test(`["os"]`)]).contains("both steps have")
}

test "each job has to match one, but needn't be matched" {
  expect refusal([build, test_all]).contains("no job to need")
  expect refusal([`"name":"test","matrix":{"os":["bsd","mac","linux"]}`, matches_test(`["os"]`)])
    == "accepted"

  no_tests = `"name":"test","matrix":{"os":["mac"]},"exclude":[{"os":"mac"}]`
  expect refusal([no_tests, matches_test(`["os"]`)]).contains("no job to need")
}

test "a plain need brings in all that its step's jobs depend on, and no more" {
  on_mac = `"name":"test","matrix":{"os":["mac"]},"needs":[{"step":"build","match":["os"]}]`
  expect seen_by(0, [build, on_mac, package(`["test"]`)]) == "build-mac-clang test-mac*"
}

test "a step with no jobs passes on whole steps, even those that it matches" {
  docs = `"name":"docs","matrix":{"os":["mac"]},"exclude":[{"os":"mac"}],`
    + each(`"needs":["build"]`, `"needs":[{"step":"build","match":["os"]}]`)
  expect seen_by(1, [build, docs, package(`["docs",{"step":"build","match":["os"]}]`)])
    == "build-linux-gcc build-linux-clang build-mac-clang*"
}
