import json
import ./samples { step_of }

fn build_with(fields: Str) -> Step { step_of(`"name":"build",` + fields) }

fn refusal(steps: [Step]) -> Text {
  _ = plan(steps) catch e { return e.public_message() }
  "accepted"
}

const two_by_two = `"matrix":{"os":["linux","mac"],"cc":["gcc","clang"]},`

test "each job has its own options and labels" {
  planned = plan([
    build_with(two_by_two + `"exclude":[{"cc":"gcc","os":"mac"}],"labels":["big","{os}-{cc}!"]`),
  ])
  build = planned.of_step("build")
  expect build.jobs.map(job => job.labels.join(" "))
    == ["big linux-gcc!", "big linux-clang!", "big mac-clang!"]
  expect json.encode(build.matrix_of(2)) == `{"os":"mac","cc":"clang"}`
}

test "excluding everything leaves no jobs" {
  expect plan([build_with(two_by_two + `"exclude":[{"os":"mac"},{"os":"linux"}]`)])
    .of_step("build").jobs
    .is_empty()
}

test "an option can't be listed twice" {
  expect refusal([build_with(`"matrix":{"os":["mac","mac"]}`)]).contains("twice")
}

test "a mistaken exclusion is refused" {
  exclusion = each(`{}`, `{"os":"gcc"}`, `{"cpu":"arm"}`)
  expect refusal([build_with("{two_by_two}\"exclude\":[{exclusion}]")]).contains("steps[0].exclude")
}

test "a mistaken label is refused" {
  label = each(`{cpu}`, `{os`, `os}`, `{{os}}`, "")
  expect refusal([build_with("{two_by_two}\"labels\":[\"{label}\"]")]).contains("steps[0].labels")
}

fn grid(axis_count: Int, option_count: Size) -> Step {
  var axes = json.object()
  for axis in 0..axis_count {
    axes = axes.put("a{axis}", List.filled_by(option_count, i => "{i}"))
  }

  build_with("\"matrix\":{axes.finish()}")
}

test "a pipeline's jobs and combinations are limited" {
  expect refusal([grid(3, 10)]) == "accepted"
  expect refusal([grid(3, 10), grid(0, 0)]).contains("past 1000 jobs")
  expect refusal([grid(2, 101)]).contains("past 10000 combinations")
  expect refusal([grid(16, 100)]).contains("past 10000 combinations")
}

// On each of three axes, an exclusion names one of its options, or else leaves the axis out.
type Digit = Int where 0 <= it <= 2
type Pattern = [Digit?; 3]

// The axes have the same options, so that one can't be mistaken for another unnoticed.
test "any valid matrix is accepted, and each job's labels have its own options" (
  last_options: [Digit; 3],
  patterns: List<Pattern>,
) {
  var axes = json.object()
  for at, last in last_options {
    axes = axes.put("a{at}", List.filled_by(last + 1, i => "{i}"))
  }

  var written = build_with("\"matrix\":{axes.finish()}," + `"labels":["{a2}<{a0}{a1}>{a0}"]`)

  valid = patterns.first_items(5).filter(pattern => {
    pattern.any(digit => digit is not none)
      and every at, digit in pattern { (digit else 0) <= last_options[at] }
  })

  for pattern in valid {
    var exclusion = Map<names.Name, pipeline.ShortText>()
    for at, digit in reverse pattern {
      if digit is some(option) { exclusion["a{at}"] = "{option}" }
    }

    written.exclude.push(exclusion)
  }

  var expected = List<Text>()
  for a in 0..=last_options[0] {
    for b in 0..=last_options[1] {
      for c in 0..=last_options[2] {
        if not valid.any(
          it => (it[0] else a) == a and (it[1] else b) == b and (it[2] else c) == c
        ) {
          expected.push("{c}<{a}{b}>{a}")
        }
      }
    }
  }

  expect plan([written]).of_step("build").jobs.map<Text>(job => job.labels[0]) == expected
}
