import json
import ./samples { number_in, step_of, steps_of }

fn refusal(fields: [Str]) -> Text {
  steps = steps_of(fields)
  _ = plan(steps, gates.plan(steps), work.plan(steps)) catch e { return e.public_message() }
  "accepted"
}

// Lists all that a job of the last step depends on, with a * after those that it needs.
fn seen_by(job: Size, fields: [Str]) -> Text {
  steps = steps_of(fields)
  (ordered, planned) = (gates.plan(steps), work.plan(steps))
  found = plan(steps, ordered, planned)
  scope = found.scope(ordered.size - 1, job)
  var seen = List<Text>()
  for at, gate in ordered {
    for other, job_work in planned.of_step(gate.name).jobs {
      mark = if scope.needed(at).has(other) { "*" } else { "" }
      if scope.upstream(at).has(other) {
        seen.push("{([gate.name] + job_work.options).join("-")}{mark}")
      }
    }
  }

  seen.join(" ")
}

const build = `"name":"build","matrix":{"os":["linux","mac"],"cc":["gcc","clang"]},`
  + `"exclude":[{"os":"mac","cc":"gcc"}]`

const test_all = `"name":"test","matrix":{"cc":["clang","gcc"],"os":["mac","linux"]},`
  + `"needs":[{"step":"build","match":["os","cc"]}]`

const tested = test_all + `,"exclude":[{"os":"mac","cc":"gcc"}]`

fn package(needs: Str) -> Text {
  `"name":"package","matrix":{"os":["linux","mac"]},"needs":` + needs
}

fn matches_test(axes: Str) -> Text { package(`[{"step":"test","match":` + axes + "}]") }

test "jobs are matched by their options, in whatever order those are written" {
  expect seen_by(0, [build, tested]) == "build-mac-clang*"
  expect seen_by(0, [build, tested, matches_test(`["os"]`)])
    == "build-linux-gcc build-linux-clang test-clang-linux* test-gcc-linux*"
}

test "a mistaken match is refused" {
  (axes, reason) = each(
    ("[]", "must have an axis"),
    (`["os","os"]`, "twice"),
    (`["cc"]`, "both steps have"),
    (`["os","cpu"]`, "both steps have"),
  )

  refused = refusal([matches_test(axes), build, tested])
  expect refused.contains("steps[0].needs[0].match") and refused.contains(reason)
}

test "a match on an axis that the earlier step lacks is refused" {
  expect refusal([`"name":"test"`, matches_test(`["os"]`)]).contains("both steps have")
}

test "each job has to match one, but needn't be matched" {
  expect refusal([build, test_all]).contains("no job to need")
  expect refusal([`"name":"test","matrix":{"os":["bsd","mac","linux"]}`, matches_test(`["os"]`)])
    == "accepted"

  no_tests = `"name":"test","matrix":{"os":["mac"]},"exclude":[{"os":"mac"}]`
  expect refusal([no_tests, matches_test(`["os"]`)]).contains("no job to need")
}

test "a plain need brings in all that its step's jobs depend on, and no more" {
  on_mac = `"name":"test","matrix":{"os":["mac"]},"needs":[{"step":"build","match":["os"]}]`
  expect seen_by(0, [build, on_mac, package(`["test"]`)]) == "build-mac-clang test-mac*"
}

test "a step with no jobs passes on whole steps, even those that it matches" {
  docs = `"name":"docs","matrix":{"os":["mac"]},"exclude":[{"os":"mac"}],`
    + each(`"needs":["build"]`, `"needs":[{"step":"build","match":["os"]}]`)
  expect seen_by(1, [build, docs, package(`["docs",{"step":"build","match":["os"]}]`)])
    == "build-linux-gcc build-linux-clang build-mac-clang*"
}

// A step on the axes x and y, with a job in each cell that isn't excluded.
data Drawn { are_excluded: [[Bool; 2]; 3], is_flipped: Bool, needs: [DrawnNeed?; 4] }
type DrawnNeed = whole | on_x | on_y | on_both
type Cell = (Int, Int)

fn Drawn.cells(self) -> List<Cell> {
  List.filled_by<Cell>(6, at => (at / 2, at % 2)).filter(cell => not @are_excluded[cell.0][cell.1])
}

fn Drawn.needed(self, cell: Cell, need: DrawnNeed) -> List<Cell> {
  @cells().filter(other => {
    (need is :whole | :on_y or other.0 == cell.0) and (need is :whole | :on_x or other.1 == cell.1)
  })
}

// A match that would be refused is written as a plain need.
fn need_of(steps: [Drawn], step: Int, earlier: Int) -> DrawnNeed? {
  need = try steps[step].needs[earlier]
  is_valid = steps[step].cells().all(cell => not steps[earlier].needed(cell, need).is_empty())
  if is_valid { need } else { :whole }
}

// With no cell, it's what a step with no jobs passes on.
fn depended_on(steps: [Drawn], step: Int, cell: Cell?) -> Set<(Int, Cell)> {
  var found = Set<(Int, Cell)>()
  for earlier in 0..step {
    need = need_of(steps, step, earlier) else continue
    all_cells = steps[earlier].cells()
    if all_cells.is_empty() { found.add_all(depended_on(steps, earlier, none)) }
    for other in cell.map(own => steps[earlier].needed(own, need)) else all_cells {
      found.add((earlier, other))
      found.add_all(depended_on(steps, earlier, other))
    }
  }

  found
}

fn written(steps: [Drawn], at: Int) -> Step {
  (x, y) = (`"x":["0","1","2"]`, `"y":["0","1"]`)
  axes = if steps[at].is_flipped { "{y},{x}" } else { "{x},{y}" }
  var step = step_of("\"name\":\"{at}\",\"matrix\":\{{axes}\}")
  for row, cells in steps[at].are_excluded {
    for column, is_excluded in cells {
      if is_excluded {
        step.exclude.push(Map.of_pairs<Name, pipeline.ShortText>([
          ("x", "{row}"),
          ("y", "{column}"),
        ]))
      }
    }
  }

  for earlier in 0..at {
    step.needs.push(match need_of(steps, at, earlier) else continue {
      :whole => :whole("{earlier}")
      :on_x => :matched(pipeline.Match { step: "{earlier}", axes: ["x"] })
      :on_y => :matched(pipeline.Match { step: "{earlier}", axes: ["y"] })
      :on_both => :matched(pipeline.Match { step: "{earlier}", axes: ["y", "x"] })
    })
  }

  step
}

test "on two axes, a job depends on just what a search of every path finds" (
  drawn: [Drawn; 5],
  emptied: u8,
) {
  var sketches = drawn
  sketches[emptied % 5].are_excluded = [[emptied % 2 == 0; 2]; 3]
  steps = List.filled_by(5, at => written(sketches, at))
  (ordered, planned) = (gates.plan(steps), work.plan(steps))
  found = plan(steps, ordered, planned)

  for at, gate in ordered {
    for job in 0..planned.of_step(gate.name).jobs.size {
      var seen = Set<(Int, Cell)>()
      for earlier in gate.upstream {
        name = ordered[earlier].name
        for other in found.scope(at, job)
            .upstream(earlier)
            .positions(planned.of_step(name).jobs.size) {
          seen.add(place_of(planned, name, other))
        }
      }

      (step, cell) = place_of(planned, gate.name, job)
      expect seen == depended_on(sketches, step, cell)
    }
  }
}

fn place_of(planned: Work, name: Str, job: Size) -> (Int, Cell) {
  options = planned.of_step(name).matrix_of(job)
  (number_in(name), (number_in(options["x"]), number_in(options["y"])))
}

// A step with that many jobs, and an `all_of` of that many tests.
fn sharded(name: Str, jobs: Size, need: Str, tests: Size) -> Text {
  options = json.encode(List.filled_by(jobs, n => "{n}"))
  parts = List.filled<Text>(tests, `{"result":{"step":"a","equals":"succeeded"}}`).join(",")
  `"name":"`
    + name
    + `","matrix":{"n":`
    + options
    + `},"needs":[`
    + need
    + "],"
    + `"condition":{"all_of":[`
    + parts
    + "]}"
}

test "the conditions of matched steps count once for each job, up to 2,000 in all" {
  (a, matched) = (sharded("a", 500, "", 0), `{"step":"a","match":["n"]}`)
  expect refusal([a, sharded("b", 500, matched, 3)]) == "accepted"
  expect refusal([a, sharded("b", 500, matched, 4)]).contains("steps[1].condition")

  b = sharded("b", 400, matched, 4)
  expect refusal([a, b, sharded("c", 100, `"b"`, 200)]) == "accepted"
  expect refusal([a, b, sharded("c", 1, matched, 0)]).contains("steps[2].condition")
}
