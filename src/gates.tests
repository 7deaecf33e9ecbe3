import json

fn step(name: Name, needs: List<Name> = []) -> Step {
  Step { name, command: "", needs: needs.map<pipeline.Need>(need => :whole(need)) }
}

fn refusal(steps: [Step]) -> Text {
  _ = plan(steps) catch e { return e.public_message() }
  "accepted"
}

fn a_failed() -> Condition {
  json.decode<Condition>(`{"result":{"step":"a","equals":"failed"}}`)
}

test "steps may be written in any order" {
  gates = plan([step("deploy", ["test"]), step("test", ["build"]), step("build"), step("docs")])
  expect gates.map(gate => gate.name) == ["build", "test", "deploy", "docs"]
  expect gates[2].needs == [1] and gates[2].upstream == [0, 1]
  expect gates[3].upstream.is_empty()
}

test "bad dependencies are refused" {
  expect refusal([step("a"), step("a")]).contains("steps[1].name")
  expect refusal([step("a", ["b"])]).contains("unknown step")
  expect refusal([step("a"), step("b", ["a", "a"])]).contains("twice")
  expect refusal([step("a", ["a"])]).contains("leads back")
  expect refusal([step("a", ["c"]), step("b", ["a"]), step("c", ["b"])]).contains("leads back")
}

test "bad dependencies are refused when they're matched, too" {
  matches_a = pipeline.Need.matched(pipeline.Match { step: "a", axes: ["os"] })
  b = Step { ..step("b"), needs: [matches_a] }
  expect refusal([step("a"), b]) == "accepted"
  expect refusal([b]).contains("unknown step")
  expect refusal([step("a", ["b"]), b]).contains("leads back")

  other = each(matches_a, :whole("a"))
  expect refusal([step("a"), Step { ..b, needs: [other, matches_a] }]).contains("twice")
}

test "a condition may test only the steps that its own depends on" {
  tester = Step { ..step("c", ["b"]), condition: a_failed() }
  expect refusal([step("a"), step("b", ["a"]), tester]) == "accepted"
  expect refusal([step("a"), step("b"), tester]).contains("doesn't depend on")
}

test "a cleanup step can't have a condition" {
  tidy = Step { ..step("tidy", ["a"]), when: :cleanup, condition: a_failed() }
  expect refusal([step("a"), tidy]).contains("always runs")
}

fn refusal_of(condition: Condition) -> Text {
  refusal([step("a"), Step { ..step("b", ["a"]), condition }])
}

test "conditions are limited in size and depth" {
  expect refusal_of(:all_of(List.filled(249, a_failed()))) == "accepted"
  expect refusal_of(:all_of(List.filled(250, a_failed()))).contains("past 250")

  var nested = a_failed()
  for _ in 1..10 { nested = :none_of([nested]) }
  expect refusal_of(nested) == "accepted"
  expect refusal_of(:none_of([nested])).contains("nested")
}
