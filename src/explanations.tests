import ./conditions { Ending }
import ./gates { Gate }
import ./pipeline { When }

// Explains a step that needs test, which needs build.
fn why(when: When, build: Ending, tested: Ending) -> Text {
  gate = Gate { name: "last", needs: [1], upstream: [0, 1], when, condition: none }
  reason = decisions.reason_for(gate, [build, tested], [build, tested])
  in_words(Decision { reason }, is_matched: false, step => ["build", "test"][step])
}

test "an ordinary step needs success" {
  expect why(:success, :succeeded, :succeeded) == "The steps that it needs succeeded."
  expect why(:success, :skipped, :succeeded) == "The steps that it needs succeeded."
  expect why(:success, :succeeded, :skipped) == "It needs test, which was skipped."
}

test "a failure is noticed through the steps in between" {
  between = each(Ending.skipped, Ending.succeeded)
  expect why(:success, :failed, between) == "It depends on build, which failed."
  expect why(:failure, :failed, between) == "It runs after a failure, and build failed."
}

test "a skip isn't a failure" {
  expect why(:failure, :succeeded, :skipped).contains("nothing that it depends on failed")
}
