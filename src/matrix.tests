fn expanded(exclusions: [Exclusion]) -> Text {
  axes = [
    Axis { name: "os", options: ["linux", "mac"] },
    Axis { name: "cc", options: ["gcc", "clang"] },
  ]
  expand(axes, exclusions).map(combination => combination.join("/")).join(" ")
}

const mac = Choice { axis: 0, option: "mac" }
const gcc = Choice { axis: 1, option: "gcc" }

test "combinations come in order" {
  expect expanded([]) == "linux/gcc linux/clang mac/gcc mac/clang"
}

test "an exclusion has to match on all of its axes" {
  expect expanded([Exclusion { choices: [mac, gcc] }]) == "linux/gcc linux/clang mac/clang"
}

test "exclusions may leave out an axis, and may overlap" {
  expect expanded([Exclusion { choices: [mac] }, Exclusion { choices: [gcc] }]) == "linux/clang"
}

test "a step with no matrix has one job" { expect expand([], []).size == 1 }
