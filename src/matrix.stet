// Expands a matrix into the combinations that become jobs.

pub data Axis { name: Text, options: List<Text> }

// One option from each axis, in the order of the axes.
pub type Combination = List<Text>

// `axis` is a position in the matrix.
pub data Choice { axis: Size, option: Text }

// Rules out each combination that makes all of these choices.
pub data Exclusion { choices: List<Choice> }

// Returns the combinations that aren't excluded, with the last axis changing fastest.
pub fn expand(axes: [Axis], exclusions: [Exclusion]) -> List<Combination> {
  require every axis in axes { is_distinct(axis.options) }

  claim every wanted: Combination {
    copies(result, wanted)
      == Int(is_combination(axes, wanted) and not is_excluded(exclusions, wanted))
  }

  product(axes)
    .filter(combination => not exclusions.any(exclusion => exclusion.covers(combination)))
}

pub fn is_distinct(options: [Text]) -> Bool {
  options.all(option => options.count(other => other == option) == 1)
}

fn Exclusion.covers(self, combination: [Text]) -> Bool {
  @choices.all(choice => combination.get(choice.axis) == choice.option)
}

fn product(axes: [Axis]) -> List<Combination> {
  claim terminates
  proved require every axis in axes { is_distinct(axis.options) }

  claim every wanted: Combination { copies(result, wanted) == Int(is_combination(axes, wanted)) }

  last = axes.last() else return [[]]

  // allow(deep-input): a matrix has at most 16 axes.
  with_each_option(product(axes[..axes.size - 1]), last.options)
}

fn with_each_option(starts: [Combination], options: [Text]) -> List<Combination> {
  claim every wanted: Combination {
    copies(result, wanted) == ways_to_make(starts, options, wanted)
  }

  var longer = List<Combination>()
  for at, start in starts {
    for done, option in options {
      invariant every wanted: Combination {
        copies(longer, wanted)
          == ways_to_make(starts[..at], options, wanted)
            + ways_to_make([start], options[..done], wanted)
      }

      longer.push(start + [option])
    }
  }

  longer
}

pub spec fn copies(combinations: [Combination], wanted: [Text]) -> Int {
  combinations.count(combination => combination == wanted)
}

pub spec fn is_combination(axes: [Axis], wanted: [Text]) -> Bool {
  wanted.size == axes.size and every at, axis in axes { axis.options.has(wanted[at]) }
}

pub spec fn is_excluded(exclusions: [Exclusion], wanted: [Text]) -> Bool {
  any exclusion in exclusions {
    every choice in exclusion.choices {
      choice.axis < wanted.size and wanted[choice.axis] == choice.option
    }
  }
}

spec fn ways_to_make(starts: [Combination], options: [Text], wanted: [Text]) -> Int {
  last = wanted.last() else return 0
  copies(starts, wanted[..wanted.size - 1]) * options.count(option => option == last)
}
