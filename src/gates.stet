// Checks how a pipeline's steps depend on one another, and puts them in order.
import graph
import ./conditions { Condition }
import ./names { Name }
import ./pipeline { invalid, Step, When }

// These bound the work of the change in which a job ends, which evaluates the conditions.
const max_written_parts = 250
const max_condition_depth = 10

// What a step waits for. Other steps are named by their position among the gates.
pub data Gate {
  name: Name,
  needs: List<Size>,
  upstream: List<Size>,  // The steps that it needs, directly or through others.
  when: When,
  condition: Condition?,
} where when is not :cleanup or condition is none

// Returns a gate for each step, after those of the steps that it needs. Fails with 400.
pub fn plan(steps: [Step]) -> List<Gate> {
  claim if succeeds { are_in_order(result) and are_linked_by_needs(result) }
  claim if succeeds { are_gates_of(steps, result) }

  var gates = List<Gate>(), condition_parts = 0
  order = dependency_order(steps)
  for done, position in order {
    invariant gates.size == done and are_in_order(gates) and are_linked_by_needs(gates)
    invariant every at in 0..done { is_gate_of(steps[order[at]], gates[at], gates) }

    step = steps[position]
    if step.when is :cleanup and step.condition is not none {
      fail invalid(position, "condition", "isn't allowed, since a cleanup step always runs")
    }

    needs = step.needs.map<Size>(need => {
      gates.find_where(gate => gate.name == need.step()) else panic("a step comes after its needs")
    })

    gate = Gate {
      name: step.name,
      needs,
      upstream: upstream_of(gates, needs),
      when: step.when,
      condition: step.condition,
    }

    check_condition(gate, gates, position, edit condition_parts)
    gates.push(gate)
  }

  gates
}

// Each gate follows the steps upstream of it, and has all that's upstream of those.
pub spec fn are_in_order(gates: [Gate]) -> Bool {
  every at, gate in gates {
    every earlier in gate.upstream {
      earlier < at and every further in gates[earlier].upstream { gate.upstream.has(further) }
    }
  }
}

// What's upstream of a gate is its needs and what's upstream of those, and nothing else.
pub spec fn are_linked_by_needs(gates: [Gate]) -> Bool {
  every at, gate in gates {
    (every need in gate.needs { need < at and gate.upstream.has(need) })
      and every earlier in gate.upstream {
        any need in gate.needs { need == earlier or gates[need].upstream.has(earlier) }
      }
  }
}

// The steps and the gates pair off, since the steps' names differ and there are as many of each.
pub spec fn are_gates_of(steps: [Step], gates: [Gate]) -> Bool {
  pipeline.have_own_names(steps)
    and gates.size == steps.size
    and (every step in steps {
      any gate in gates { is_gate_of(step, gate, gates) }
    })
    and every gate in gates {
      any step in steps { is_gate_of(step, gate, gates) }
    }
}

pub spec fn is_gate_of(step: Step, gate: Gate, gates: [Gate]) -> Bool {
  gate.name == step.name
    and gate.when == step.when
    and identical(gate.condition, step.condition)
    and gate.needs.size == step.needs.size
    and every at, need in gate.needs {
      need < gates.size and gates[need].name == step.needs[at].step()
    }
}

fn dependency_order(steps: [Step]) -> List<u32> {
  claim if succeeds { pipeline.have_own_names(steps) and result.size == steps.size }
  claim if succeeds {
    every position in result { position < steps.size }
  }

  claim if succeeds {
    every at in 0..steps.size {
      any position in result { position == at }
    }
  }

  var positions = Map<Text, Int>(), needs = List<List<Int>>()
  for position, step in steps {
    if positions.has(step.name) { fail invalid(position, "name", "is another step's name") }
    positions[step.name] = position
  }

  for position, step in steps {
    if Set.of(step.needs.map<Text>(need => need.step())).size < step.needs.size {
      fail invalid(position, "needs", "names a step twice")
    }

    needs.push(step.needs.map(need => {
      positions.get(need.step()) else fail invalid(position, "needs", "names an unknown step")
    }))
  }

  graph.Graph.of_lists(needs).reverse_toposort() catch cycle {
    fail invalid(cycle.nodes[0], "needs", "leads back to this step")
  }
}

fn upstream_of(earlier: [Gate], needs: [Size]) -> List<Size> {
  require every need in needs { need < earlier.size }

  claim every step: Size {
    result.has(step)
      == (step < earlier.size
        and any need in needs { need == step or earlier[need].upstream.has(step) })
  }

  var upstream = List<Size>()
  for step in 0..earlier.size {
    if needs.any(need => need == step or earlier[need].upstream.has(step)) { upstream.push(step) }
  }

  upstream
}

fn check_condition(gate: Gate, earlier: [Gate], position: Int, edit parts_so_far: Int) {
  condition = gate.condition else return
  condition.walk("condition", 1, (part, field, depth) => {
    parts_so_far += 1
    if parts_so_far > max_written_parts {
      fail invalid(
        position,
        "condition",
        "takes the pipeline past {max_written_parts} tests and groups",
      )
    }

    if depth > max_condition_depth {
      fail invalid(position, "condition", "is nested more than {max_condition_depth} deep")
    }

    // A canceled run evaluates no conditions, so this could never be true.
    if part is :result(wanted) and wanted.equals is :canceled {
      fail invalid(position, "{field}.result.equals", pipeline.result_choices)
    }

    // Any other step might still be running when the condition is evaluated.
    if part.tested_step() is some(name)
        and not gate.upstream.any(step => earlier[step].name == name) {
      fail invalid(position, "condition", "tests a step that this one doesn't depend on")
    }
  })
}
