// Whether a job runs, once the jobs that it depends on have ended, and why.
import server/store
import ./conditions { Ending }
import ./gates { Gate }

// A number is the position of the step that's responsible.
pub type Reason =
  | no_needs
  | needs_succeeded
  | needs_ended
  | handles_failure(Size)
  | is_cleanup
  | earlier_failure(Size)
  | need_skipped(Size)
  | nothing_failed
  | condition_false
  | run_canceled

pub table runs(reason: Reason) -> Bool {
  :no_needs or :needs_succeeded or :needs_ended or :handles_failure(_) or :is_cleanup => true
  :earlier_failure(_) or :need_skipped(_) or :nothing_failed or :condition_false => false
  :run_canceled => false
}

// A run saves this as a job ends, and a full server refuses a change that takes much more memory.
// So it only says whether a condition found anything, and `Run.findings_of` works out what.
pub data Decision { reason: Reason, has_findings: Bool = false }

pub Decision is store.Row {
  version = 2

  fn upgrade(take old: DecisionV1) -> Decision {
    Decision { reason: old.reason, has_findings: not old.findings.is_empty() }
  }
}

data DecisionV1 { reason: Reason, findings: List<Text> = [] }
pub DecisionV1 is store.Row

// Applies the gate's `when`. Its condition may still skip the job. For each step, `upstream` has
// the ending of the jobs that this one depends on, and `needed` of those that it needs.
pub fn reason_for(gate: Gate, upstream: [Ending?], needed: [Ending?]) -> Reason {
  require every need in gate.needs { need < needed.size }
  require every step in gate.upstream { step < upstream.size }

  claim if gate.when is :cleanup { result is :is_cleanup }
  claim if gate.when is :finished { runs(result) }
  claim if gate.when is :failure {
    runs(result) == any step in gate.upstream { upstream[step] == :failed }
  }

  claim if gate.when is :success {
    runs(result)
      == ((every need in gate.needs { needed[need] == :succeeded })
        and every step in gate.upstream { upstream[step] != :failed })
  }

  // A viewer is never told to blame the wrong step.
  claim if result is :earlier_failure(step) | :handles_failure(step) {
    gate.upstream.has(step) and upstream[step] == :failed
  }

  claim if result is :need_skipped(need) { gate.needs.has(need) and needed[need] != :succeeded }

  failed = gate.upstream.first_where(step => upstream[step] == :failed)
  match gate.when {
    :cleanup => :is_cleanup
    :finished => :needs_ended
    :failure => if failed is some(step) { :handles_failure(step) } else { :nothing_failed }
    :success => {
      // This looks past the step's own needs, so that a cleanup that succeeds can't hide a failure.
      if failed is some(step) { return :earlier_failure(step) }
      if gate.needs.first_where(need => needed[need] != :succeeded) is some(need) {
        return :need_skipped(need)
      }

      if gate.needs.is_empty() { :no_needs } else { :needs_succeeded }
    }
  }
}

// A job with a matched need doesn't need whole steps. `name_of` is given a step's position.
pub fn Decision.explain(self, is_matched: Bool, name_of: fn(Size) -> Text) -> Text {
  needed = if is_matched { "jobs" } else { "steps" }
  sentence: Text = match @reason {
    :no_needs => "It needs no other step."
    :needs_succeeded => "The {needed} that it needs succeeded."
    :needs_ended => "The {needed} that it needs have ended."
    :handles_failure(step) => "It runs after a failure, and {name_of(step)} failed."
    :is_cleanup => "It's a cleanup step, and the {needed} that it needs have ended."
    :earlier_failure(step) => "It depends on {name_of(step)}, which failed."
    :need_skipped(step) => "It needs {name_of(step)}, which was skipped."
    :nothing_failed => "It runs only after a failure, and nothing that it depends on failed."
    :condition_false => "Its condition was false."
    :run_canceled => "The run was canceled before it could start."
  }

  if runs(@reason) and @has_findings { "{sentence} Its condition held." } else { sentence }
}
