// Whether a job runs, once the jobs that it depends on have ended, and why.
import server/store
import ./conditions { Ending }
import ./gates { Gate }

// A number is the position of the step that's responsible.
pub type Reason =
  | no_needs
  | needs_succeeded
  | needs_ended
  | handles_failure(Size)
  | is_cleanup
  | earlier_failure(Size)
  | need_skipped(Size)
  | nothing_failed
  | condition_false
  | run_canceled

pub table runs(reason: Reason) -> Bool {
  :no_needs or :needs_succeeded or :needs_ended or :handles_failure(_) or :is_cleanup => true
  :earlier_failure(_) or :need_skipped(_) or :nothing_failed or :condition_false => false
  :run_canceled => false
}

// A run saves this as a job ends, and a full server refuses a change that takes much more memory.
// So it only says whether a condition found anything, and explanations.stet works out what.
pub data Decision { reason: Reason, has_findings: Bool = false }

pub Decision is store.Row {
  version = 2

  fn upgrade(take old: DecisionV1) -> Decision {
    Decision { reason: old.reason, has_findings: not old.findings.is_empty() }
  }
}

data DecisionV1 { reason: Reason, findings: List<Text> = [] }
pub DecisionV1 is store.Row

// Applies the gate's `when`. Its condition may still skip the job. For each step, `upstream` has
// the ending of the jobs that this one depends on, and `needed` of those that it needs.
pub fn reason_for(gate: Gate, upstream: [Ending?], needed: [Ending?]) -> Reason {
  require every need in gate.needs { need < needed.size }
  require every step in gate.upstream { step < upstream.size }

  claim if gate.when is :cleanup { result is :is_cleanup }
  claim if gate.when is :finished { runs(result) }
  claim if gate.when is :failure {
    runs(result) == any step in gate.upstream { upstream[step] == :failed }
  }

  claim if gate.when is :success {
    runs(result)
      == ((every need in gate.needs { needed[need] == :succeeded })
        and every step in gate.upstream { upstream[step] != :failed })
  }

  // A viewer is never told to blame the wrong step.
  claim if result is :earlier_failure(step) | :handles_failure(step) {
    gate.upstream.has(step) and upstream[step] == :failed
  }

  claim if result is :need_skipped(need) { gate.needs.has(need) and needed[need] != :succeeded }

  failed = gate.upstream.first_where(step => upstream[step] == :failed)
  match gate.when {
    :cleanup => :is_cleanup
    :finished => :needs_ended
    :failure => if failed is some(step) { :handles_failure(step) } else { :nothing_failed }
    :success => {
      // This looks past the step's own needs, so that a cleanup that succeeds can't hide a failure.
      if failed is some(step) { return :earlier_failure(step) }
      if gate.needs.first_where(need => needed[need] != :succeeded) is some(need) {
        return :need_skipped(need)
      }

      if gate.needs.is_empty() { :no_needs } else { :needs_succeeded }
    }
  }
}
