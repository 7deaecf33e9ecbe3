// The progress of one run, and the changes that can be made to it.
import server/store
import ./conditions { no_outputs, OutputMap }
import ./gates { Gate }
import ./links { Links }
import ./retrying { follows_setback, rerun_after }
import ./run_steps { has_same_shape, Job, JobRef, Outcome, RunStep }
import ./scheduling { advance, is_due, is_sound, is_up_to_date, only_cleanup_is_ready, scheduled }

pub type Run {
  pub readonly steps: List<RunStep>,
  pub readonly is_canceled: Bool = false,
  pub readonly links: Frozen<Links> = Frozen.of(Links.new()),
}
  // allow(slow-guard): a run has at most 100 steps and 1,000 jobs.
  claim every at in 0..@steps.size { is_sound(@steps, @links, at) }
  // No job is left waiting once it's due.
  // allow(slow-guard): as above.
  claim every at in 0..@steps.size { is_up_to_date(@steps, @links, at) }
  // allow(slow-guard): as above.
  claim if @is_canceled { only_cleanup_is_ready(@steps) }
  // Nothing adds or removes a job, and only a retry touches one that has ended.
  claim every method {
    has_same_shape(old @steps, @steps) and identical(@links, old @links)
  }
  claim every method except [retry] { keeps_results(old @steps, @steps) }
  // Only a retry changes the mark that says why a job ran again.
  claim every method except [retry] { keeps_reruns(old @steps, @steps) }

pub Run is store.Row

spec fn keeps_results(before: [RunStep], after: [RunStep]) -> Bool {
  has_same_shape(before, after) and every at, step in before {
    every index, was in step.jobs {
      was.status is :waiting | :ready | :running or after[at].jobs[index] == was
    }
  }
}

spec fn keeps_reruns(before: [RunStep], after: [RunStep]) -> Bool {
  opaque
  has_same_shape(before, after) and every at, step in before {
    every index, was in step.jobs { after[at].jobs[index].rerun == was.rerun }
  }
}

// `job_count` says how many jobs the step of that name has, and `outputs_of` is given an attempt's
// id.
pub fn Run.new(
  planned: [Gate],
  take links: Frozen<Links>,
  job_count: fn(Str) -> Size,
  outputs_of: fn(Str) -> OutputMap,
) -> Run {
  proved require gates.are_in_order(planned)

  claim not result.is_canceled and result.steps.size == planned.size
  claim identical(result.links, links)
  claim every at, step in result.steps {
    identical(step.gate, planned[at]) and step.jobs.size == job_count(step.gate.name)
  }

  claim every at, step in result.steps {
    every index, job in step.jobs {
      job.attempt is none
        and job.rerun is none
        and job.status == scheduled(
          result.steps[..at],
          step.gate,
          links.scope(at, index),
          is_canceled: false,
          outputs_of,
        )
    }
  }

  var steps = planned.map(gate => RunStep {
    gate: Frozen.of(gate),
    jobs: List.filled(job_count(gate.name), Job {}),
  })

  advance(edit steps, links, is_canceled: false, outputs_of)
  Run { steps, links }
}

pub fn Run.job(self, which: JobRef) -> read Job { @steps[which.step].jobs[which.job] }

pub fn Run.has_ended(self) -> Bool {
  claim result == every step in @steps {
    every job in step.jobs { job.status is not :waiting | :ready | :running }
  }

  @steps.all(step => step.has_ended())
}

// A run never waits on itself: until it ends, some job is running or is ready for a runner.
pub proof fn never_stuck(progress: Run) {
  claim progress.has_ended()
    or any step in progress.steps { step.has(:ready) or step.has(:running) }

  // The first step that hasn't ended is due, so none of its jobs is waiting.
  if progress.steps.find_where(step => not step.has_ended()) is some(first) {
    step = progress.steps[first]
    prove every index in 0..step.jobs.size {
      is_due(progress.steps, step.gate, progress.links.scope(first, index))
    }
  }
}

pub fn Run.start(edit self, which: JobRef, attempt: Str) {
  require @job(which).status is :ready

  claim @is_canceled == old @is_canceled
  claim every at, step in old @steps {
    every index, was in step.jobs {
      now = @steps[at].jobs[index]
      if at == which.step and index == which.job {
        now.status is :running and now.attempt == attempt
      } else {
        now == was
      }
    }
  }

  edit job = @steps[which.step].jobs[which.job]
  job.status = :running
  job.attempt = attempt
}

pub fn Run.finish(edit self, which: JobRef, outcome: Outcome, outputs_of: fn(Str) -> OutputMap) {
  require @job(which).status is :running
  require outcome is not :canceled or @should_stop(which)

  claim @is_canceled == old @is_canceled
  claim every at, step in old @steps {
    every index, was in step.jobs {
      now = @steps[at].jobs[index]
      now.attempt == was.attempt
        and if at == which.step and index == which.job {
          now.status == outcome.status
        } else if was.status is :waiting {
          now.status
            == scheduled(@steps[..at], step.gate, @links.scope(at, index), @is_canceled, outputs_of)
        } else {
          now == was
        }
    }
  }

  @steps[which.step].jobs[which.job].status = outcome.status
  advance(edit @steps, @links, @is_canceled, outputs_of)
}

// Fails these cleanup jobs without an attempt.
pub fn Run.abandon(edit self, jobs: [JobRef], outputs_of: fn(Str) -> OutputMap) {
  require every which in jobs { @is_ready_cleanup(which) }

  claim @is_canceled == old @is_canceled
  claim every at, step in old @steps {
    every index, was in step.jobs {
      now = @steps[at].jobs[index]
      if is_among(jobs, at, index) {
        now.status is :failed and now.attempt is none
      } else if was.status is :waiting {
        now.attempt == was.attempt
          and now.status
            == scheduled(@steps[..at], step.gate, @links.scope(at, index), @is_canceled, outputs_of)
      } else {
        now == was
      }
    }
  }

  for done, which in jobs {
    invariant has_same_shape(old @steps, @steps)
    invariant every at, step in old @steps {
      identical(@steps[at].decision, step.decision) and every index, was in step.jobs {
        is_failed = is_among(jobs[..done], at, index)
        @steps[at].jobs[index] == if is_failed { was.abandoned() } else { was }
      }
    }

    @steps[which.step].jobs[which.job] = @steps[which.step].jobs[which.job].abandoned()
  }

  advance(edit @steps, @links, @is_canceled, outputs_of)
}

pub fn Run.is_ready_cleanup(self, which: JobRef) -> Bool {
  step = @steps.get(which.step) else return false
  step.gate.when is :cleanup and step.jobs.get(which.job)?.status == :ready
}

pub spec fn is_among(jobs: [JobRef], step: Int, job: Int) -> Bool {
  any which in jobs { which.step == step and which.job == job }
}

// A running job stays so until its runner has stopped, and waiting jobs are canceled only as they
// come due. So a cleanup step never overtakes the work that it cleans up after.
pub fn Run.cancel(edit self) {
  claim @is_canceled
  claim every at, step in old @steps {
    every index, was in step.jobs {
      now = @steps[at].jobs[index]
      now.attempt == was.attempt
        and if was.status is :ready and step.gate.when is not :cleanup {
          now.status is :canceled
        } else if was.status is :waiting {
          now.status == scheduled(
            @steps[..at],
            step.gate,
            @links.scope(at, index),
            is_canceled: true,
            _ => no_outputs(),
          )
        } else {
          now == was
        }
    }
  }

  @is_canceled = true
  for at in 0..@steps.size {
    invariant has_same_shape(old @steps, @steps)
    invariant every each, step in old @steps {
      every index, was in step.jobs {
        is_stopped = each < at and was.status is :ready and step.gate.when is not :cleanup
        @steps[each].jobs[index] == if is_stopped { was.stopped() } else { was }
      }
    }

    if @steps[at].gate.when is :cleanup { continue }
    @steps[at].jobs =
      @steps[at].jobs.map(job => if job.status is :ready { job.stopped() } else { job })
  }

  // A canceled run evaluates no conditions.
  advance(edit @steps, @links, is_canceled: true, _ => no_outputs())
}

// Whether this job's runner should stop it.
pub fn Run.should_stop(self, which: JobRef) -> Bool {
  @is_canceled and @steps[which.step].gate.when is not :cleanup
}

// Runs the failed and canceled jobs again, and decides afresh each job that depends on one.
pub fn Run.retry(edit self, outputs_of: fn(Str) -> OutputMap) {
  require @has_ended()

  claim not @is_canceled
  claim every at, step in old @steps {
    every index, was in step.jobs {
      now = @steps[at].jobs[index]
      scope = @links.scope(at, index)
      if was.status is :failed | :canceled or follows_setback(old @steps, step.gate, scope) {
        now.attempt is none
          and now.rerun == rerun_after(was)
          and now.status
            == scheduled(@steps[..at], step.gate, scope, is_canceled: false, outputs_of)
      } else {
        now == was
      }
    }
  }

  @steps = retrying.reset_steps(@steps, @links)
  @is_canceled = false
  advance(edit @steps, @links, is_canceled: false, outputs_of)
}

pub fn Run.has_failures(self) -> Bool {
  @steps.any(step => step.jobs.any(job => job.needs_retry()))
}
