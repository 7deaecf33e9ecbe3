// Finds the jobs that a maintainer may give up on.
import ./dispatch { suits }
import ./fleet { Fleet }
import ./run { Run }
import ./run_steps { JobRef }
import ./work { Work }

// The cleanup jobs that are ready, and that none of these runners could take.
pub fn stranded_jobs(progress: Run, planned: Work, runners: Fleet) -> List<JobRef> {
  claim every which in result { progress.is_ready_cleanup(which) }
  claim every which in result {
    planned.steps.get(progress.steps[which.step].gate.name) is some(step_work)
      and step_work.jobs.get(which.job) is some(job_work)
      and not runners.can_take(job_work.labels)
  }

  // None is left to trap its run.
  claim every at, step in progress.steps {
    every index, job in step.jobs {
      if step.gate.when is :cleanup and job.status is :ready {
        run.is_among(result, at, index)
          or any offer in runners.offers { suits(step, index, planned, offer) }
      }
    }
  }

  var stranded = List<JobRef>()
  for position, step in progress.steps {
    if step.gate.when is not :cleanup { continue }
    wanted = planned.of_step(step.gate.name).jobs
    for at, job in step.jobs {
      if job.status is :ready and not runners.can_take(wanted[at].labels) {
        stranded.push(JobRef { step: position, job: at })
      }
    }
  }

  stranded
}
