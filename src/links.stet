// Which jobs each job of a run depends on, among those of the steps upstream of its own.
import bitset { BitSet }
import server/store
import ./run_steps { JobRef }

// A pipeline with no `match` has no steps here, and its jobs depend on whole steps.
pub type Links { steps: List<LinkedStep> = [] }
  // allow(slow-guard): a run has at most 100 steps and 1,000 jobs.
  claim every at, step in @steps {
    every reach in step.reaches { is_closed(@steps, at, reach) }
  }
  // allow(slow-guard): as above.
  claim every at, step in @steps {
    every earlier in 0..at { @steps[earlier].end() <= step.first_job }
      and every reach in step.reaches { reach.upstream.first_from(step.first_job) is none }
  }

pub Links is store.Row
pub Links is Equal

// Jobs are numbered through the whole run, since there can be half a million links among them.
// A step with a matched need has a reach for each job, and any other has one that its jobs share.
data LinkedStep { first_job: Size, job_count: Size, is_matched: Bool, reaches: List<Reach> }

// The jobs that one needs, and those that it depends on.
data Reach { needed: BitSet, upstream: BitSet }

fn LinkedStep.end(self) -> Int { @first_job + @job_count }

fn LinkedStep.reach_of(self, job: Size) -> read Reach? {
  @reaches.get(if @is_matched { job } else { 0 })
}

// With each job of the first `count` steps, the reach has all that the job depends on.
spec fn is_closed(steps: [LinkedStep], count: Int, reach: Reach) -> Bool {
  opaque
  every earlier in 0..count {
    step = steps[earlier]
    every job in 0..step.job_count {
      if reach.upstream.has(step.first_job + job) and step.reach_of(job) is some(further) {
        reach.upstream.has_all(further.upstream)
      }
    }
  }
}

pub spec fn Links.step_count(self) -> Int { @steps.size }

pub spec fn Links.has_job(self, which: JobRef) -> Bool {
  which.step < @steps.size and which.job < @steps[which.step].job_count
}

pub spec fn Links.needs(self, job: JobRef, other: JobRef) -> Bool {
  @scope(job.step, job.job).needed(other.step).has(other.job)
}

pub spec fn Links.depends_on(self, job: JobRef, other: JobRef) -> Bool {
  @scope(job.step, job.job).upstream(other.step).has(other.job)
}

pub spec fn Links.leads_to(self, needed: [JobRef], other: JobRef) -> Bool {
  any which in needed { which == other or @depends_on(which, other) }
}

// A job depends on the jobs that it needs and on all that those depend on, and on no other.
pub spec fn Links.follows_needs(self) -> Bool {
  every job: JobRef {
    not @has_job(job) or every other: JobRef {
      @depends_on(job, other) == any which: JobRef {
        @needs(job, which) and (which == other or @depends_on(which, other))
      }
    }
  }
}

pub fn Links.new() -> Links {
  claim result.step_count() == 0

  Links {}
}

pub fn Links.is_empty(self) -> Bool {
  // No job of an upstream step is then left out.
  claim if result {
    every job: JobRef {
      every other: JobRef { @needs(job, other) and @depends_on(job, other) }
    }
  }

  @steps.is_empty()
}

// Whether the step has a matched need, so that its jobs are decided one by one.
pub fn Links.is_matched(self, step: Int) -> Bool { @steps.get(step)?.is_matched == true }

// `needed` has the jobs that each job needs, or just one list if the step has no matched need.
pub fn Links.add_step(edit self, job_count: Size, is_matched: Bool, needed: [List<JobRef>]) {
  require needed.size == if is_matched { job_count } else { 1 }
  proved require every jobs in needed {
    every which in jobs { @has_job(which) }
  }

  claim @step_count() == (old self).step_count() + 1
  claim every which: JobRef {
    @has_job(which)
      == ((old self).has_job(which)
        or (which.step == (old self).step_count() and which.job < job_count))
  }

  claim every job: JobRef {
    if (old self).has_job(job) {
      every other: JobRef {
        @needs(job, other) == (old self).needs(job, other)
          and @depends_on(job, other) == (old self).depends_on(job, other)
      }
    }
  }

  claim every job: JobRef {
    if job.step == (old self).step_count() and job.job < job_count {
      jobs = needed[if is_matched { job.job } else { 0 }]
      every other: JobRef {
        @needs(job, other) == jobs.has(other)
          and @depends_on(job, other) == (old self).leads_to(jobs, other)
      }
    }
  }

  claim if (old self).follows_needs() { @follows_needs() }

  first_job = @job_total()
  reaches = needed.map(jobs => @reach_from(jobs))
  @steps.push(LinkedStep { first_job, job_count, is_matched, reaches })
}

fn Links.job_total(self) -> Int { @steps.last()?.end() else 0 }

fn Links.reach_from(self, needed: [JobRef]) -> Reach {
  proved require every which in needed { @has_job(which) }

  claim is_closed(@steps, @steps.size, result)
  claim every number: Int {
    if result.upstream.has(number) { number < @job_total() }
  }

  claim every other: JobRef {
    if @has_job(other) {
      number = @steps[other.step].first_job + other.job
      result.needed.has(number) == needed.has(other)
        and result.upstream.has(number) == @leads_to(needed, other)
    }
  }

  var reach = Reach { needed: BitSet.new(), upstream: BitSet.new() }
  for which in needed {
    invariant is_closed(@steps, @steps.size, reach)

    step = @steps[which.step]
    reach.needed.add(step.first_job + which.job)
    reach.upstream.add(step.first_job + which.job)
    if step.reach_of(which.job) is some(further) { reach.upstream.add_all(further.upstream) }
  }

  reach
}

// What one job sees of the steps upstream of its own.
pub type Scope { links: read Links, step: Size, job: Size }

pub fn Links.scope(self, step: Size, job: Size) -> Scope {
  Scope { links: self, step, job: if @is_matched(step) { job } else { 0 } }
}

// The jobs of that step which it depends on.
pub fn Scope.upstream(self, step: Size) -> Part { :upstream(self, step) }

// The jobs of that step which it needs.
pub fn Scope.needed(self, step: Size) -> Part { :needed(self, step) }

// Some of one step's jobs. A number is that step's position.
pub type Part = whole | upstream(Scope, Size) | needed(Scope, Size)

pub fn Part.has(self, job: Size) -> Bool {
  :upstream(scope, step) | :needed(scope, step) = self else return true
  own = scope.links.steps.get(scope.step) else return true
  reach = own.reach_of(scope.job) else return false
  if step >= scope.step or job >= scope.links.steps[step].job_count { return false }
  number = scope.links.steps[step].first_job + job
  if self is :needed(_, _) { reach.needed.has(number) } else { reach.upstream.has(number) }
}

// Those that it has, of a step with that many jobs.
pub fn Part.positions(self, job_count: Size) -> List<Size> {
  List.filled_by<Size>(job_count, job => job).filter(job => @has(job))
}

// Whatever a job depends on, so does each job that depends on it.
pub proof fn is_transitive(links: Links, step: Size, job: Size, middle: Size, middle_job: Size) {
  require middle < step and links.scope(step, job).upstream(middle).has(middle_job)

  claim every first in 0..middle {
    every first_job: Size {
      if links.scope(middle, middle_job).upstream(first).has(first_job) {
        links.scope(step, job).upstream(first).has(first_job)
      }
    }
  }
}
