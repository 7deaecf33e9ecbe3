// Which jobs each job of a run depends on, among those of the steps upstream of its own.
import bitset { BitSet }
import server/store
import ./run { JobRef }

// A pipeline with no `match` has no steps here, and its jobs depend on whole steps.
pub type Links { steps: List<LinkedStep> = [] }
  // allow(slow-guard): a run has at most 100 steps and 1,000 jobs.
  claim every at, step in @steps {
    every reach in step.reaches { is_closed(@steps, at, reach) }
  }
  // allow(slow-guard): as above.
  claim every at, step in @steps {
    every earlier in 0..at { @steps[earlier].end() <= step.first_job }
      and every reach in step.reaches { reach.upstream.first_from(step.first_job) is none }
  }

pub Links is store.Row
pub Links is Equal

// Jobs are numbered through the whole run, since there can be half a million links among them.
// A step with a matched need has a reach for each job, and any other has one that its jobs share.
data LinkedStep { first_job: Size, job_count: Size, is_matched: Bool, reaches: List<Reach> }

// The jobs that one needs, and those that it depends on.
data Reach { needed: BitSet, upstream: BitSet }

fn LinkedStep.end(self) -> Int { @first_job + @job_count }

fn LinkedStep.reach_of(self, job: Size) -> read Reach? {
  @reaches.get(if @is_matched { job } else { 0 })
}

// With each job of the first `count` steps, the reach has all that the job depends on.
spec fn is_closed(steps: [LinkedStep], count: Int, reach: Reach) -> Bool {
  every earlier in 0..count {
    step = steps[earlier]
    every job in 0..step.job_count {
      if reach.upstream.has(step.first_job + job) and step.reach_of(job) is some(further) {
        reach.upstream.has_all(further.upstream)
      }
    }
  }
}

pub fn Links.new() -> Links { Links {} }

pub fn Links.is_empty(self) -> Bool { @steps.is_empty() }

// Whether the step has a matched need, so that its jobs are decided one by one.
pub fn Links.is_matched(self, step: Int) -> Bool { @steps.get(step)?.is_matched == true }

// `needed` has the jobs that each job needs, or just one list if the step has no matched need.
pub fn Links.add_step(edit self, job_count: Size, is_matched: Bool, needed: [List<JobRef>]) {
  first_job = @steps.last()?.end() else 0
  reaches = needed.map(jobs => @reach_from(jobs))
  @steps.push(LinkedStep { first_job, job_count, is_matched, reaches })
}

fn Links.reach_from(self, needed: [JobRef]) -> Reach {
  var reach = Reach { needed: BitSet.new(), upstream: BitSet.new() }
  for which in needed {
    step = @steps[which.step]
    reach.needed.add(step.first_job + which.job)
    reach.upstream.add(step.first_job + which.job)
    if step.reach_of(which.job) is some(further) { reach.upstream.add_all(further.upstream) }
  }

  reach
}

// What one job sees of the steps upstream of its own.
pub type Scope { links: read Links, step: Size, job: Size }

pub fn Links.scope(self, step: Size, job: Size) -> Scope {
  Scope { links: self, step, job: if @is_matched(step) { job } else { 0 } }
}

// The jobs of that step which it depends on.
pub fn Scope.upstream(self, step: Size) -> Part { :seen(self, step, false) }

// The jobs of that step which it needs.
pub fn Scope.needed(self, step: Size) -> Part { :seen(self, step, true) }

// Some of one step's jobs.
pub type Part = whole | seen(Scope, Size, Bool)

pub fn Part.has(self, job: Size) -> Bool {
  :seen(scope, step, is_needed) = self else return true
  own = scope.links.steps.get(scope.step) else return true
  reach = own.reach_of(scope.job) else return false
  if step >= scope.step or job >= scope.links.steps[step].job_count { return false }
  number = scope.links.steps[step].first_job + job
  if is_needed { reach.needed.has(number) } else { reach.upstream.has(number) }
}

// Those that it has, of a step with that many jobs.
pub fn Part.positions(self, job_count: Size) -> List<Size> {
  List.filled_by<Size>(job_count, job => job).filter(job => @has(job))
}
