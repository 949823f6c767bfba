// Follows the jobs and the battery from one look to the next, and puts the question to the planner.
import ./energy { Span, Supply }
import ./jobs { Job, Pid }
import ./kernel { Input, Kernel, Process, ProcessId, Snapshot, from_ticks }
import ./ledger { Pause }
import ./plan { Candidate, Outlook, Problem }
import ./progress { Estimate, Progress, Work }

pub type Status =
  | finished
  | killed  // It ended while it was stopped, so it can't have finished.
  | stopped_by_another
  | unmeasured
  | measured(Estimate)

pub type Tracked {
  pub readonly job: Job,
  pub readonly status: Status,
  pub readonly family: List<Process>,  // its processes, which is none of them once it has ended
  pub readonly was_found: Bool = true,
  progress: Progress,
}

pub type Watch {
  pub readonly supply: Supply,
  pub readonly jobs: List<Tracked>,
  pub readonly elapsed: Span = 0s,
  busy: Span = 0s,  // the whole machine's, since whatever else is running uses the battery too
  looked_at: MonotonicTime,
  snapshot: Snapshot,
}

// Why a job can't be taken on.
pub type Objection =
  | newer_than_list(job: Text, pid: Pid)
  | includes_this_program(job: Text)
  | foreign(job: Text)

pub Objection is Shown {
  fn text(self) -> LogLine {
    match self {
      :newer_than_list(job, pid) => "check job {job}: process {pid} is newer than the list of jobs"
      :includes_this_program(job) => "job {job} started this program, and would pause it too"
      :foreign(job) => "job {job} belongs to another user, so it can't be paused"
    }
  }
}

// What the owner has asked for.
pub data Request { supply: Supply, jobs: List<Job>, list_age: Duration, own_pid: Int }

// Some disks keep a file's time only to the nearest two seconds.
const file_time_slack = 2s

// Finds the job's first process, or returns none if it has ended.
fn find_root(job: Job, request: Request, snapshot: Snapshot) -> ProcessId? {
  root = try snapshot.alive((try snapshot.processes.get(job.pid)).id)

  // A list that's left from an earlier power cut would name strangers.
  if snapshot.uptime - from_ticks(root.id.start_ticks) + file_time_slack < request.list_age {
    fail Objection.newer_than_list(job.name, job.pid)
  }

  if snapshot.family(root.id, []).any(process => process.id.pid == request.own_pid) {
    fail Objection.includes_this_program(job.name)
  }

  if Kernel.is_foreign(job.pid) { fail Objection.foreign(job.name) }
  root.id
}

// Takes the first look. `pauses` are the processes that earlier runs have left paused.
pub fn Watch.begin(request: Request, pauses: [Pause]) -> Watch {
  looked_at = Clock.monotonic()
  snapshot = kernel.take_snapshot()
  roots = request.jobs.filter_map(job => find_root(job, request, snapshot))
  tracked = request.jobs.map(job => {
    root = roots.first_where(id => id.pid == job.pid) else return Tracked.ended(job, pauses)
    family = snapshot.family(root, roots)

    // The time that it has spent paused says nothing about its pace.
    ran_until = pauses
      .first_where(pause => pause.id == root and family[0].state is :stopped)
      .map(pause => 1ms * pause.uptime_ms)
    age = max((ran_until else snapshot.uptime) - from_ticks(root.start_ticks), 0s)
    progress =
      Progress.new(Work { time: age, cpu: cpu_of(family) }, input_of(job, family), job.guess)
    Tracked { job, status: status_of(family, progress, pauses), family, progress }
  })

  Watch { supply: request.supply, jobs: tracked, looked_at, snapshot }
}

fn Tracked.ended(job: Job, pauses: [Pause]) -> Tracked {
  was_paused = pauses.any(pause => pause.id.pid == job.pid and pause.job == job.name)
  status: Status = if was_paused { :killed } else { :finished }
  Tracked { job, status, family: [], was_found: false, progress: Progress.new(Work {}, none, none) }
}

// The first process of each job that hasn't ended.
pub fn Watch.roots(self) -> List<ProcessId> { @jobs.filter_map(tracked => tracked.root()) }
pub fn Tracked.root(self) -> ProcessId? { @family.first()?.id }

// Measures what the jobs have done, and what the machine has used, since the last look.
pub fn Watch.look(edit self, pauses: [Pause]) {
  now = Clock.monotonic()
  snapshot = kernel.take_snapshot()
  passed = now - @looked_at
  @elapsed += passed
  @busy += max(snapshot.busy - @snapshot.busy, 0s)  // Linux's counts can slip back by a tick.

  roots = @roots()
  for index in 0..@jobs.size {
    root = @jobs[index].root() else continue
    is_waiting = @jobs[index].job.needs.any(need => @jobs[need].status is not :finished)
    @jobs[index].update(snapshot.family(root, roots), passed, is_waiting, pauses)
  }

  @looked_at = now
  @snapshot = snapshot
}

fn Tracked.update(edit self, family: [Process], passed: Span, is_waiting: Bool, pauses: [Pause]) {
  if family.first() is some(root) {
    step = Work {
      time: if root.state is :stopped { 0s } else { passed },
      // The total falls if a process leaves the family without being reaped by it.
      cpu: max(cpu_of(family) - cpu_of(@family), 0s),
    }

    @progress.advance(step, input_of(@job, family), is_waiting)
    @status = status_of(family, @progress, pauses)
  } else {
    was_stopped = @status is :stopped_by_another or ledger.lists(pauses, @family[0].id)
    @status = if was_stopped { :killed } else { :finished }
  }

  @family = family
}

fn cpu_of(family: [Process]) -> Span {
  var total = 0s
  for process in family { total += process.cpu }
  total
}

fn input_of(job: Job, family: [Process]) -> Input? {
  progress.main_input(job, family.flat_map(process => kernel.inputs_of(process.id.pid)))
}

fn status_of(family: [Process], progress: Progress, pauses: [Pause]) -> Status {
  if family.any(process => process.state is :stopped and not ledger.lists(pauses, process.id)) {
    return :stopped_by_another
  }

  :measured(progress.estimate() else return :unmeasured)
}

// The energy that's left above the reserve.
pub fn Watch.spare(self) -> Int { @supply.spare(@elapsed, @busy) }

// When each job would end: its own time after the last of its needs. Only a measured one takes
// time.
spec fn end_times(tracked: [Tracked]) -> [Span] {
  claim result.size == tracked.size

  last = tracked.last() else return []
  earlier = end_times(tracked[..tracked.size - 1])
  :measured(estimate) = last.status else return earlier + [0s]
  earlier + [latest(earlier, last.job.needs) + estimate.left.time]
}

spec fn latest(ends: [Span], needs: [Size]) -> Span {
  claim every need in needs { (ends.get(need) else 0s) <= result }
  claim result == 0s or any need in needs { ends.get(need) == result }

  last = needs.last() else return 0s
  max(latest(ends, needs[..needs.size - 1]), ends.get(last) else 0s)
}

// Prices each job. A job's own time is counted from when the last of its needs will end.
pub fn Watch.problem(self) -> Problem {
  claim result.spare == @spare() and result.candidates.size == @jobs.size
  claim every index in 0..@jobs.size {
    result.candidates[index].needs == @jobs[index].job.needs
      and result.candidates[index].worth == @jobs[index].job.worth
      and (result.candidates[index].outlook is :finished) == (@jobs[index].status is :finished)
  }

  // A job that someone else has stopped, that was killed or that has no estimate can't be chosen.
  claim every index, tracked in @jobs {
    (result.candidates[index].outlook is :can_run(_)) == (tracked.status is :measured(_))
  }

  claim every index, tracked in @jobs {
    if tracked.status is :measured(estimate) {
      result.candidates[index].outlook is :can_run(cost)
        and cost == @supply.cost(estimate.left.cpu, end_times(@jobs)[index], @snapshot.cores)
    }
  }

  // No job is priced below what its own estimate would draw, in exact watt-microseconds.
  claim every index, tracked in @jobs {
    if tracked.status is :measured(estimate)
        and result.candidates[index].outlook is :can_run(cost) {
      cost.processor * 3_600_000 >= @supply.per_core * estimate.left.cpu.micros()
        and cost.upkeep * 3_600_000 >= @supply.idle * estimate.left.time.micros()
    }
  }

  var candidates = List<Candidate>(), ends = List<Span>()
  for at, tracked in @jobs {
    invariant ends == end_times(@jobs[..at])

    var ends_in = 0s
    outlook: Outlook = match tracked.status {
      :finished => :finished
      :killed | :stopped_by_another | :unmeasured => :blocked
      :measured(estimate) => {
        ends_in = (tracked.job.needs.map(need => ends[need]).max() else 0s) + estimate.left.time
        :can_run(@supply.cost(estimate.left.cpu, ends_in, @snapshot.cores))
      }
    }

    ends.push(ends_in)
    candidates.push(Candidate { worth: tracked.job.worth, needs: tracked.job.needs, outlook })
  }

  Problem { candidates, spare: @spare() }
}
