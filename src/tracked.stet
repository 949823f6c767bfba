// Follows one job from one look to the next.
import ./energy { Cores, Span }
import ./gauge { Gauge }
import ./jobs { Job }
import ./kernel { Process, ProcessId, Snapshot, from_ticks }
import ./ledger { Pause }
import ./progress { Estimate, Progress, Step, Work }
import ./stopwatch { Stopwatch }
import ./timesheet { Timesheet }

pub type Status =
  | finished
  | killed  // It ended while it was stopped, so it can't have finished.
  | stopped_by_another
  | unmeasured
  | measured(Estimate)

pub type Tracked {
  pub readonly job: Job,
  pub readonly status: Status,
  pub readonly family: List<Process>,  // its processes, which is none of them once it has ended
  pub readonly was_found: Bool = true,
  pub readonly gauge: Gauge = Gauge.new(),
  progress: Progress,
  stopwatch: Stopwatch = Stopwatch.new(),
}
  // It follows the process that the owner named.
  claim if @family.first() is some(root) { root.id.pid == @job.pid }
  claim @family.is_empty() == (@status is :finished | :killed)

pub spec fn has_unlisted_stop(family: [Process], pauses: [Pause]) -> Bool {
  any process in family {
    process.state is :stopped and not ledger.lists(pauses, process.id)
  }
}

// Whether a job's processes and status agree with what the machine and the ledger showed.
pub spec fn Tracked.agrees_with(self, snapshot: Snapshot, pauses: [Pause]) -> Bool {
  (every process in @family { snapshot.shows(process) })
    and (@status is :stopped_by_another) == has_unlisted_stop(@family, pauses)
}

pub fn Tracked.found(
  job: Job,
  family: [Process],
  snapshot: Snapshot,
  pauses: [Pause],
  sheet: Timesheet,
) -> Tracked {
  require family.size > 0 and family[0].id.pid == job.pid
  claim if succeeds { result.job == job and result.family == family }
  claim if succeeds {
    (result.status is :stopped_by_another) == has_unlisted_stop(family, pauses)
  }

  root = family[0]
  age = max(snapshot.uptime - from_ticks(root.id.start_ticks), 0s)
  paused = sheet.time_paused(root, pauses, snapshot.uptime)
  var gauge = Gauge.new(), stopwatch = Stopwatch.new()
  life = stopwatch.lap(family, Work { time: age, cpu: cpu_of(family) }, paused, snapshot.cores)

  // There's no telling what it has queued behind so far, so that's all put down to other jobs.
  place = gauge.measure(job, family)
  progress = Progress.new(life.unhindered(), place, job.guess, sheet.wait_of(root.id))
  Tracked { job, status: status_of(family, progress, pauses), family, gauge, progress, stopwatch }
}

pub fn Tracked.ended(job: Job, pauses: [Pause]) -> Tracked {
  was_paused = pauses.any(pause => pause.id.pid == job.pid)
  status: Status = if was_paused { :killed } else { :finished }
  Tracked { job, status, family: [], was_found: false, progress: Progress.new(Work {}, none, none) }
}

pub fn Tracked.root(self) -> ProcessId? { @family.first()?.id }
pub fn Tracked.is_in_foreground(self) -> Bool { @family.first()?.is_foreground == true }
pub fn Tracked.is_reading(self) -> Bool { @progress.is_reading() }
pub fn Tracked.waited(self) -> Work { @progress.waited() }
pub fn Tracked.has(self, id: ProcessId) -> Bool { @family.any(process => process.id == id) }

pub fn Tracked.add_up(edit self) {
  claim @job == old @job and @gauge.readers.position == old @gauge.readers.position

  if not @job.reads.is_empty() and not @family.is_empty() { @gauge.add_up(@job.reads) }
}

// How the time since the last look has gone, for a job and for the machine around it.
pub data Interval {
  passed: Span,
  cpu: Span,  // the processor time that the job has used
  cores: Cores,
  others: Span,  // the processor time of all the rest of the machine
  rivals: Span,  // the part of that which went to jobs that can be paused
  paused: Span,  // how long the job has been kept paused in all its life
  had_unmet_needs: Bool,
}

// Takes in a look at the job. `family` are its processes, or none of them if it has now ended.
pub fn Tracked.update(edit self, family: [Process], interval: Interval, pauses: [Pause]) {
  proved require if family.first() is some(root) { root.id.pid == @job.pid }
  claim @job == old @job and @gauge.readers.position >= old @gauge.readers.position
  claim if succeeds { @family == family } else { @family == old @family and @status == old @status }
  claim if succeeds {
    (@status is :stopped_by_another) == has_unlisted_stop(family, pauses)
  }

  claim if old @status is :stopped_by_another
      or ((old self).root() is some(root) and ledger.lists(pauses, root)) {
    @status is not :finished
  }

  if family.first() is some(root) {
    time = if root.state is :stopped { 0s } else { interval.passed }
    lap = @stopwatch.lap(family, Work { time, cpu: interval.cpu }, interval.paused, interval.cores)
    place = @gauge.measure(@job, family)
    @progress.advance(Step {
      // The plan can pause its rivals, and is charged for the crowding of those that it runs.
      work: lap.without_rivals(interval.rivals, interval.others),
      place,
      busiest: lap.busiest,
      had_unmet_needs: interval.had_unmet_needs,
      is_yet_to_read: @gauge.is_yet_to_read(@job),
    })

    @status = status_of(family, @progress, pauses)
  } else {
    was_stopped = @status is :stopped_by_another or ledger.lists(pauses, @family[0].id)
    @status = if was_stopped { :killed } else { :finished }
  }

  @family = family
}

pub fn cpu_of(family: [Process]) -> Span {
  var total = 0s
  for process in family { total += process.cpu }
  total
}

fn status_of(family: [Process], progress: Progress, pauses: [Pause]) -> Status {
  if family.any(process => process.state is :stopped and not ledger.lists(pauses, process.id)) {
    return :stopped_by_another
  }

  :measured(progress.estimate() else return :unmeasured)
}
