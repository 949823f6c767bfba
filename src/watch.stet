// Follows the jobs and the battery from one look to the next.
import ./admission { Request, is_there }
import ./energy { Span, Supply }
import ./exemptions
import ./jobs { Job }
import ./kernel { Kernel, Process, ProcessId, Snapshot }
import ./ledger { Pause }
import ./ties
import ./timesheet { Timesheet, Wait }
import ./tracked { Interval, Tracked, cpu_of }

pub type Watch {
  pub readonly supply: Supply,
  pub readonly jobs: List<Tracked>,
  pub readonly tied_pauses: List<Pause>,  // the paused processes that are tied to a script
  pub readonly elapsed: Span = 0s,
  // This is the whole machine's, since whatever else is running uses the battery too.
  pub readonly busy: Span = 0s,
  looked_at: MonotonicTime,
  pub readonly snapshot: Snapshot,
}

// Whether it's watching these jobs, in this order.
pub spec fn Watch.follows(self, named: [Job]) -> Bool {
  @jobs.size == named.size and every index, tracked in @jobs { tracked.job == named[index] }
}

pub spec fn Watch.serves(self, request: Request) -> Bool {
  @supply == request.supply and @follows(request.jobs)
}

// Whether it has the same figures and jobs as it had earlier, and no position has gone back.
pub spec fn Watch.continues(self, earlier: Watch) -> Bool {
  @supply == earlier.supply
    and @jobs.size == earlier.jobs.size
    and every index, was in earlier.jobs {
      @jobs[index].job == was.job
        and @jobs[index].gauge.readers.position >= was.gauge.readers.position
    }
}

// Takes the first look. `pauses` are the processes that earlier runs have left paused.
pub fn Watch.begin(request: Request, pauses: [Pause], sheet: Timesheet) -> Watch {
  claim if succeeds { result.serves(request) }

  claim if succeeds {
    last kernel.take_snapshot returned seen and identical(seen, result.snapshot)
  }

  claim if succeeds {
    every each_one in result.jobs { each_one.agrees_with(result.snapshot, pauses) }
  }

  // A job whose process is there doesn't count as finished.
  claim if succeeds {
    every each_one in result.jobs {
      if is_there(each_one.job, result.snapshot) { each_one.status is not :finished }
    }
  }

  // Nor does one that merely can't be seen.
  claim if succeeds {
    every each_one in result.jobs {
      if each_one.status is :finished and not result.snapshot.processes.has(each_one.job.pid) {
        Kernel.is_in_use(each_one.job.pid) returned false
      }
    }
  }

  // Nor does one that an earlier run left paused, whatever it was called then.
  claim if succeeds {
    every each_one in result.jobs {
      if each_one.status is :finished {
        every pause in pauses { pause.id.pid != each_one.job.pid }
      }
    }
  }

  // A job that's tied to a script is taken on only if the script is listed as needing it.
  claim if succeeds {
    last admission.check_scripts(checked, seen) returned _
      and identical(checked, result.jobs[..])
      and identical(seen, result.snapshot)
  }

  // One that's in the foreground is taken on only if it's never paused.
  claim if succeeds {
    last admission.check_foreground(checked) returned _ and identical(checked, result.jobs[..])
  }

  looked_at = Clock.monotonic()
  snapshot = kernel.take_snapshot()
  roots = request.jobs.filter_map(job => admission.find_root(job, request, snapshot))
  prove every job in request.jobs {
    if is_there(job, snapshot) {
      any id in roots { id.pid == job.pid }
    }
  }

  prove every job in request.jobs {
    if not snapshot.processes.has(job.pid) { Kernel.is_in_use(job.pid) returned false }
  }

  tracked = request.jobs.map(job => {
    root = roots.first_where(id => id.pid == job.pid) else return Tracked.ended(job, pauses)
    Tracked.found(job, snapshot.family(root, roots), snapshot, pauses, sheet)
  })

  admission.check_foreground(tracked)
  admission.check_scripts(tracked, snapshot)
  tied_pauses = ties.tied_pauses(tracked, pauses, snapshot)
  Watch { supply: request.supply, jobs: tracked, tied_pauses, looked_at, snapshot }
}

// A paused process that keeps this job, a script, from being resumed.
pub fn Watch.held_by(self, job: Size) -> Pause? { ties.holding(@jobs, job, @tied_pauses) }

// The first process of each job that hasn't ended.
pub fn Watch.roots(self) -> List<ProcessId> {
  claim every id: ProcessId {
    result.has(id) == any tracked in @jobs { tracked.family.first()?.id == id }
  }

  @jobs.filter_map(tracked => tracked.root())
}

// Adds up what each job reads, which may take long. The next look charges for that time.
pub fn Watch.add_up(edit self) {
  claim @continues(old self)

  for edit tracked in @jobs { tracked.add_up() }
}

// Measures what the jobs have done, and what the machine has used, since the last look.
pub fn Watch.look(edit self, pauses: [Pause], sheet: Timesheet) {
  claim @continues(old self)
  claim if succeeds {
    last kernel.take_snapshot returned seen and identical(seen, @snapshot)
  }

  claim if succeeds {
    every tracked in @jobs { tracked.agrees_with(@snapshot, pauses) }
  }

  // The battery is charged for all the time and work since the last look.
  claim if succeeds {
    last Clock.monotonic returned time
      and time == @looked_at
      and @elapsed == old @elapsed + (@looked_at - old @looked_at)
  }

  claim if succeeds {
    @busy >= old @busy and @busy >= old @busy + (@snapshot.busy - old @snapshot.busy)
  }

  // A job keeps its first process for as long as that lives, and the rest descend from that one.
  claim if succeeds {
    every index, was in old @jobs {
      @jobs[index].family.first()
          == (if was.root() is some(root) { @snapshot.alive(root) } else { none })
        and kernel.descend_from_first(@jobs[index].family, (old self).roots())
    }
  }

  // A job that ended while it was stopped never counts as finished.
  claim every index, was in old @jobs {
    if was.status is :killed | :stopped_by_another
        or (was.root() is some(root) and ledger.lists(pauses, root)) {
      @jobs[index].status is not :finished
    }
  }

  now = Clock.monotonic()
  snapshot = kernel.take_snapshot()
  passed = now - @looked_at
  busy = max(snapshot.busy - @snapshot.busy, 0s)  // Linux's counts can slip back by a tick.
  @elapsed += passed
  @busy += busy

  roots = @roots()
  families = @jobs.map(tracked => snapshot.family(tracked.root() else return [], roots))
  intervals = @intervals(families, snapshot, passed, busy, pauses, sheet)
  for index in 0..@jobs.size {
    invariant every at in index..@jobs.size { @jobs[at] == (old @jobs)[at] }

    invariant every at in 0..index {
      if (old @jobs)[at].status is :killed | :stopped_by_another
          or ((old @jobs)[at].root() is some(first) and ledger.lists(pauses, first)) {
        @jobs[at].status is not :finished
      }
    }

    invariant every at in 0..index { @jobs[at].agrees_with(snapshot, pauses) }
    invariant every at in 0..index { kernel.descend_from_first(@jobs[at].family, roots) }
    invariant every at in 0..index {
      @jobs[at].family.first()
        == (if (old @jobs)[at].root() is some(first) { snapshot.alive(first) } else { none })
    }

    if @jobs[index].family.is_empty() { continue }
    @jobs[index].update(families[index], intervals[index], pauses)
  }

  @looked_at = now
  @snapshot = snapshot
  @tied_pauses = ties.tied_pauses(@jobs, pauses, @snapshot)
}

// Shares out among the jobs the time that has `passed` since the last look, for which the cores
// were `busy`. `families` are their processes in `snapshot`.
fn Watch.intervals(
  self,
  families: [List<Process>],
  snapshot: Snapshot,
  passed: Span,
  busy: Span,
  pauses: [Pause],
  sheet: Timesheet,
) -> List<Interval> {
  used = @cpu_gained(families, snapshot)
  exempt = exemptions.exempt(@jobs)
  var pausable = 0s
  for index, cpu in used {
    if not exempt.has(index) { pausable += cpu }
  }

  List.filled_by(@jobs.size, index => Interval {
    passed,
    cpu: used[index],
    cores: snapshot.cores,
    others: max(busy - used[index], 0s),
    rivals: if exempt.has(index) { pausable } else { pausable - used[index] },
    paused: families[index].first().map(root => sheet.time_paused(root, pauses, snapshot.uptime))
      else 0s,
    // This goes by the last look, since a need that has finished since may have done so just now.
    had_unmet_needs: @jobs[index].job.needs.any(need => @jobs[need].status is not :finished),
  })
}

// The processor time that each job has used since the last look, given its processes in `snapshot`.
fn Watch.cpu_gained(self, families: [List<Process>], snapshot: Snapshot) -> List<Span> {
  // A job that's reaped leaves all of its processor time to its parent, which may be another job's
  // process. That isn't new work, so it's counted with that job's at the last look too.
  unreaped = @roots().filter(id => snapshot.processes.get(id.pid)?.id == id)
  List.filled_by(@jobs.size, index => {
    root = @jobs[index].root() else return 0s

    // The total falls if a process leaves the family without being reaped by it.
    max(cpu_of(families[index]) - cpu_of(@snapshot.family(root, unreaped)), 0s)
  })
}

// How long each job has been seen to wait for its needs, for the sake of later runs.
pub fn Watch.waits(self) -> List<Wait> {
  @jobs.filter_map(tracked => Wait { root: try tracked.root(), work: tracked.waited() })
}

// The energy that's left above the reserve.
pub fn Watch.spare(self) -> Int { @supply.spare(@elapsed, @busy) }
