// Puts the question to the planner: what each job would cost, and how much energy there is.
import ./energy { Span }
import ./exemptions
import ./plan { Candidate, Outlook, Problem }
import ./tracked { Tracked }
import ./watch { Watch }

// When each job would end: its own time after the last of its needs. Only a measured one takes
// time.
spec fn end_times(tracked: [Tracked]) -> [Span] {
  claim result.size == tracked.size

  last = tracked.last() else return []
  earlier = end_times(tracked[..tracked.size - 1])
  :measured(estimate) = last.status else return earlier + [0s]
  earlier + [latest(earlier, last.job.needs) + estimate.left.time]
}

spec fn latest(ends: [Span], needs: [Size]) -> Span {
  claim every need in needs { (ends.get(need) else 0s) <= result }
  claim result == 0s or any need in needs { ends.get(need) == result }

  last = needs.last() else return 0s
  max(latest(ends, needs[..needs.size - 1]), ends.get(last) else 0s)
}

// Prices each job. A job's own time is counted from when the last of its needs will end.
pub fn problem(watch: Watch) -> Problem {
  claim result.spare == watch.supply.spare(watch.elapsed, watch.busy)
    and result.candidates.size == watch.jobs.size
  claim every index in 0..watch.jobs.size {
    result.candidates[index].needs == watch.jobs[index].job.needs
      and result.candidates[index].worth == watch.jobs[index].job.worth
      and result.candidates[index].is_kept == exemptions.kept(watch.jobs).has(index)
      and (result.candidates[index].outlook is :finished) == (watch.jobs[index].status is :finished)
  }

  // A job that someone else has stopped, that was killed or that has no estimate can't be chosen.
  // Nor can a script that has to stay paused.
  claim every index, tracked in watch.jobs {
    (result.candidates[index].outlook is :can_run(_))
      == (tracked.status is :measured(_) and watch.held_by(index) is none)
  }

  claim every index, tracked in watch.jobs {
    if tracked.status is :measured(estimate) and watch.held_by(index) is none {
      result.candidates[index].outlook is :can_run(cost)
        and cost == watch.supply.cost(
          estimate.left.cpu,
          end_times(watch.jobs)[index],
          watch.snapshot.cores,
        )
    }
  }

  // No job is priced below what its own estimate would draw, in exact watt-microseconds.
  claim every index, tracked in watch.jobs {
    if tracked.status is :measured(estimate)
        and result.candidates[index].outlook is :can_run(cost) {
      cost.processor * 3_600_000 >= watch.supply.per_core * estimate.left.cpu.micros()
        and cost.upkeep * 3_600_000 >= watch.supply.idle * estimate.left.time.micros()
    }
  }

  kept = exemptions.kept(watch.jobs)
  var candidates = List<Candidate>(), ends = List<Span>()
  for at, tracked in watch.jobs {
    invariant ends == end_times(watch.jobs[..at])
    invariant every index in 0..at {
      if watch.jobs[index].status is :measured(estimate)
          and candidates[index].outlook is :can_run(cost) {
        cost == watch.supply.cost(estimate.left.cpu, ends[index], watch.snapshot.cores)
      }
    }

    var ends_in = 0s
    outlook: Outlook = match tracked.status {
      :finished => :finished
      :killed | :stopped_by_another | :unmeasured => :blocked
      :measured(estimate) => {
        ends_in = (tracked.job.needs.map(need => ends[need]).max() else 0s) + estimate.left.time
        cost = watch.supply.cost(estimate.left.cpu, ends_in, watch.snapshot.cores)
        if watch.held_by(at) is none { :can_run(cost) } else { :blocked }
      }
    }

    ends.push(ends_in)
    candidates.push(Candidate {
      worth: tracked.job.worth,
      needs: tracked.job.needs,
      outlook,
      is_kept: kept.has(at),
    })
  }

  Problem { candidates, spare: watch.spare() }
}
