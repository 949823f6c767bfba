// Works out which jobs run whatever the plan is (rule 12). There are three words for them:
//
// - A job is *marked* if the owner's list gives it `keep_running`.
// - It's *kept* if it's marked and hasn't ended, or a kept job needs it. README.md calls that being
//   treated as marked. Kept jobs go into the plan first, and the rest have to fit alongside them.
// - It's *exempt* if it's kept or in the foreground of a terminal. An exempt job is never paused.
//   One that isn't kept may go back to the background, so the plan leaves no room for it.
//
// Being *chosen* is another matter. A chosen job is in the plan, so the battery is expected to
// cover it. A job runs if it's chosen or exempt, and one that's only exempt is *unplanned*.
import ./tracked { Tracked }

// Whether it's marked and hasn't ended. One that has ended needs nothing any more.
fn has_live_mark(tracked: Tracked) -> Bool {
  tracked.job.keep_running and not tracked.family.is_empty()
}

// Whether a job is marked, or is needed by a later one of the `kept_jobs`.
spec fn has_reason_to_keep(jobs: [Tracked], job: Size, kept_jobs: Set<Size>) -> Bool {
  tracked = jobs.get(job) else return false
  has_live_mark(tracked) or any index, other in jobs {
    index > job and kept_jobs.has(index) and other.job.needs.has(job)
  }
}

// The marked jobs, and all that they need. That covers a job that's tied to a marked script, since
// the script has to need it.
pub fn kept(jobs: [Tracked]) -> Set<Size> {
  claim every index, tracked in jobs {
    if tracked.job.keep_running and not tracked.family.is_empty() { result.has(index) }
  }

  // Rule 12: nothing that a kept job needs is left out, however long the chain. `jobs.parse` claims
  // that needs come first.
  claim every index, tracked in jobs {
    if result.has(index) {
      every need in tracked.job.needs { need >= index or result.has(need) }
    }
  }

  claim every job in result { has_reason_to_keep(jobs, job, result) }

  // Nothing is kept unless something is marked.
  claim result.is_empty() or any tracked in jobs { tracked.job.keep_running }

  var kept_jobs = Set<Size>(), needed = Set<Size>()
  for index, tracked in reverse jobs {
    invariant every job in kept_jobs { job >= index and has_reason_to_keep(jobs, job, kept_jobs) }
    invariant every need: Size {
      needed.has(need)
        == any at in index..jobs.size { kept_jobs.has(at) and jobs[at].job.needs.has(need) }
    }

    invariant every at in index..jobs.size {
      if kept_jobs.has(at) {
        every need in jobs[at].job.needs { need >= at or need < index or kept_jobs.has(need) }
      }
    }

    if has_live_mark(tracked) or needed.has(index) {
      kept_jobs.add(index)
      needed.extend(tracked.job.needs)
    }
  }

  kept_jobs
}

// The kept jobs, and any that's in the foreground.
pub fn exempt(jobs: [Tracked]) -> Set<Size> {
  // The first of these lets callers rely on what `kept` claims.
  claim kept(jobs) returns _
  claim every index, tracked in jobs {
    result.has(index) == (kept(jobs).has(index) or tracked.is_in_foreground())
  }

  var exempt_jobs = kept(jobs)
  for index, tracked in jobs {
    if tracked.is_in_foreground() { exempt_jobs.add(index) }
  }

  exempt_jobs
}
