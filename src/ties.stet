// Finds the script that each job is tied to, whose exit would kill the job if it were paused.
import ./kernel { Process, ProcessId, Snapshot }
import ./ledger { Pause }
import ./tracked { Tracked }

// The script that this job is tied to, if there is one.
pub fn script_of(jobs: [Tracked], job: Size, snapshot: Snapshot) -> Process? {
  require job < jobs.size
  claim if jobs[job].root() is some(root) {
    if result is some(script) {
      snapshot.anchors_tied_to(root).has(script)
    } else {
      snapshot.anchors_tied_to(root).is_empty()
    }
  }

  anchors = snapshot.anchors_tied_to(try jobs[job].root())
  anchors.first_where(anchor => is_listed_as_needing(jobs, anchor.id, job)) else anchors.first()
}

// Those of `pauses` that are alive and tied to a script. One that this list doesn't tie keeps the
// script that an earlier run gave it.
pub fn tied_pauses(jobs: [Tracked], pauses: [Pause], snapshot: Snapshot) -> List<Pause> {
  var scripts = Map<ProcessId, ProcessId>()
  for index, tracked in jobs {
    script = script_of(jobs, index, snapshot) else continue
    for process in tracked.family { scripts[process.id] = script.id }
  }

  pauses.filter_map(pause => {
    if snapshot.alive(pause.id) is none { return none }
    Pause { ..pause, script: try (scripts.get(pause.id) else pause.script) }
  })
}

// A paused process that's tied to one of this job's, and wouldn't be resumed along with it. That
// comes about when a list leaves out a job that an earlier run has paused.
pub fn holding(jobs: [Tracked], job: Size, tied: [Pause]) -> Pause? {
  tracked = jobs[job]
  copy tied.first_where(tie => {
    tie.script is some(script)
      and tracked.has(script)
      and not tracked.has(tie.id)
      and not tracked.job.needs.any(need => jobs[need].has(tie.id))
  })
}

// Whether this process belongs to a job that names `need` in its own needs.
pub fn is_listed_as_needing(jobs: [Tracked], id: ProcessId, need: Size) -> Bool {
  jobs.any(tracked => tracked.has(id) and tracked.job.needs.has(need))
}
