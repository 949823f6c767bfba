// Refuses a request whose jobs can't be paused safely, or may not be the processes that were meant.
import ./energy { Supply }
import ./exemptions
import ./jobs { Job, Pid }
import ./kernel { Kernel, ProcessId, Snapshot, from_ticks }
import ./ties
import ./tracked { Tracked }

// Why a job can't be taken on.
pub type Objection =
  | newer_than_list(job: Text, pid: Pid)
  | list_from_the_future
  | includes_this_program(job: Text)
  | foreign(job: Text)
  | unseen(job: Text, pid: Pid)
  | in_foreground(job: Text)
  | tied(job: Text, script: Pid)

pub Objection is Shown {
  fn text(self) -> LogLine {
    match self {
      :newer_than_list(job, pid) => "check job {job}: process {pid} is newer than the list of jobs"
      :list_from_the_future => "the list of jobs is dated in the future: check it and save it again"
      :includes_this_program(job) => "job {job} started this program, and would pause it too"
      :foreign(job) => "job {job} belongs to another user, so it can't be paused"
      :unseen(job, pid) => "check job {job}: {pid} is a thread, or a process that's hidden from you"
      :in_foreground(job) => """
        job {job} is in the foreground of a terminal, where it can't be paused safely: mark it keep_running, or move it to the background (but Ctrl-Z also lets the shell run the rest of the command line)
        """
      :tied(job, script) => """
        job {job} is tied to the script with pid {script}, whose exit would kill it if it were paused: name the script instead, list the script as needing the job, or start the job with setsid
        """
    }
  }
}

// What the owner has asked for.
pub data Request { supply: Supply, jobs: List<Job>, list_age: Duration, own_pid: Int }

// Some disks keep a file's time only to the nearest two seconds.
const file_time_slack = 2s

pub spec fn is_there(job: Job, snapshot: Snapshot) -> Bool {
  snapshot.processes.get(job.pid) is some(found)
    and found.id.pid == job.pid
    and found.state is not :ended
}

// Finds the job's first process, or returns none if it has ended.
pub fn find_root(job: Job, request: Request, snapshot: Snapshot) -> ProcessId? {
  claim if succeeds and is_there(job, snapshot) { result?.pid == job.pid }
  claim if succeeds and not snapshot.processes.has(job.pid) {
    Kernel.is_in_use(job.pid) returned false
  }

  // The list was written during the process's life: after it started, and before now.
  claim if succeeds and result is some(id) {
    -2s <= request.list_age <= snapshot.uptime - from_ticks(id.start_ticks) + 2s
  }

  named = snapshot.processes.get(job.pid) else {
    if Kernel.is_in_use(job.pid) { fail Objection.unseen(job.name, job.pid) }
    return none
  }

  root = try snapshot.alive(named.id)

  // A list that's left from an earlier power cut would name strangers.
  if request.list_age < -file_time_slack { fail Objection.list_from_the_future }
  if snapshot.uptime - from_ticks(root.id.start_ticks) + file_time_slack < request.list_age {
    fail Objection.newer_than_list(job.name, job.pid)
  }

  if snapshot.family(root.id, []).any(process => process.id.pid == request.own_pid) {
    fail Objection.includes_this_program(job.name)
  }

  if Kernel.is_foreign(job.pid) { fail Objection.foreign(job.name) }
  root.id
}

pub fn check_foreground(jobs: [Tracked]) {
  claim succeeds == every index, tracked in jobs {
    not tracked.is_in_foreground() or exemptions.kept(jobs).has(index)
  }

  kept = exemptions.kept(jobs)
  for index, tracked in jobs {
    if tracked.is_in_foreground() and not kept.has(index) {
      fail Objection.in_foreground(tracked.job.name)
    }
  }
}

// Whether a job is tied to no script, or to one that's listed as needing it.
spec fn has_no_stray_script(jobs: [Tracked], job: Size, snapshot: Snapshot) -> Bool {
  script = ties.script_of(jobs, job, snapshot) else return true
  ties.is_listed_as_needing(jobs, script.id, job)
}

pub fn check_scripts(jobs: [Tracked], snapshot: Snapshot) {
  claim succeeds == every index in 0..jobs.size { has_no_stray_script(jobs, index, snapshot) }

  for index, tracked in jobs {
    if ties.script_of(jobs, index, snapshot) is some(script)
        and not ties.is_listed_as_needing(jobs, script.id, index) {
      fail Objection.tied(tracked.job.name, script.id.pid)
    }
  }
}
