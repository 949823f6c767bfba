// What each command does.
import io
import tasks
import ./admission { Request }
import ./exemptions
import ./kernel { Kernel, ProcessId, Snapshot }
import ./ledger { Ledger, Pause, lists }
import ./plan { Plan }
import ./pricing
import ./report { Verdict }
import ./search { Choice }
import ./ties
import ./timesheet { Timesheet }
import ./watch { Watch }

// A few quick looks before the first plan show the pace that the jobs are going at now.
const first_looks = 4
const first_look_gap = 500ms

type Role = onlooker | in_charge

// Watches the jobs for long enough to make a first plan. A request that's refused leaves any
// earlier run in charge.
fn begin_watch(request: Request, folder: Path, role: Role) -> Watch {
  claim if succeeds { result.serves(request) }
  claim before Ledger.take_charge(_, _) { role is :in_charge }

  var ledger = Ledger.open(folder)
  var watch = Watch.begin(request, ledger.pauses(), Timesheet.read(folder))
  if role is :in_charge { ledger.take_charge(request.own_pid) }
  _ = take ledger

  warm_up(edit watch, folder)
  watch
}

// This mustn't be called during a turn at the ledger, or adding up would hold up `power_back`.
fn warm_up(edit watch: Watch, folder: Path) {
  claim watch.continues(old watch)

  // Until there are totals, a look can't tell which files are listed.
  if watch.jobs.any(tracked => not tracked.job.reads.is_empty()) {
    watch.add_up()
    look_again(edit watch, folder)
  }

  for _ in 0..first_looks {
    _ = tasks.sleep(first_look_gap)
    look_again(edit watch, folder)
  }
}

// Each look has its own turn at the ledger, since other commands may pause or resume in between.
fn look_again(edit watch: Watch, folder: Path) {
  claim watch.continues(old watch)

  ledger = Ledger.open(folder)
  watch.look(ledger.pauses(), Timesheet.read(folder))
}

// Prints what `run` would choose, and touches no job.
pub fn show_plan(request: Request, folder: Path) {
  claim before pricing.problem(seen) { seen.serves(request) }
  claim Ledger.take_charge never called

  watch = begin_watch(request, folder, :onlooker)
  choice = search.choose(pricing.problem(watch))
  io.write_stdout(report.describe(watch, choice))
  warn(report.left_running(watch, choice.plan, watch.snapshot) + report.cautions(watch))
}

fn warn(warnings: [Text]) {
  for warning in warnings { io.print_error("finish: {warning}") }
}

// Runs the best jobs and pauses the rest, and chooses again at each interval. It ends when there's
// nothing left to run, or when it's no longer in charge. However it ends, it leaves the paused jobs
// for `power_back`.
pub fn run(request: Request, folder: Path, interval: Duration) {
  claim before pricing.problem(seen) { seen.serves(request) }

  var watch = begin_watch(request, folder, :in_charge)
  var reported: (List<Verdict>, List<Text>)? = none, cautioned = Set<Text>()
  loop {
    // This prints only once `revise` has let go of the ledger, so that a stalled terminal can't
    // hold up `power_back`.
    match revise(edit watch, folder, request.own_pid) {
      :power_is_back => return io.write_stdout("The power is back.\n")
      :replaced => return io.write_stdout("Another run has taken over.\n")
      :revised(revision) => {
        verdicts = report.verdicts(watch, revision.choice.plan)
        news = (verdicts, revision.warnings)
        if reported != news {
          io.write_stdout("{report.describe(watch, revision.choice)}\n")
          warn(revision.warnings)
        }

        for caution in report.cautions(watch) {
          if cautioned.add(caution) { warn([caution]) }
        }

        reported = news
        if not verdicts.any(verdict => verdict is :run | :unplanned) {
          return io.write_stdout(report.left_paused(revision.pauses))
        }
      }
    }

    if tasks.sleep(interval) is not :woke { return }
  }
}

pub data Revision { choice: Choice, pauses: List<Pause>, warnings: List<Text> }
type Outcome = revised(Revision) | power_is_back | replaced

// Whether this is a process of a job that's chosen or exempt.
spec fn is_to_run(id: ProcessId, plan: Plan, exempt: Set<Size>, watch: Watch) -> Bool {
  any job, tracked in watch.jobs {
    (plan.chosen.has(job) or exempt.has(job)) and any process in tracked.family { process.id == id }
  }
}

fn processes_to_run(plan: Plan, exempt: Set<Size>, watch: Watch) -> List<ProcessId> {
  claim every id: ProcessId { result.has(id) == is_to_run(id, plan, exempt, watch) }

  var ids = List<ProcessId>()
  for job, tracked in watch.jobs {
    if plan.chosen.has(job) or exempt.has(job) {
      ids.append(tracked.family.map(process => process.id))
    }
  }

  ids
}

// Looks, chooses and acts in one turn at the ledger, so that `power_back` can't come in between.
fn revise(edit watch: Watch, folder: Path, own_pid: Int) -> Outcome {
  claim watch.continues(old watch)
  claim before Kernel.stop(_) {
    last Ledger.watcher(_) returned watcher and watcher == own_pid
  }

  claim before Watch.look(_, pauses, _) {
    any Ledger.open(_) returned opened { pauses == opened.pauses() }
  }

  // There's one plan, which is made from a fresh look, and it's the one that's reported.
  claim before search.choose(problem, _) {
    search.choose never called
      and Watch.look returned _
      and last pricing.problem returned priced
      and priced == problem
  }

  claim if succeeds and result is :revised(revision) {
    last search.choose returned made and made.plan.chosen == revision.choice.plan.chosen
  }

  // Rules 6, 7 and 12: it pauses only the processes of named jobs that aren't chosen or
  // exempt, and a tied job's only once its script has been seen stopped.
  claim before Kernel.stop(id) {
    last pricing.problem(seen) returned _
      and last search.choose returned made
      and last kernel.take_snapshot returned snapshot
      and may_pause(id, made.plan, seen, snapshot)
  }

  // It resumes only those of the jobs that are chosen or exempt.
  claim before Kernel.resume(id) {
    last pricing.problem(seen) returned _
      and last search.choose returned made
      and is_to_run(id, made.plan, exemptions.exempt(seen.jobs), seen)
  }

  // And it leaves none of them out, except to keep rule 7.
  claim if succeeds and result is :revised(revision) {
    last kernel.take_snapshot returned snapshot
      and every pause in processes_to_pause(revision.choice.plan, watch, snapshot) {
        Kernel.stop(pause.id) called or not is_safe(pause, snapshot)
      }
  }

  claim if succeeds and result is :revised(revision) {
    every pause in revision.pauses {
      not is_to_run(pause.id, revision.choice.plan, exemptions.exempt(watch.jobs), watch)
        or Kernel.resume(pause.id) returned :refused
        or any tied in revision.pauses { tied.script == pause.id }
    }
  }

  var ledger = Ledger.open(folder)
  in_charge = ledger.watcher() else return :power_is_back
  if in_charge != own_pid { return :replaced }

  var sheet = Timesheet.read(folder)
  watch.look(ledger.pauses(), sheet)
  ledger.retie(watch.tied_pauses)
  choice = search.choose(pricing.problem(watch))
  pausing = pause_the_rest(edit ledger, watch, choice.plan)
  waits = watch.waits()
  untimed = try_timing(() => sheet.record(folder, ledger.pauses(), pausing.snapshot, waits))
  not_resumed =
    ledger.resume(processes_to_run(choice.plan, exemptions.exempt(watch.jobs), watch)).refused
  warnings = report.left_running(watch, choice.plan, pausing.snapshot)
    + report.not_paused(pausing.refused, pausing.tied)
    + report.not_resumed(not_resumed)
    + untimed
  :revised(Revision { choice, pauses: ledger.pauses(), warnings })
}

// Jobs are resumed even if their times can't be recorded, so this returns a failure as a warning.
fn try_timing(record: fn() fails io.Error) -> List<Text> {
  record() catch e { return [report.untimed(e)] }
  []
}

// A process may start another just before it stops, so pausing takes several passes. One that can't
// be stopped could go on starting them, and then the next revision carries on.
const most_passes = 8

// How `pause_the_rest` went.
data Pausing {
  refused: List<Pause>,  // left running, since the system wouldn't stop them
  tied: List<Pause>,     // left running, since their scripts are
  snapshot: Snapshot,    // the last that was taken
}

// Pauses every process of the jobs that aren't chosen or exempt, and returns those that it
// couldn't. A tied job waits for a pass that finds its script stopped.
fn pause_the_rest(edit ledger: Ledger, watch: Watch, plan: Plan) -> Pausing {
  claim before Kernel.stop(id) {
    last kernel.take_snapshot returned snapshot and may_pause(id, plan, watch, snapshot)
  }

  claim if succeeds {
    last kernel.take_snapshot returned snapshot
      and every pause in processes_to_pause(plan, watch, snapshot) {
        Kernel.stop(pause.id) called or not is_safe(pause, snapshot)
      }
  }

  var tried = Set<ProcessId>(), refused = List<Pause>(), scripts = List<ProcessId>(), passes = 0
  loop {
    invariant every id in tried { Kernel.stop(id) called }

    snapshot = snapshot_once_stopped(scripts)
    untried = processes_to_pause(plan, watch, snapshot).filter(pause => not tried.has(pause.id))
    wanted = untried.filter(pause => is_safe(pause, snapshot))
    tied = untried.filter(pause => not is_safe(pause, snapshot))
    if wanted.is_empty() { return Pausing { refused, tied, snapshot } }
    refused.append(ledger.pause(wanted))
    tried.extend(wanted.map(pause => pause.id))

    // A pass that stops a script doesn't count, so scripts may be nested to any depth.
    scripts = tied
      .filter_map(pause => pause.script)
      .filter(id => lists(wanted, id) and not lists(refused, id))
    if scripts.is_empty() { passes += 1 }
    if passes == most_passes { return Pausing { refused, tied, snapshot } }
  }
}

// Whether this process can be paused with no script of its job's free to exit.
fn is_safe(pause: Pause, snapshot: Snapshot) -> Bool {
  script = pause.script else return true
  snapshot.alive(script)?.state == :stopped
}

spec fn may_pause(id: ProcessId, plan: Plan, watch: Watch, snapshot: Snapshot) -> Bool {
  any pause in processes_to_pause(plan, watch, snapshot) {
    pause.id == id and is_safe(pause, snapshot)
  }
}

// Rule 12: whatever the plan is, no process of a job that's exempt or in the foreground
// is up for pausing, even as part of another. `jobs.parse` claims that no two jobs have the same
// pid.
pub proof fn exempt_job_is_never_paused(
  job: Size,
  id: ProcessId,
  plan: Plan,
  watch: Watch,
  snapshot: Snapshot,
) {
  require job < watch.jobs.size
  require watch.jobs[job].job.keep_running
    or exemptions.exempt(watch.jobs).has(job)
    or (watch.jobs[job].root() is some(root) and snapshot.is_in_foreground(root))
  require every other, tracked in watch.jobs {
    other == job or tracked.job.pid != watch.jobs[job].job.pid
  }

  require snapshot.is_by_pid(), lists(processes_to_pause(plan, watch, snapshot), id)
  claim if watch.jobs[job].root() is some(root) {
    every process in snapshot.family(root, watch.roots()) { process.id != id }
  }

  if watch.jobs[job].root() is some(root) {
    prove every other, tracked in watch.jobs {
      if other != job and tracked.root() is some(other_root) {
        kernel.are_apart(
          snapshot.family(root, watch.roots()),
          snapshot.family(other_root, watch.roots()),
        )
      }
    } by {
      if other != job and tracked.root() is some(other_root) {
        kernel.families_are_apart(snapshot, root, other_root, watch.roots())
      }
    }
  }
}

const stop_looks = 40
const stop_look_gap = 50ms

// A stop takes effect only when its process next runs, and not at all if that's already exiting. So
// this waits a little for these to be seen stopped or gone.
fn snapshot_once_stopped(ids: [ProcessId]) -> Snapshot {
  claim if succeeds {
    last kernel.take_snapshot returned seen and identical(seen, result)
  }

  for _ in 0..stop_looks {
    snapshot = kernel.take_snapshot()
    if not ids.any(id => snapshot.alive(id)?.state == :running) { return snapshot }
    _ = tasks.sleep(stop_look_gap)
  }

  kernel.take_snapshot()
}

// The running processes of the jobs that aren't chosen or exempt, with parents before their
// children.
fn processes_to_pause(plan: Plan, watch: Watch, snapshot: Snapshot) -> List<Pause> {
  claim every pause in result {
    any index, tracked in watch.jobs {
      not plan.chosen.has(index)
        and not tracked.job.keep_running
        and not exemptions.exempt(watch.jobs).has(index)
        and pause.script == ties.script_of(watch.jobs, index, snapshot)?.id
        and tracked.root() is some(root)
        and not snapshot.is_in_foreground(root)
        and any process in snapshot.family(root, watch.roots()) {
          process.id == pause.id and process.state is :running
        }
    }
  }

  claim every index, tracked in watch.jobs {
    if not plan.chosen.has(index)
        and not exemptions.exempt(watch.jobs).has(index)
        and tracked.root() is some(root)
        and not snapshot.is_in_foreground(root) {
      every process in snapshot.family(root, watch.roots()) {
        process.state is not :running or lists(result, process.id)
      }
    }
  }

  roots = watch.roots()
  exempt = exemptions.exempt(watch.jobs)
  var running = List<Pause>()
  for index, tracked in watch.jobs {
    if plan.chosen.has(index) or exempt.has(index) { continue }
    root = tracked.root() else continue

    // It may have come to the foreground since the plan was made.
    if snapshot.is_in_foreground(root) { continue }
    script = ties.script_of(watch.jobs, index, snapshot)?.id
    for process in snapshot.family(root, roots) {
      if process.state is :running {
        running.push(Pause {
          id: process.id,
          job: tracked.job.name,
          uptime_ms: snapshot.uptime.ms(),
          script,
        })
      }
    }
  }

  running
}

// Resumes what has been paused, and returns false if the system refused any of it.
pub fn power_back(folder: Path) -> Bool {
  var ledger = Ledger.open(folder)
  untimed = try_timing(() => {
    Timesheet.read(folder).record(folder, ledger.pauses(), kernel.take_snapshot())
  })

  outcome = ledger.power_back()
  _ = take ledger

  io.write_stdout(report.resumed(outcome.resumed))
  warn(report.not_resumed(outcome.refused) + untimed)
  outcome.refused.is_empty()
}
