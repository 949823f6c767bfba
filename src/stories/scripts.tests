// Jobs that are tied to a script: which lists are refused, and the order of the signals.
import sim
import system { FakeDisk, FakeStdout }
import unix { FakeStderr }
import ../admission { Objection }
import ../fake_kernel { FakeKernel, FakeTask, Signal, ended, stopped }
import ../jobs { Job, Pid }
import ../kernel { Kernel }
import ../ledger { Ledger, listed }
import ../outage {
  begin_run, half_watt_hours, power_back, printed, request, revise_now, run, show_plan, start, wait,
}
import ../timesheet { empty_sheet }
import ../watch { Watch }

with Fs, Disk, FileInfo, FileControl = FakeDisk.new(),
  Kernel = FakeKernel {},
  Stdout = FakeStdout.new(),
  Stderr = FakeStderr.new()

// A script that was typed at a shell has started render and backup, which are returned before it.
pub fn script_jobs(render_left: Duration = 2h) -> List<Job> {
  Kernel.tasks[9] = FakeTask { group: 9 }
  Kernel.tasks[10] = FakeTask { parent: 9, group: 10, total: 100s + 1m }
  Kernel.tasks[11] = FakeTask { parent: 10, group: 10, total: 100s + render_left }
  Kernel.tasks[12] = FakeTask { parent: 10, group: 10, total: 100s + 1m }
  [
    Job { name: "render", pid: 11, worth: 8 },
    Job { name: "backup", pid: 12, worth: 3 },
    Job { name: "script", pid: 10, worth: 0, needs: [0, 1] },
  ]
}

// Each process of a machine that has two scripts, with its job's position and that job's script.
pub table Member | pid: Pid | parent: Int | group: Int | job: Size | tied_to: Int? {
  script         | 10       | 9           | 10         | 3         | none
  render         | 11       | 1           | 10         | 0         | 10  // The inner script that started it has exited.
  encoder        | 21       | 11          | 10         | 0         | 10
  backup         | 12       | 10          | 10         | 2         | 10
  wrapper        | 22       | 12          | 22         | 2         | 10  // It's part of a tied job, and is a script too.
  packer         | 13       | 22          | 22         | 1         | 22
}

pub fn start_members() -> List<Job> {
  Kernel.tasks[9] = FakeTask { group: 9 }
  for member in Member.all {
    Kernel.tasks[member.pid] = FakeTask {
      parent: member.parent,
      group: member.group,
      total: 100s + 10m,
    }
  }

  [
    Job { name: "render", pid: 11, worth: 8 },
    Job { name: "packer", pid: 13, worth: 1 },
    Job { name: "backup", pid: 12, worth: 3, needs: [1] },
    Job { name: "script", pid: 10, worth: 1, needs: [0, 2] },
  ]
}

// Whether this signal left a script free to run while the program had a job of its paused.
pub fn is_unsafe(signal: Signal) -> Bool {
  Member.all.any(member => {
    script = member.tied_to else return false
    if signal.is_stop {
      signal.pid == member.pid and signal.running.has(script)
    } else {
      signal.pid == script and signal.paused.has(member.pid)
    }
  })
}

test "a list with a tied job signals nothing, and leaves an earlier run in charge" {
  _ = begin_run(request([start("other", 20, 1, 2h)], spare_wh: 5))
  asked = request(script_jobs()[..2], spare_wh: 5, own_pid: 98)
  expect run(asked, "state", 5s) fails Objection.tied("render", 10)
  expect show_plan(asked, "state") fails Objection.tied("render", 10)
  expect Kernel.stop never called and Kernel.resume never called
  expect Ledger.open("state").watcher() == 99
}

test "a script that needs a tied job only by way of another doesn't get it accepted" {
  jobs = script_jobs()
  asked = request([jobs[0], Job { ..jobs[1], needs: [0] }, Job { ..jobs[2], needs: [1] }], 5)
  expect run(asked, "state", 5s) fails Objection.tied("render", 10)
}

type Placement = with_parent | in_pipeline | own_group | own_session
data Spawn { parent: u8, placement: Placement, has_exited: Bool, is_listed: Bool, needs: u8 }
type Terminal = List<Spawn> where it.size <= 7

// Starts these processes below a shell with pid 9, and returns the jobs that are listed.
fn spawn_all(spawns: [Spawn]) -> List<Job> {
  Kernel.tasks[9] = FakeTask { group: 9, session: 9 }
  for index, spawn in spawns {
    pid = 10 + index
    parent = pid - 1 - Int(spawn.parent) % (index + 1)
    above = Kernel.tasks[parent]
    previous = Kernel.tasks[pid - 1]
    group = match spawn.placement {
      :in_pipeline if previous.session == above.session => previous.group
      :with_parent | :in_pipeline => above.group
      :own_group | :own_session => pid
    }

    session = if spawn.placement is :own_session { pid } else { above.session }
    Kernel.tasks[pid] = FakeTask { parent, group, session, start_ticks: index }
  }

  // The youngest come first, so that a script can need what it started.
  var jobs = List<Job>()
  for index, spawn in reverse spawns {
    if spawn.has_exited {
      Kernel.exit(10 + index)
    } else if spawn.is_listed {
      var needs = List<Size>()
      for need in 0..jobs.size {
        if ((Int(spawn.needs) >> need) & 1) == 0 { needs.push(need) }
      }

      jobs.push(Job { name: "j{10 + index}", pid: 10 + index, worth: 1, needs })
    }
  }

  jobs
}

fn has_parent_in_another_group(task: FakeTask) -> Bool {
  Kernel.tasks.get(task.parent) is some(parent)
    and parent.session == task.session
    and parent.group != task.group
}

// The listed job that a process belongs to.
fn job_of(pid: Int, jobs: [Job]) -> Job? {
  jobs.first_where(job => job.pid == pid) else job_of((try Kernel.tasks.get(pid)).parent, jobs)
}

// A slow model of which lists are refused, by the rules on anchors in NOTES.md. It returns the
// first job that's tied to a script that doesn't need it, and the oldest anchor of its group.
fn first_tied(jobs: [Job]) -> (Text, Int)? {
  for index, job in jobs {
    anchors = Kernel.pids_that_are(:running).filter(pid => {
      Kernel.tasks[pid].group == Kernel.tasks[job.pid].group
        and has_parent_in_another_group(Kernel.tasks[pid])
    })

    if anchors.is_empty() or anchors.has(job.pid) { continue }
    if not anchors.any(pid => job_of(pid, jobs) is some(owner) and owner.needs.has(index)) {
      return (job.name, anchors[0])
    }
  }

  none
}

test "however jobs were started, none is lost when the scripts around it exit" (spawns: Terminal) {
  jobs = spawn_all(spawns)
  tied = first_tied(jobs)
  var refusal = ""
  run(request(jobs, spare_wh: 1), "state", 5s) catch Objection(e) { refusal = "{e}" }
  paused = stopped()

  // A process that has put a child in another group stands for a shell, and stays open.
  for pid in Kernel.pids_that_are(:running) {
    is_shell =
      Kernel.tasks.any((_, task) => task.parent == pid and has_parent_in_another_group(task))
    if not is_shell { Kernel.exit(pid) }
  }

  expect stopped() == paused
  if tied is some((name, script)) {
    expect refusal.contains("job {name} ") and refusal.contains("pid {script}")
    expect paused.is_empty()
  } else {
    expect refusal == "" and paused.all(pid => job_of(pid, jobs) is not none)
    expect jobs.all(job => paused.has(job.pid))
  }
}

test "of all the ways to start and list three processes, just the lists with a stray tie are refused" {
  sim.set_max_delay(0ms)
  needs: u8 = each(0, 1, 2, 3)
  parents: [u8] = [0, each(0, 1), each(0, 1, 2)]
  for placements in 0..64 {
    for listed in 0..8 {
      Kernel.tasks.clear()
      jobs = spawn_all(List.filled_by(3, index => Spawn {
        parent: parents[index],
        placement: Placement.all[(placements >> (2 * index)) & 3],
        has_exited: false,
        is_listed: ((listed >> index) & 1) == 1,
        needs,
      }))

      var refusal: (Text, Int)? = none
      _ = Watch.begin(request(jobs, spare_wh: 1), [], empty_sheet()) catch :tied(name, script) {
        refusal = (name, script)
      }

      expect refusal == first_tied(jobs)
    }
  }
}

test "a script is paused before the job that's tied to it, and resumed after it" {
  run(request(script_jobs(), spare_wh: 5), "state", 5s)
  expect ended() == [12] and power_back("state")
  expect Kernel.stop.calls.map(call => Int(call.args.id.pid)) == [10, 11]
  expect Kernel.resume.calls.map(call => Int(call.args.id.pid)) == [11, 10]
}

test "a tied job is left running if its script won't stop" {
  jobs = script_jobs()
  if each(true, false) {
    Kernel.stop.answer_next(:refused)
  } else {
    Kernel.tasks[10].stop_takes = 1h
  }

  var watch = begin_run(request(jobs, spare_wh: 5))
  expect revise_now(edit watch) is some(revision)
    and revision.warnings.has("job render is left running, since its script isn't stopped")
  expect stopped().is_empty()
}

test "a job isn't paused once its script has left it tied to an anchor that isn't listed" {
  jobs = script_jobs()
  Kernel.tasks[13] = FakeTask { parent: 9, group: 10 }  // The script's output is piped to this.
  var watch = begin_run(request(jobs, spare_wh: 5))
  Kernel.exit(10)
  _ = revise_now(edit watch)
  expect stopped().is_empty()

  Kernel.exit(13)
  _ = revise_now(edit watch)
  expect stopped() == [11]
}

test "a script is left paused for as long as its job can't be resumed" {
  run(request(script_jobs(), spare_wh: 5), "state", 5s)
  Kernel.resume.answer_next(:refused)
  expect not power_back("state") and stopped() == [10, 11]
  expect Stderr.bytes.contains("job script is left paused")
  expect power_back("state") and stopped().is_empty()
}

test "a job that was paused before ties were recorded is still resumed before its script" {
  jobs = script_jobs()
  Kernel.set_state(11, :stopped)
  Fs.write_file(
    "state/paused.json",
    `{"boot":"first","pauses":[{"id":{"pid":11,"start_ticks":0},"job":"render","uptime_ms":100000}]}`,
  )

  run(request(jobs, spare_wh: 5), "state", 5s)
  expect stopped() == [10, 11] and power_back("state")
  expect Kernel.resume.calls.map(call => Int(call.args.id.pid)) == [11, 10]
}

test "scripts that are nested deeply are all paused in one revision" {
  Kernel.tasks[9] = FakeTask { group: 9 }
  var jobs = List<Job>()
  for level in reverse 0..12 {
    pid = 10 + 2 * level
    Kernel.tasks[pid] = FakeTask { parent: pid - 1, group: pid - 1 }
    Kernel.tasks[pid + 1] = FakeTask { parent: pid, group: pid + 1 }
    needs: List<Size> = if jobs.is_empty() { [] } else { [jobs.size - 1] }
    jobs.push(Job { name: "j{level}", pid, worth: 1, needs })
  }

  run(request(jobs, spare_wh: 5), "state", 5s)
  expect Kernel.pids_that_are(:running) == [9]
}

test "a later list can't free a script by leaving out the paused job that's tied to it" {
  jobs = start_members()
  run(request(jobs, spare_wh: 1), "state", 5s)
  only_script = request([Job { ..jobs[3], needs: [] }], spare_wh: 99)
  run(only_script, "state", 5s)
  expect Kernel.resume never called and printed().contains("render is paused and tied to it")

  Kernel.exit(21)
  Kernel.exit(11)
  run(only_script, "state", 5s)
  expect ended().has(10)
}

test "whichever jobs a later list keeps, those in its plan run, and no script is freed early" {
  jobs = start_members()
  run(request(jobs, spare_wh: 1), "state", 5s)
  included = [0, 1, 2, 3].filter(_ => each(true, false))
  later = included.map(job => {
    Job { ..jobs[job], needs: jobs[job].needs.filter_map(need => included.find(need)) }
  })

  var watch = begin_run(request(later, spare_wh: 99)) catch :tied(_, _) { return }
  expect revise_now(edit watch) is some(revision)
    and revision.warnings.is_empty()
    and revision.choice.plan.chosen.all(job => not stopped().has(later[job].pid))
  expect power_back("state") and stopped().is_empty()
  expect Kernel.signals.filter(is_unsafe) == []
}

type Twist =
  | owner_stops(Member)
  | owner_resumes(Member)
  | slow_to_stop(Member)
  | refuses_signals(Member)
  | new_run(spare: u8)
  | power_back

type Twists = List<Twist> where it.size <= 10

test "whatever happens, no signal leaves a script free while its job is paused" (twists: Twists) {
  jobs = start_members()
  var watch = begin_run(request(jobs, spare_wh: 1))
  var by_owner = Set<Int>()
  for twist in twists {
    match twist {
      :owner_stops(member) => if Kernel.tasks[member.pid].paused_at is none {
        Kernel.set_state(member.pid, :stopped)

        // This is the gap in rule 3: a stop of one that's still listed is taken for the program's.
        if not listed().has(member.pid) { by_owner.add(member.pid) }
      }
      :owner_resumes(member) => {
        Kernel.set_state(member.pid, :running)
        by_owner.swap_remove(member.pid)
      }
      :slow_to_stop(member) => Kernel.tasks[member.pid].stop_takes = 200ms
      :refuses_signals(member) => Kernel.tasks[member.pid].is_foreign = true
      :new_run(spare) => {
        watch = begin_run(request(jobs, half_watt_hours(Int(spare) % 99))) catch :foreign(_) {
          watch
        }
      }
      :power_back => _ = power_back("state")
    }

    outcome = revise_now(edit watch)
    wait(5s)
    expect Kernel.signals.filter(is_unsafe) == []

    // Unless the system refuses, that care doesn't keep it from following the plan.
    if outcome is some(revision) and not Kernel.tasks.any((_, task) => task.is_foreign) {
      for member in Member.all {
        expect stopped().has(member.pid) == not revision.choice.plan.chosen.has(member.job)
      }
    }
  }

  for _, edit task in Kernel.tasks { task.is_foreign = false }
  expect power_back("state") and stopped() == by_owner.keys().sorted()
  expect Kernel.signals.filter(is_unsafe) == []
}
