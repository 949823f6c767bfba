import sim
import system { FakeDisk, FakeStdout }
import unix { FakeStderr }
import ./energy { Supply }
import ./fake_kernel { FakeKernel, FakeTask, Signal, ended, stopped }
import ./jobs { Job, Pid }
import ./kernel { Kernel, State }
import ./ledger { listed }
import ./plan { Worth }

with Fs, Disk, FileInfo, FileControl = FakeDisk.new(),
  Kernel = FakeKernel {},
  Stdout = FakeStdout.new(),
  Stderr = FakeStderr.new()

// What a job is measured by.
type Measure =
  | file   // /data/PID
  | reads  // a folder with the job's name
  | guess  // one that's exactly right

// Starts a job in a session of its own. It has kept one core busy for `age`, and has `left` to go.
fn start(
  name: Str,
  pid: Pid,
  worth: Worth,
  left: Duration,
  needs: [Size] = [],
  measure: Measure = :file,
  age: Duration = 100s,
) -> Job {
  Kernel.catch_up()
  Kernel.tasks[pid] = FakeTask {
    group: pid,
    session: pid,
    start_ticks: (Kernel.uptime - age).ms() / 10,
    done: age,
    cpu: age,
    total: age + left,
    has_input: measure is not :guess,
  }

  job = Job { name, pid, worth, needs }
  match measure {
    :file => job
    :guess => Job { ..job, guess: left }
    :reads => {
      Kernel.folders[name] = (age + left).micros()
      Job { ..job, reads: [name] }
    }
  }
}

type WattHours = Decimal(3)

// The drawn tests count their spare energy in these.
fn half_watt_hours(count: Int) -> WattHours { WattHours.units(500 * count) }

// Being on takes 30 Wh an hour, and each busy core takes 10 more.
fn request(jobs: [Job], spare_wh: WattHours = 45, own_pid: Int = 99) -> Request {
  supply = Supply { stored: 15_000 + spare_wh.units, reserve: 15_000, idle: 30, per_core: 10 }
  Request { supply, jobs, list_age: 0s, own_pid }
}

fn printed() -> Text { Stdout.out.utf8_lossy() }

test "the plan says why each job must wait, and signals nothing" {
  sim.set_max_delay(0ms)
  jobs = [
    start("export", 10, 0, 5m),
    start("upload", 11, 9, 5m, needs: [0]),
    start("render", 12, 20, 2h),
    start("mail", 13, 5, 1m, needs: [2]),
    start("index", 14, 0, 1m),
    start("editor", 15, 1, 1m),
    start("mystery", 16, 1, 1m),
    start("quick", 17, 1, 1s),
    Job { name: "typo", pid: 18, worth: 1 },
  ]

  Kernel.set_state(15, :stopped)
  Kernel.tasks[16] = FakeTask { has_input: false }
  show_plan(request(jobs, spare_wh: 14), "state")

  // The plan has 298 s of a core for each job, and the idle draw for one and then the other.
  expect printed() == """
    After 2s, the battery is about 13.946 Wh above the reserve of 15.000 Wh.
    JOB      PLAN      WORTH  TIME LEFT  NOTE
    export   run           0     4m 58s  25% through /data/10
    upload   run           9     4m 58s  25% through /data/11
    render   wait         20     1h 59m  short by 67.689 Wh
    mail     wait          5        58s  needs render
    index    wait          0        58s  no job in the plan needs it
    editor   wait          1             someone else stopped it, so it won't be resumed
    mystery  wait          1             no input position to go by: give it minutes_left
    quick    finished      1
    typo     finished      1             no process has pid 18
    The plan is worth 9, and costs about 6.623 Wh.

    """
  expect Kernel.stop never called and Kernel.resume never called
}

test "a note gives the input as it was written, if that's why there's no estimate" {
  jobs = [
    Job { ..start("typo", 10, 1, 1m), input: "./ata//10" },
    Job { ..start("guessed", 11, 1, 1m), input: "nothing", guess: 1m },
    Job { ..start("late", 12, 1, 1m), input: "12" },
  ]

  // This one opens its input too late to be measured yet.
  Kernel.tasks[12].has_input = false
  _ = tasks.all(
    () => show_plan(request(jobs, spare_wh: 14), "state"),
    () => {
      wait(1.4s)
      Kernel.tasks[12].has_input = true
    },
  )

  expect printed().contains("it isn't partway through ./ata//10:")
  expect printed().count("partway") == 1 and printed().contains("no input position to go by")
}

test "a note tells the owner's guess from a last estimate" {
  jobs = [
    Job { ..start("closed", 10, 1, 1m), input: "10", guess: 1h },
    Job { ..start("guessed", 11, 1, 1m), guess: 1m },
  ]

  plan_during(request(jobs, spare_wh: 14), () => {
    wait(1.2s)
    Kernel.tasks[10].has_input = false
  })

  expect row_of("closed").ends_with("by its last estimate")
  expect row_of("guessed").ends_with("by a guess")
}

fn plan_during(asked: Request, story: concurrent fn()) {
  _ = tasks.all(() => show_plan(asked, "state"), story)
}

// The job's row in the latest plan.
fn row_of(job: Str) -> Text {
  printed().lines().last_where(line => line.starts_with("{job} ")) else ""
}

fn wait(time: Duration) { _ = tasks.sleep(time) }

// Keeps watch while the rest of the story happens, and waits for both to end.
fn watch_during(asked: Request, story: concurrent fn()) {
  _ = tasks.all(() => run(asked, "state", 5s), story)
}

test "it finishes what fits, and the rest waits until the power is back" {
  jobs = [
    start("export", 10, 0, 1m),
    start("upload", 11, 9, 2m, needs: [0]),
    start("render", 12, 20, 2h),
    start("editor", 13, 1, 1m),
  ]

  Kernel.tasks[20] = FakeTask { parent: 12, has_input: false, forks: 21 }
  Kernel.tasks[50] = FakeTask {}  // This isn't a job.
  Kernel.set_state(13, :stopped)
  run(request(jobs, spare_wh: 6), "state", 5s)
  expect ended() == [10, 11] and stopped() == [12, 13, 20, 21]
  expect printed()
    .ends_with("There's nothing to run.\n\nPaused until `finish power-back`: render\n")
  expect printed().count("JOB") == 3  // The plan is printed only when it changes.

  expect power_back("state") and stopped() == [13]
  expect printed().ends_with("Resumed: render\n")
  expect power_back("state") and printed().ends_with("Nothing was resumed.\n")
}

test "a job that turns out dearer gives way to one that still fits" {
  jobs = [start("render", 10, 9, 4m), start("backup", 11, 1, 3m)]
  watch_during(request(jobs, spare_wh: 3), () => {
    wait(10s)
    expect stopped() == [11]
    Kernel.set_slowdown(10, 5)
    wait(30s)
    expect stopped() == [10]
  })

  expect ended() == [11] and stopped() == [10]
}

test "a paused job is resumed when another ends early" {
  jobs = [start("render", 10, 9, 4m), start("backup", 11, 1, 3m)]
  Kernel.tasks[20] = FakeTask { parent: 11, has_input: false, total: 160s }
  watch_during(request(jobs, spare_wh: 3), () => {
    wait(10s)
    expect stopped() == [11, 20]
    Kernel.set_state(10, :ended)
    wait(6s)
    expect stopped().is_empty()
  })

  expect ended() == [10, 11, 20] and printed().ends_with("Nothing is paused.\n")
}

test "a script isn't paused just as the long job that it was waiting for finishes" {
  Kernel.tasks[10] = FakeTask { parent: 11, total: 160s, cpu: 1h }
  jobs = [
    Job { name: "export", pid: 10, worth: 0, guess: 1m },
    Job { ..start("script", 11, 9, 2m, needs: [0]), guess: 1m },
  ]

  watch_during(request(jobs, spare_wh: 2), () => {
    wait(61s)
    Kernel.reap(10)
  })

  expect ended() == [11]
}

test "a job is paused as soon as one that it needs can't finish" {
  jobs = [start("export", 10, 1, 4m), start("upload", 11, 9, 4m, needs: [0])]
  watch_during(request(jobs, spare_wh: 99), () => {
    wait(10s)
    Kernel.set_state(10, :stopped)
  })

  expect stopped() == [10, 11]
  expect power_back("state") and stopped() == [10]
}

test "with the battery in its reserve, every job is paused" {
  run(request([start("quick", 10, 9, 5s)], spare_wh: -1), "state", 5s)
  expect stopped() == [10] and printed().contains("into the reserve")
}

test "an old list doesn't get a stranger paused when the clock has been set back" {
  asked = Request { ..request([start("render", 10, 9, 2h)], spare_wh: 5), list_age: -24h }
  run(asked, "state", 5s) catch watch.Objection(_) {}
  expect stopped().is_empty()
}

test "a process that can't be paused is reported with each plan" {
  jobs = [start("render", 10, 9, 2h), start("backup", 11, 1, 1m)]
  Kernel.tasks[20] = FakeTask { parent: 10, is_foreign: true, total: 1h }
  run(request(jobs, spare_wh: 5), "state", 5s)
  expect stopped() == [10]
  expect Stderr.bytes.utf8_lossy().count("wouldn't pause every process of job render")
    == printed().count("JOB")
}

test "power-back reports a job that it couldn't resume, and can be tried again" {
  run(request([start("render", 10, 9, 2h)], spare_wh: 5), "state", 5s)
  Kernel.resume.answer_next(:refused)
  expect not power_back("state") and Stderr.bytes.contains("wouldn't resume")
  expect power_back("state") and stopped().is_empty()
}

test "a second run takes over, and can resume what the first paused" {
  jobs = [start("render", 10, 9, 4m), start("backup", 11, 1, 3m)]
  watch_during(request(jobs, spare_wh: 3), () => {
    wait(10s)
    expect stopped() == [11]
    run(request(jobs, spare_wh: 50, own_pid: 98), "state", 5s)
  })

  expect ended() == [10, 11] and printed().contains("Another run has taken over.")
}

test "a plan doesn't take a run's pause for someone else's" {
  jobs = [start("render", 10, 9, 4m)]
  watch_during(request(jobs, spare_wh: 1), () => {
    wait(1s)
    show_plan(request(jobs, spare_wh: 50), "state")
  })

  expect printed().contains("render  run")
}

test "a plan is the same whenever a run pauses its jobs, or the power comes back" {
  jobs = [start("render", 10, 9, 4m), start("editor", 11, 1, 1m)]
  Kernel.set_state(11, :stopped)
  delays = [250ms * each(0..12), 1s * each(3, 9)]
  simulate(only: [], () => watch_during(request(jobs, spare_wh: 1), () => {
    _ = tasks.map([0, 1], caller => {
      wait(delays[caller])
      if caller == 0 {
        show_plan(request(jobs, spare_wh: 50), "state")
      } else {
        expect power_back("state")
      }
    })
  }))

  expect printed().contains("The plan is worth 9,")
}

test "whenever the power comes back, nothing is paused afterward" {
  jobs = [start("render", 10, 9, 4m), start("backup", 11, 1, 3m), start("editor", 12, 1, 1m)]
  Kernel.set_state(12, :stopped)
  delay = 2s + 10ms * each(0..16)  // These span the first revision.
  simulate(only: [], () => watch_during(request(jobs, spare_wh: 3), () => {
    wait(delay)
    expect power_back("state") and stopped() == [12]
  }))

  expect stopped() == [12] and printed().contains("The power is back.")
}

test "two runs and two power-backs at once leave stopped only what the owner stopped" {
  jobs = [start("render", 10, 9, 4m), start("backup", 11, 1, 3m), start("editor", 12, 1, 1m)]
  Kernel.set_state(12, :stopped)
  delay = 10s + 20ms * each(0..8)  // These span the second run's first revision.
  simulate(only: [], () => watch_during(request(jobs, spare_wh: 3), () => {
    _ = tasks.map([0, 1, 2], caller => {
      if caller == 0 {
        // With less to spare, it swaps the job that runs for the one that waits.
        wait(8s)
        run(request(jobs, spare_wh: 2.2, own_pid: 98), "state", 5s)
      } else {
        wait(delay)
        expect power_back("state") and stopped() == [12]
      }
    })
  }))

  expect stopped() == [12] and listed().is_empty()
}

test "a job that's killed while it's paused holds back those that need it, even in a later run" {
  jobs = [start("export", 10, 1, 2h), start("upload", 11, 9, 1m, needs: [0])]
  run(request(jobs, spare_wh: 5), "state", 5s)
  Kernel.set_state(10, :ended)
  run(request(jobs, spare_wh: 500), "state", 5s)
  expect stopped() == [11] and printed().contains("export  killed")
}

test "a killed job doesn't become a finished one by being renamed" {
  jobs = [start("exprot", 10, 1, 2h), start("upload", 11, 9, 1m, needs: [0])]
  run(request(jobs, spare_wh: 5), "state", 5s)
  Kernel.set_state(10, :ended)
  run(request([Job { ..jobs[0], name: "export" }, jobs[1]], spare_wh: 500), "state", 5s)
  expect stopped() == [11] and printed().contains("export  killed")
}

test "a job that was resumed by hand and paused again isn't taken to be quicker than it is" {
  jobs = [start("render", 10, 9, 2h)]
  run(request(jobs, spare_wh: 28), "state", 5s)
  Kernel.set_state(10, :running)
  wait(1h)

  // The hour that's left takes 40 Wh.
  for _ in 0..2 { run(request(jobs, spare_wh: 28), "state", 5s) }
  expect Kernel.resume never called
}

test "nothing is paused again after a power-back that couldn't be saved" {
  jobs = [start("render", 10, 9, 2h), start("index", 11, 1, 2h)]
  var watch = take_charge(request(jobs, spare_wh: 5), "state")
  _ = revise(edit watch, "state", 99)
  expect stopped() == [10, 11]

  // With one process still paused, the file has to be rewritten, and can't just be removed.
  Fs.free_bytes = 0
  Kernel.resume.answer_next(:refused)
  expect power_back("state") fails io.Error { reason: :full, .. }
  expect stopped() == [11]

  expect revise(edit watch, "state", 99) fails io.Error { reason: :full, .. }
  expect stopped() == [11]
  expect power_back("state") and stopped().is_empty()
}

test "a worthless job is paused once the job that needed it has ended" {
  jobs = [start("export", 10, 0, 8s), start("upload", 11, 1, 5s, needs: [0])]
  run(request(jobs, spare_wh: 1), "state", 5s)
  expect ended() == [11] and stopped() == [10]
}

data Drawn { worth: u8, seconds: u8, need: u8?, is_stopped: Bool }
type Household = List<Drawn> where it.size <= 5

test "steady jobs never run without their needs, or touch the reserve" (
  drawn: Household,
  spare: u8,
) {
  sim.set_max_delay(0ms)
  var jobs = List<Job>()
  for index, job in drawn {
    needs: List<Size> = if job.need is some(need) and index > 0 { [Int(need) % index] } else { [] }
    jobs.push(start("j{index}", 10 + index, job.worth, 1s * (Int(job.seconds) + 5), needs))
    if job.is_stopped { Kernel.set_state(10 + index, :stopped) }
  }

  by_owner = stopped()
  spare_wh = half_watt_hours(1 + Int(spare) % 12)
  watch_during(request(jobs, spare_wh), () => {
    wait(2.5s)
    while not Kernel.pids_that_are(:running).is_empty() {
      expect jobs.all(job => {
        not Kernel.pids_that_are(:running).has(job.pid)
          or job.needs.all(need => not stopped().has(jobs[need].pid))
      })

      wait(1s)
    }
  })

  // It sees that the last job has ended up to 5 s late. A unit is 3,600 watt-milliseconds.
  time_on = Kernel.uptime - 100s - 5s
  expect (30 * time_on.ms() + 10 * Kernel.busy.ms()) / 3600 <= spare_wh.units
  expect Kernel.pids_that_are(:running).is_empty()
  expect power_back("state") and stopped() == by_owner
}

// Each process of a small machine, and the position of the job that it belongs to.
table Actor | pid: Pid | parent: Int | job: Size? {
  shell     | 9        | 1           | none
  export    | 10       | 9           | 0
  encoder   | 20       | 10          | 0
  upload    | 11       | 9           | 1
  backup    | 12       | 10          | 2  // It descends from another job.
  packer    | 22       | 12          | 2
  player    | 30       | 9           | none
}

type Event =
  | owner_stops(Actor)
  | owner_resumes(Actor)
  | slows(Actor)
  | new_run(spare: u8)
  | power_back

type Story = List<Event> where it.size <= 12

fn state_of(actor: Actor) -> State { Kernel.tasks[actor.pid].state }

test "whatever the owner does, just the jobs outside the plan are paused and listed" (
  story: Story,
) {
  for actor in Actor.all {
    Kernel.tasks[actor.pid] = FakeTask { parent: actor.parent, total: 100s + 10m }
  }

  jobs = [
    Job { name: "export", pid: 10, worth: 1 },
    Job { name: "upload", pid: 11, worth: 9, needs: [0] },
    Job { name: "backup", pid: 12, worth: 3 },
  ]

  var watch = take_charge(request(jobs, spare_wh: 8), "state")
  var by_owner = Set<Int>(), is_power_back = false
  for event in story {
    match event {
      :owner_stops(actor) => if state_of(actor) is :running {
        Kernel.set_state(actor.pid, :stopped)
        by_owner.add(actor.pid)
      }
      :owner_resumes(actor) => {
        Kernel.set_state(actor.pid, :running)
        by_owner.swap_remove(actor.pid)
      }
      :slows(actor) => Kernel.set_slowdown(actor.pid, 20)
      :new_run(spare) => {
        watch = take_charge(request(jobs, half_watt_hours(Int(spare) % 40)), "state")
        is_power_back = false
      }
      :power_back => {
        expect power_back("state")
        is_power_back = true
      }
    }

    wait(5s)
    outcome = revise(edit watch, "state", 99)
    expect (outcome is :revised(_)) == not is_power_back
    for actor in Actor.all {
      must_wait = outcome is :revised(revision)
        and actor.job is some(job)
        and not revision.choice.plan.chosen.has(job)
      expect (state_of(actor) is :stopped) == (must_wait or by_owner.has(actor.pid))
      expect listed().has(actor.pid) == (must_wait and not by_owner.has(actor.pid))
      if by_owner.has(actor.pid) and actor.job is not none { expect must_wait or is_power_back }
    }

    if state_of(:export) is :stopped and not is_power_back { expect state_of(:upload) is :stopped }
  }
}

type Placement = with_parent | in_pipeline | own_group | own_session
data Spawn { parent: u8, placement: Placement, has_exited: Bool, is_listed: Bool, needs: u8 }
type Terminal = List<Spawn> where it.size <= 7

// Starts these processes below a shell with pid 9, and returns the jobs that are listed.
fn spawn_all(spawns: [Spawn]) -> List<Job> {
  Kernel.tasks[9] = FakeTask { group: 9, session: 9 }
  for index, spawn in spawns {
    pid = 10 + index
    parent = pid - 1 - Int(spawn.parent) % (index + 1)
    above = Kernel.tasks[parent]
    previous = Kernel.tasks[pid - 1]
    group = match spawn.placement {
      :in_pipeline if previous.session == above.session => previous.group
      :with_parent | :in_pipeline => above.group
      :own_group | :own_session => pid
    }

    session = if spawn.placement is :own_session { pid } else { above.session }
    Kernel.tasks[pid] = FakeTask { parent, group, session, start_ticks: index }
  }

  // The youngest come first, so that a script can need what it started.
  var jobs = List<Job>()
  for index, spawn in reverse spawns {
    if spawn.has_exited {
      Kernel.exit(10 + index)
    } else if spawn.is_listed {
      var needs = List<Size>()
      for need in 0..jobs.size {
        if ((Int(spawn.needs) >> need) & 1) == 0 { needs.push(need) }
      }

      jobs.push(Job { name: "j{10 + index}", pid: 10 + index, worth: 1, needs })
    }
  }

  jobs
}

fn has_parent_in_another_group(task: FakeTask) -> Bool {
  Kernel.tasks.get(task.parent) is some(parent)
    and parent.session == task.session
    and parent.group != task.group
}

// The listed job that a process belongs to.
fn job_of(pid: Int, jobs: [Job]) -> Job? {
  jobs.first_where(job => job.pid == pid) else job_of((try Kernel.tasks.get(pid)).parent, jobs)
}

// A slow model of which lists are refused, by the rules on anchors in NOTES.md. It returns the
// first job that's tied to a script that doesn't need it, and the oldest anchor of its group.
fn first_tied(jobs: [Job]) -> (Text, Int)? {
  for index, job in jobs {
    anchors = Kernel.pids_that_are(:running).filter(pid => {
      Kernel.tasks[pid].group == Kernel.tasks[job.pid].group
        and has_parent_in_another_group(Kernel.tasks[pid])
    })

    if anchors.is_empty() or anchors.has(job.pid) { continue }
    if not anchors.any(pid => job_of(pid, jobs) is some(owner) and owner.needs.has(index)) {
      return (job.name, anchors[0])
    }
  }

  none
}

test "however jobs were started, none is lost when the scripts around it exit" (spawns: Terminal) {
  jobs = spawn_all(spawns)
  tied = first_tied(jobs)
  var refusal = ""
  run(request(jobs, spare_wh: 1), "state", 5s) catch watch.Objection(e) { refusal = "{e}" }
  paused = stopped()

  // A process that has put a child in another group stands for a shell, and stays open.
  for pid in Kernel.pids_that_are(:running) {
    is_shell =
      Kernel.tasks.any((_, task) => task.parent == pid and has_parent_in_another_group(task))
    if not is_shell { Kernel.exit(pid) }
  }

  expect stopped() == paused
  if tied is some((name, script)) {
    expect refusal.contains("job {name} ") and refusal.contains("pid {script}")
    expect paused.is_empty()
  } else {
    expect refusal == "" and paused.all(pid => job_of(pid, jobs) is not none)
    expect jobs.all(job => paused.has(job.pid))
  }
}

test "of all the ways to start and list three processes, just the lists with a stray tie are refused" {
  sim.set_max_delay(0ms)
  needs: u8 = each(0, 1, 2, 3)
  parents: [u8] = [0, each(0, 1), each(0, 1, 2)]
  for placements in 0..64 {
    for listed in 0..8 {
      Kernel.tasks.clear()
      jobs = spawn_all(List.filled_by(3, index => Spawn {
        parent: parents[index],
        placement: Placement.all[(placements >> (2 * index)) & 3],
        has_exited: false,
        is_listed: ((listed >> index) & 1) == 1,
        needs,
      }))

      var refusal: (Text, Int)? = none
      _ = Watch.begin(request(jobs, spare_wh: 1), []) catch :tied(name, script) {
        refusal = (name, script)
      }

      expect refusal == first_tied(jobs)
    }
  }
}

// A script that was typed at a shell has started render and backup, which are returned before it.
fn script_jobs(render_left: Duration = 2h) -> List<Job> {
  Kernel.tasks[9] = FakeTask { group: 9 }
  Kernel.tasks[10] = FakeTask { parent: 9, group: 10, total: 100s + 1m }
  Kernel.tasks[11] = FakeTask { parent: 10, group: 10, total: 100s + render_left }
  Kernel.tasks[12] = FakeTask { parent: 10, group: 10, total: 100s + 1m }
  [
    Job { name: "render", pid: 11, worth: 8 },
    Job { name: "backup", pid: 12, worth: 3 },
    Job { name: "script", pid: 10, worth: 0, needs: [0, 1] },
  ]
}

test "a list with a tied job signals nothing, and leaves an earlier run in charge" {
  _ = take_charge(request([start("other", 20, 1, 2h)], spare_wh: 5), "state")
  asked = request(script_jobs()[..2], spare_wh: 5, own_pid: 98)
  expect run(asked, "state", 5s) fails watch.Objection.tied("render", 10)
  expect show_plan(asked, "state") fails watch.Objection.tied("render", 10)
  expect Kernel.stop never called and Kernel.resume never called
  expect Ledger.open("state").watcher() == 99
}

test "a script that needs a tied job only by way of another doesn't get it accepted" {
  jobs = script_jobs()
  asked = request([jobs[0], Job { ..jobs[1], needs: [0] }, Job { ..jobs[2], needs: [1] }], 5)
  expect run(asked, "state", 5s) fails watch.Objection.tied("render", 10)
}

test "a script is paused before the job that's tied to it, and resumed after it" {
  run(request(script_jobs(), spare_wh: 5), "state", 5s)
  expect ended() == [12] and power_back("state")
  expect Kernel.stop.calls.map(call => Int(call.args.id.pid)) == [10, 11]
  expect Kernel.resume.calls.map(call => Int(call.args.id.pid)) == [11, 10]
}

// Each process of a machine that has two scripts, with its job's position and that job's script.
table Member | pid: Pid | parent: Int | group: Int | job: Size | tied_to: Int? {
  script     | 10       | 9           | 10         | 3         | none
  render     | 11       | 1           | 10         | 0         | 10  // The inner script that started it has exited.
  encoder    | 21       | 11          | 10         | 0         | 10
  backup     | 12       | 10          | 10         | 2         | 10
  wrapper    | 22       | 12          | 22         | 2         | 10  // It's part of a tied job, and is a script too.
  packer     | 13       | 22          | 22         | 1         | 22
}

type Twist =
  | owner_stops(Member)
  | owner_resumes(Member)
  | slow_to_stop(Member)
  | refuses_signals(Member)
  | new_run(spare: u8)
  | power_back

type Twists = List<Twist> where it.size <= 10

fn start_members() -> List<Job> {
  Kernel.tasks[9] = FakeTask { group: 9 }
  for member in Member.all {
    Kernel.tasks[member.pid] = FakeTask {
      parent: member.parent,
      group: member.group,
      total: 100s + 10m,
    }
  }

  [
    Job { name: "render", pid: 11, worth: 8 },
    Job { name: "packer", pid: 13, worth: 1 },
    Job { name: "backup", pid: 12, worth: 3, needs: [1] },
    Job { name: "script", pid: 10, worth: 1, needs: [0, 2] },
  ]
}

// Whether this signal left a script free to run while the program had a job of its paused.
fn is_unsafe(signal: Signal) -> Bool {
  Member.all.any(member => {
    script = member.tied_to else return false
    if signal.is_stop {
      signal.pid == member.pid and signal.running.has(script)
    } else {
      signal.pid == script and signal.paused.has(member.pid)
    }
  })
}

test "whatever happens, no signal leaves a script free while its job is paused" (twists: Twists) {
  jobs = start_members()
  var watch = take_charge(request(jobs, spare_wh: 1), "state")
  var by_owner = Set<Int>()
  for twist in twists {
    match twist {
      :owner_stops(member) => if Kernel.tasks[member.pid].paused_at is none {
        Kernel.set_state(member.pid, :stopped)

        // This is the gap in rule 3: a stop of one that's still listed is taken for the program's.
        if not listed().has(member.pid) { by_owner.add(member.pid) }
      }
      :owner_resumes(member) => {
        Kernel.set_state(member.pid, :running)
        by_owner.swap_remove(member.pid)
      }
      :slow_to_stop(member) => Kernel.tasks[member.pid].stop_takes = 200ms
      :refuses_signals(member) => Kernel.tasks[member.pid].is_foreign = true
      :new_run(spare) => {
        watch = take_charge(
          request(jobs, half_watt_hours(Int(spare) % 99)),
          "state",
        ) catch :foreign(_) {
          watch
        }
      }
      :power_back => _ = power_back("state")
    }

    outcome = revise(edit watch, "state", 99)
    wait(5s)
    expect Kernel.signals.filter(is_unsafe) == []

    // Unless the system refuses, that care doesn't keep it from following the plan.
    if outcome is :revised(revision) and not Kernel.tasks.any((_, task) => task.is_foreign) {
      for member in Member.all {
        expect stopped().has(member.pid) == not revision.choice.plan.chosen.has(member.job)
      }
    }
  }

  for _, edit task in Kernel.tasks { task.is_foreign = false }
  expect power_back("state") and stopped() == by_owner.keys().sorted()
  expect Kernel.signals.filter(is_unsafe) == []
}

test "a tied job is left running if its script won't stop" {
  jobs = script_jobs()
  if each(true, false) {
    Kernel.stop.answer_next(:refused)
  } else {
    Kernel.tasks[10].stop_takes = 1h
  }

  var watch = take_charge(request(jobs, spare_wh: 5), "state")
  expect revise(edit watch, "state", 99) is :revised(revision)
    and revision.warnings.has("job render is left running, since its script isn't stopped")
  expect stopped().is_empty()
}

test "a job isn't paused once its script has left it tied to an anchor that isn't listed" {
  jobs = script_jobs()
  Kernel.tasks[13] = FakeTask { parent: 9, group: 10 }  // The script's output is piped to this.
  var watch = take_charge(request(jobs, spare_wh: 5), "state")
  Kernel.exit(10)
  _ = revise(edit watch, "state", 99)
  expect stopped().is_empty()

  Kernel.exit(13)
  _ = revise(edit watch, "state", 99)
  expect stopped() == [11]
}

test "a script is left paused for as long as its job can't be resumed" {
  run(request(script_jobs(), spare_wh: 5), "state", 5s)
  Kernel.resume.answer_next(:refused)
  expect not power_back("state") and stopped() == [10, 11]
  expect Stderr.bytes.contains("job script is left paused")
  expect power_back("state") and stopped().is_empty()
}

test "a job that was paused before ties were recorded is still resumed before its script" {
  jobs = script_jobs()
  Kernel.set_state(11, :stopped)
  Fs.write_file(
    "state/paused.json",
    `{"boot":"first","pauses":[{"id":{"pid":11,"start_ticks":0},"job":"render","uptime_ms":100000}]}`,
  )

  run(request(jobs, spare_wh: 5), "state", 5s)
  expect stopped() == [10, 11] and power_back("state")
  expect Kernel.resume.calls.map(call => Int(call.args.id.pid)) == [11, 10]
}

test "scripts that are nested deeply are all paused in one revision" {
  Kernel.tasks[9] = FakeTask { group: 9 }
  var jobs = List<Job>()
  for level in reverse 0..12 {
    pid = 10 + 2 * level
    Kernel.tasks[pid] = FakeTask { parent: pid - 1, group: pid - 1 }
    Kernel.tasks[pid + 1] = FakeTask { parent: pid, group: pid + 1 }
    needs: List<Size> = if jobs.is_empty() { [] } else { [jobs.size - 1] }
    jobs.push(Job { name: "j{level}", pid, worth: 1, needs })
  }

  run(request(jobs, spare_wh: 5), "state", 5s)
  expect Kernel.pids_that_are(:running) == [9]
}

test "a later list can't free a script by leaving out the paused job that's tied to it" {
  jobs = start_members()
  run(request(jobs, spare_wh: 1), "state", 5s)
  only_script = request([Job { ..jobs[3], needs: [] }], spare_wh: 99)
  run(only_script, "state", 5s)
  expect Kernel.resume never called and printed().contains("render is paused and tied to it")

  Kernel.exit(21)
  Kernel.exit(11)
  run(only_script, "state", 5s)
  expect ended().has(10)
}

test "whichever jobs a later list keeps, those in its plan run, and no script is freed early" {
  jobs = start_members()
  run(request(jobs, spare_wh: 1), "state", 5s)
  kept = [0, 1, 2, 3].filter(_ => each(true, false))
  later = kept.map(job => {
    Job { ..jobs[job], needs: jobs[job].needs.filter_map(need => kept.find(need)) }
  })

  var watch = take_charge(request(later, spare_wh: 99), "state") catch :tied(_, _) { return }
  expect revise(edit watch, "state", 99) is :revised(revision)
    and revision.warnings.is_empty()
    and revision.choice.plan.chosen.all(job => not stopped().has(later[job].pid))
  expect power_back("state") and stopped().is_empty()
  expect Kernel.signals.filter(is_unsafe) == []
}

fn warnings() -> List<Text> { Stderr.bytes.utf8_lossy().lines().map(line => "{line}") }

fn go_on_to(pid: Pid, path: Str, inode: Int) {
  Kernel.tasks[pid].path = path
  Kernel.tasks[pid].inode = inode
}

test "a job that goes from one file to another is warned of once" {
  asked = request([start("tar", 10, 1, 1m), start("other", 11, 1, 20s)], spare_wh: 14)
  story_is_planned = each(true, false)
  _ = tasks.all(
    () => if story_is_planned { show_plan(asked, "state") } else { run(asked, "state", 5s) },
    () => for inode in 100..=104 {
      Kernel.tasks[10].has_input = inode != 101  // It's seen between two files.
      go_on_to(10, "/data/{inode}", inode)
      wait(if story_is_planned { 0.6s } else { 6s })
    },
  )

  expect warnings() is [warning] and warning.contains("job tar ") and warning.contains("reads")
}

test "there's no such warning for a renamed file, or a job with an input or a guess" {
  jobs = [
    start("renamed", 10, 1, 1m),
    Job { ..start("named", 11, 1, 1m), input: "11" },
    Job { ..start("guessed", 12, 1, 1m), guess: 1m },
  ]

  plan_during(request(jobs, spare_wh: 14), () => {
    wait(1.2s)
    go_on_to(10, "/data/new", inode: 10)
    go_on_to(11, "/next/11", inode: 21)
    go_on_to(12, "/next/12", inode: 22)
  })

  expect warnings() == []
}

test "a job with reads is measured by its total or not at all, and its note says why" {
  sim.set_max_delay(0ms)
  jobs = [
    start("whole", 10, 1, 100s, measure: :reads),
    Job { ..start("typo", 11, 1, 1m, measure: :reads), reads: ["typo", "gone"] },
    Job { ..start("guessed", 12, 1, 1m, measure: :reads), reads: ["gone"], guess: 1m },
    start("early", 13, 1, 1m, measure: :reads, age: 0s),
    start("past", 14, 1, 1m, measure: :reads),
    start("passing", 15, 1, 1m, measure: :reads),
    Job { name: "ended", pid: 16, worth: 1, reads: ["gone"] },
  ]

  Kernel.set_slowdown(13, 10)
  Kernel.folders["past"] = 100s.micros()
  Kernel.folders["passing"] = 101s.micros()
  show_plan(request(jobs, spare_wh: 14), "state")
  expect printed().lines()[1..9].join("\n") == """
    JOB      PLAN      WORTH  TIME LEFT  NOTE
    whole    run           1     1m 38s  51% through 1 file
    typo     wait          1             there's no total to go by: check its reads, or give it minutes_left
    guessed  run           1        58s  by a guess
    early    wait          1             it has read less than 1 MiB: give it minutes_left
    past     wait          1             it has already read as much as is listed: check its reads, or give it minutes_left
    passing  run           1         1s  by its last estimate
    ended    finished      1             no process has pid 16
    """
  expect warnings() == [
    "finish: job typo has no total: gone: no such file or folder",
    "finish: job guessed has no total: gone: no such file or folder",
  ]
}

test "a run adds up once, warns once, and pauses a job whose folder is too much for the battery" {
  jobs = [
    start("small", 10, 1, 1m, measure: :reads),
    start("large", 11, 1, 2h, measure: :reads),
    Job { ..start("typo", 12, 1, 20s, measure: :reads), reads: ["gone"], guess: 20s },
  ]

  run(request(jobs, spare_wh: 5), "state", 5s)
  expect ended() == [10, 12] and stopped() == [11]
  expect Kernel.add_up.calls.size == 3 and warnings().size == 1 and printed().count("JOB") == 3
}

test "a reader that's found late doesn't make a job look quick" {
  sim.set_max_delay(0ms)
  job = start("data", 10, 1, 1h, measure: :reads)
  Kernel.folders["data"] += 1h.micros()
  Kernel.tasks[20] = FakeTask {
    parent: 10,
    done: 1h,
    slowdown: 1_000_000_000,
    path: "data/b",
    has_input: false,
  }

  plan_during(request([job], spare_wh: 500), () => {
    wait(1.7s)
    Kernel.tasks[20].has_input = true
  })

  expect row_of("data").ends_with("59m 58s  50% through 1 file")
}

fn marked(job: Job) -> Job { Job { ..job, keep_running: true } }

// The rows and totals of a plan for these jobs.
fn plan_for(jobs: [Job]) -> Text {
  sim.set_max_delay(0ms)
  show_plan(request(jobs), "state")
  expect Kernel.stop never called and Kernel.resume never called
  printed().trim().lines()[2..].join("\n")
}

fn upload_and_render() -> (Job, Job) {
  (start("upload", 10, 1, 1h, measure: :guess), start("render", 11, 8, 1h, measure: :guess))
}

test "without a mark, the upload gives way to a job that's worth more" {
  (upload, render) = upload_and_render()
  expect plan_for([upload, render]) == """
    upload  wait      1    59m 58s  short by 5.003 Wh
    render  run       8    59m 58s  by a guess
    The plan is worth 8, and costs about 39.979 Wh.
    """
}

test "a marked job goes into the plan ahead of one that's worth more" {
  (upload, render) = upload_and_render()
  expect plan_for([marked(upload), render]) == """
    upload  run       1    59m 58s  never paused, by a guess
    render  wait      8    59m 58s  short by 5.003 Wh
    The plan is worth 1, and costs about 39.979 Wh.
    """
}

test "the most valuable set that fits alongside a marked job is chosen" {
  jobs = [
    marked(start("upload", 10, 1, 1h, measure: :guess)),
    start("scan", 11, 2, 12m, measure: :guess),
    start("index", 12, 3, 24m, measure: :guess),
  ]

  expect plan_for(jobs) == """
    upload  run       1    59m 58s  never paused, by a guess
    scan    wait      2    11m 58s  short by 1.003 Wh
    index   run       3    23m 58s  by a guess
    The plan is worth 4, and costs about 43.974 Wh.
    """
}

test "several jobs may be marked" {
  jobs = [
    marked(start("upload", 10, 1, 30m, measure: :guess)),
    marked(start("burn", 11, 1, 30m, measure: :guess)),
    start("render", 12, 8, 1h, measure: :guess),
  ]

  expect plan_for(jobs) == """
    upload  run       1    29m 58s  never paused, by a guess
    burn    run       1    29m 58s  never paused, by a guess
    render  wait      8    59m 58s  short by 5.003 Wh
    The plan is worth 2, and costs about 24.974 Wh.
    """
}

test "a run keeps watch over a marked sleep that's worth nothing" {
  sim.set_max_delay(0ms)
  sleep = marked(start("sleep", 10, 0, 10m, measure: :guess))
  Kernel.tasks[10].is_idle = true
  run(request([sleep]), "state", 5s)
  expect printed() == """
    After 2s, the battery is about 44.983 Wh above the reserve of 15.000 Wh.
    JOB    PLAN  WORTH  TIME LEFT  NOTE
    sleep  run       0     9m 58s  never paused, by a guess
    The plan is worth 0, and costs about 4.984 Wh.

    After 10m 02s, the battery is about 39.983 Wh above the reserve of 15.000 Wh.
    JOB    PLAN      WORTH  TIME LEFT  NOTE
    sleep  finished      0
    There's nothing to run.

    Nothing is paused.

    """
}

test "a run pauses no process of a marked job, and resumes another job when that ends early" {
  (upload, render) = upload_and_render()
  Kernel.tasks[20] = FakeTask { parent: 10, group: 10, session: 10, is_idle: true }
  watch_during(request([marked(upload), render]), () => {
    wait(10s)
    expect stopped() == [11]
    Kernel.exit(10)
    wait(5s)
    expect stopped().is_empty() and row_of("upload") == "upload  finished      1"
    expect row_of("render").ends_with("  by a guess")
  })

  expect Kernel.stop.calls.map(call => Int(call.args.id.pid)) == [11]
}

test "a run that takes over resumes a job that's now marked" {
  (upload, render) = upload_and_render()
  Kernel.tasks[20] = FakeTask { parent: 10, group: 10, session: 10, is_idle: true }
  watch_during(request([upload, render]), () => {
    wait(10s)
    expect stopped() == [10, 20]
    watch_during(request([marked(upload), render], own_pid: 98), () => {
      wait(10s)
      expect stopped() == [11]
      expect power_back("state") and printed().ends_with("Resumed: render\n")
    })
  })

  expect stopped().is_empty()
}

fn outside_warning(job: Str) -> Text {
  "finish: job {job} runs outside the plan, and may take the battery into the reserve"
}

test "a marked job that doesn't fit is left out of the plan, and leaves room for nothing" {
  jobs = [
    marked(start("upload", 10, 1, 90m, measure: :guess)),
    start("quick", 11, 8, 6m, measure: :guess),
  ]
  expect plan_for(jobs) == """
    upload  run       1     1h 29m  never paused, short by 15.008 Wh
    quick   wait      8     5m 58s  short by 16.003 Wh
    There's nothing else to run.
    """
  expect warnings() == [outside_warning("upload")]
}

test "a marked job's row says why it's outside the plan, and whether it's running" {
  jobs = [
    marked(Job { ..start("mystery", 10, 1, 1m, measure: :guess), guess: none }),
    marked(start("editor", 11, 1, 1m, measure: :guess)),
    marked(start("upload", 12, 1, 30m, needs: [1], measure: :guess)),
    start("render", 13, 8, 1h, measure: :guess),
    start("quick", 14, 2, 6m, measure: :guess),
  ]

  Kernel.set_state(11, :stopped)
  expect plan_for(jobs) == """
    mystery  run       1             never paused, no input position to go by: give it minutes_left
    editor   wait      1             never paused, someone else stopped it, so it won't be resumed
    upload   run       1    30m 00s  never paused, needs editor
    render   wait      8    59m 58s  short by 1.014 Wh
    quick    run       2     5m 58s  by a guess
    The plan is worth 2, and costs about 3.979 Wh.
    """
  expect warnings() == [outside_warning("mystery"), outside_warning("upload")]
}

test "a run keeps watch over a marked job that doesn't fit, and uses what's left once it ends" {
  jobs = [
    marked(start("upload", 10, 1, 90m, measure: :guess)),
    start("quick", 11, 8, 6m, measure: :guess),
  ]
  watch_during(request(jobs), () => {
    wait(1m)
    expect stopped() == [11] and warnings() == [outside_warning("upload")]
    Kernel.exit(10)
  })

  expect ended() == [10, 11] and printed().ends_with("Nothing is paused.\n")
}

test "a marked job that turns out too dear runs on into the reserve, and that's reported" {
  jobs = [marked(start("upload", 10, 1, 2m)), start("backup", 11, 9, 2m)]
  watch_during(request(jobs, spare_wh: 2.6), () => {
    wait(10s)
    expect stopped().is_empty() and warnings().is_empty()
    Kernel.set_slowdown(10, 5)
    wait(1m)
    expect stopped() == [11] and row_of("upload").contains("never paused, short by")
    expect warnings() == [outside_warning("upload")]
  })

  expect ended() == [10] and printed().contains("into the reserve")
}

test "a marked job is resumed even if it can't be in the plan, but not where the owner stopped it" {
  upload = start("upload", 10, 1, 90m, measure: :guess)
  Kernel.tasks[20] = FakeTask { parent: 10, group: 10, session: 10 }
  Kernel.set_state(20, :stopped)
  run(request([upload]), "state", 5s)
  expect stopped() == [10, 20]

  // It isn't waited for either.
  run(request([marked(upload)]), "state", 5s)
  expect stopped() == [20] and ended().is_empty() and printed().ends_with("Nothing is paused.\n")
}

test "a marked script is resumed after the jobs that are tied to it, even if they don't fit" {
  jobs = script_jobs()
  run(request(jobs, spare_wh: 0.5), "state", 5s)
  expect stopped() == [10, 11, 12]

  var watch = take_charge(request([jobs[0], jobs[1], marked(jobs[2])], spare_wh: 0.5), "state")
  expect revise(edit watch, "state", 99) is :revised(revision)
    and revision.choice.plan.chosen.is_empty()
    and revision.warnings.map(line => "finish: {line}")
      == jobs.map(job => outside_warning(job.name))
  expect stopped().is_empty() and Kernel.resume.calls.last()?.args.id.pid == 10
}

test "a marked job keeps its need from being paused, but not its script" {
  other = start("other", 20, 1, 2h)
  jobs = script_jobs()
  render = marked(Job { ..jobs[0], needs: [0] })
  asked = request([other, render, jobs[1], Job { ..jobs[2], needs: [1, 2] }], spare_wh: 5)
  var watch = take_charge(asked, "state")
  _ = revise(edit watch, "state", 99)
  expect stopped() == [10, 12]
}

test "a mark doesn't free a script while a paused job that the list leaves out is tied to it" {
  jobs = start_members()
  run(request(jobs, spare_wh: 1), "state", 5s)
  run(request([marked(Job { ..jobs[3], needs: [] })], spare_wh: 99), "state", 5s)
  expect stopped() == [10, 11, 21]  // The script's own descendants are resumed.
  expect row_of("script").starts_with("script  wait")
    and row_of("script").contains("never paused, render is paused and tied to it")
}

// Marks each of these jobs whose bit is set in `marks`, and no other.
fn with_marks(jobs: [Job], marks: Int) -> List<Job> {
  List.filled_by(jobs.size, at => Job { ..jobs[at], keep_running: ((marks >> at) & 1) == 1 })
}

test "however two runs mark the jobs, just the right ones are paused, and no script is freed early" {
  sim.set_max_delay(0ms)
  earlier_marks = each(0, 1, 2, 4, 8)
  spare_wh: WattHours = each(1, 8, 15, 99)
  for later_marks in 0..16 {
    jobs = start_members()
    for marks in [earlier_marks, later_marks] {
      asked = request(with_marks(jobs, marks), spare_wh)
      Kernel.signals.clear()
      var watch = take_charge(asked, "state")
      :revised(revision) = revise(edit watch, "state", 99) else panic("it's in charge")

      // Every job is tied to `script`, directly or not, and `packer` is tied to `backup` too.
      for member in Member.all {
        is_kept = asked.jobs[member.job].keep_running
          or asked.jobs[3].keep_running
          or (member is :packer and asked.jobs[2].keep_running)
        expect stopped().has(member.pid)
          == not (is_kept or revision.choice.plan.chosen.has(member.job))
        expect not (is_kept and Kernel.signals.any(sent => sent.is_stop and sent.pid == member.pid))
      }

      expect Kernel.signals.filter(is_unsafe) == []
    }

    expect power_back("state") and stopped().is_empty()
  }
}

type Keystroke = fg(job: u8) | bg(job: u8) | new_run(spare: u8, marks: u8) | power_back
type Session = List<Keystroke> where it.size <= 12

test "however jobs go to and from the foreground, none is paused there, or said to be" (
  session: Session,
) {
  // Each job has a terminal of its own, and a child in another group, which `fg` doesn't resume.
  jobs = List.filled_by(3, at => start("j{at}", 10 + at, 1 + at, 20m, measure: :guess))
  for job in jobs {
    Kernel.tasks[job.pid + 10] = FakeTask { parent: job.pid, group: job.pid + 10, session: job.pid }
  }

  var watch = take_charge(request(jobs, spare_wh: 20), "state")
  for keystroke in session {
    match keystroke {
      :fg(job) | :bg(job) => {
        pid = 10 + Int(job) % 3
        Kernel.tasks[pid].is_foreground = keystroke is :fg(_)
        Kernel.set_state(pid, :running)
      }
      :new_run(spare, marks) => {
        asked = request(with_marks(jobs, marks), half_watt_hours(spare))
        must_refuse =
          asked.jobs.any(job => Kernel.tasks[job.pid].is_foreground and not job.keep_running)
        var refusal = ""
        watch = take_charge(asked, "state") catch watch.Objection(e) {
          refusal = "{e}"
          watch
        }

        expect refusal.contains("foreground") == must_refuse
      }
      :power_back => expect power_back("state")
    }

    wait(5s)
    :revised(revision) = revise(edit watch, "state", 99) else continue
    verdicts = report.verdicts(watch, revision.choice.plan)
    for at, tracked in watch.jobs {
      pid = tracked.job.pid
      is_foreground = Kernel.tasks[pid].is_foreground
      must_wait =
        not (is_foreground or tracked.job.keep_running or revision.choice.plan.chosen.has(at))
      for process in [pid, pid + 10] {
        expect stopped().has(process) == must_wait and listed().has(process) == must_wait
      }

      expect (verdicts[at] is :wait) == must_wait
      expect revision.warnings.any(line => line.contains("j{at} ") and line.contains("foreground"))
        == (is_foreground and not tracked.job.keep_running)
    }
  }
}

test "a list with a foreground job is refused for that, even if it's tied to a script too" {
  _ = take_charge(request([start("other", 20, 1, 2h)], spare_wh: 5), "state")
  jobs = script_jobs()
  for pid in 10..=12 { Kernel.tasks[pid].is_foreground = true }
  asked = request(jobs[..each(1, 3)], spare_wh: 5, own_pid: 98)
  expect run(asked, "state", 5s) fails watch.Objection.in_foreground("render")
  expect show_plan(asked, "state") fails watch.Objection.in_foreground("render")
  expect Kernel.stop never called and Ledger.open("state").watcher() == 99

  // Those that are treated as marked are accepted.
  expect show_plan(request([jobs[0], jobs[1], marked(jobs[2])], spare_wh: 500), "state") succeeds
  expect warnings() == []
}

test "a job that comes to the foreground between the plan and the pause is left running" {
  var watch = take_charge(request([start("render", 10, 9, 2h)], spare_wh: 5), "state")
  Kernel.snapshot.answer_next(:ok(kernel.take_snapshot()))
  Kernel.tasks[10].is_foreground = true
  expect revise(edit watch, "state", 99) is :revised(revision)
    and revision.warnings
      == ["job render is left running, since it's in the foreground of a terminal"]
  expect Kernel.stop never called
}

test "the job that feeds a marked one runs on, even though they don't fit" {
  jobs = [
    start("tar", 10, 0, 50m, measure: :guess),
    marked(start("upload", 11, 1, 50m, needs: [0], measure: :guess)),
    start("save", 12, 9, 1m, measure: :guess),
  ]

  for _, edit task in Kernel.tasks { task.is_idle = true }
  watch_during(request(jobs), () => {
    wait(1m)
    expect stopped() == [12]
    expect row_of("tar").starts_with("tar     run") and row_of("upload").starts_with("upload  run")
    expect warnings().has(outside_warning("upload"))
    expect power_back("state")
  })
}

test "a marked job's needs are resumed, even if it has no estimate, but aren't called never paused" {
  dump = start("dump", 10, 0, 1m, measure: :guess)
  zip = start("zip", 11, 0, 1m, needs: [0], measure: :guess)
  upload = Job { ..start("upload", 12, 1, 1m, needs: [1], measure: :guess), guess: none }
  run(request([dump, zip, upload]), "state", 5s)
  expect stopped() == [10, 11, 12]

  watch_during(request([dump, zip, marked(upload)]), () => {
    wait(3s)
    expect stopped().is_empty()
    for name in ["dump", "zip", "upload"] {
      expect row_of(name).words().get(1) == "run"
      expect row_of(name).contains("never paused") == (name == "upload")
    }
  })
}

type Estimated = short | long | not_at_all
type Fate = runs | finishes | was_paused | is_stopped
data Link { needs: u8, is_marked: Bool, estimated: Estimated, fate: Fate }
type Links = List<Link> where it.size <= 6

fn depends_on(jobs: [Job], job: Job, need: Size) -> Bool {
  job.needs.any(direct => direct == need or depends_on(jobs, jobs[direct], need))
}

test "whatever a marked job needs is left to run, and the rest follow the plan" (
  links: Links,
  spare: u8,
) {
  var jobs = List<Job>()
  for at, link in links {
    needs =
      List.filled_by(at, need => Size(need)).filter(need => ((Int(link.needs) >> need) & 1) == 1)
    job = start(
      "j{at}",
      10 + at,
      1,
      if link.estimated is :short { 1m } else { 9h },
      needs,
      measure: :guess,
    )
    if link.fate is :is_stopped { Kernel.set_state(job.pid, :stopped) }
    if link.fate is :was_paused {
      run(request([Job { ..job, needs: [] }], spare_wh: 0), "state", 5s)
    }

    guess = if link.estimated is :not_at_all { none } else { job.guess }
    jobs.push(Job { ..job, guess, keep_running: link.is_marked })
  }

  for at, link in links {
    if link.fate is :finishes { Kernel.exit(10 + at) }
  }

  Kernel.signals.clear()
  var watch = take_charge(request(jobs, half_watt_hours(Int(spare) % 20)), "state")
  :revised(revision) = revise(edit watch, "state", 99) else panic("it's in charge")
  for at, job in jobs {
    if links[at].fate is :finishes | :is_stopped { continue }
    is_needed = jobs.any(other => {
      other.keep_running and not ended().has(other.pid) and depends_on(jobs, other, at)
    })

    must_run = job.keep_running or is_needed or revision.choice.plan.chosen.has(at)
    expect stopped().has(job.pid) == not must_run
    expect not (must_run and Kernel.signals.any(sent => sent.is_stop and sent.pid == job.pid))
  }
}

test "after a second pause, the first still isn't taken for running time" {
  sim.set_max_delay(0ms)
  jobs = [start("pack", 10, 1, 1m, age: 0s)]
  wait(2s)
  run(request(jobs, spare_wh: 0), "state", 5s)
  wait(1m)
  expect power_back("state")
  wait(1s)
  run(request(jobs, spare_wh: 0), "state", 5s)
  expect stopped() == [10]

  run(request(jobs, spare_wh: 2), "state", 5s)
  expect printed().contains("pack  run       1        53s") and ended() == [10]
}

// The time that the latest plan gave this job, or none if it gave none.
fn time_left(job: Job) -> Duration? {
  seconds = row_of(job.name).words().list()[3..5].filter_map(word => {
    unit = if word.ends_with("h") {
      3600
    } else if word.ends_with("m") {
      60
    } else if word.ends_with("s") {
      1
    } else {
      return none
    }

    unit * (try word.trim_chars(ascii_set("hms")).to_int())
  })

  if seconds.is_empty() { none } else { 1s * seconds.sum() }
}

fn is_timed_rightly(job: Job) -> Bool {
  time_left(job) is some(time) and (time - truly_left(job)).abs() <= 1s
}

fn truly_left(job: Job) -> Duration {
  Kernel.catch_up()
  task = Kernel.tasks[job.pid]
  (task.total - task.done) * task.slowdown
}

type Turn =
  | pause
  | resume
  | resume_by_hand  // while a run is watching
  | power_back
  | power_back_during_plan
  | wait(seconds: u8)

type Day = List<Turn> where it.size <= 10

test "however often a steady job is paused and resumed, a plan gives it the time that it has left" (
  day: Day,
  is_idle: Bool,
) {
  sim.set_max_delay(0ms)
  jobs = [start("pack", 10, 1, 55m, age: 0s)]
  Kernel.tasks[10].is_idle = is_idle
  wait(5s)
  for turn in day {
    match turn {
      :pause | :resume | :resume_by_hand => {
        var watch =
          take_charge(request(jobs, spare_wh: if turn is :resume { 84 } else { 0 }), "state")
        _ = revise(edit watch, "state", 99)
        if turn is :resume_by_hand {
          wait(1m)
          _ = revise(edit watch, "state", 99)
          Kernel.set_state(10, :running)
        }
      }
      :power_back => expect power_back("state")
      :power_back_during_plan => {
        plan_during(request(jobs), () => {
          wait(400ms)
          expect power_back("state")
        })

        expect is_timed_rightly(jobs[0])
      }
      :wait(seconds) => wait(1s * Int(seconds))
    }

    show_plan(request(jobs), "state")
    expect is_timed_rightly(jobs[0])
  }

  // Only while it's paused is a job's pace taken from its whole life.
  run(request(jobs, spare_wh: 0), "state", 5s)
  show_plan(request(jobs), "state")
  expect is_timed_rightly(jobs[0])
}

test "on a full disk, power-back warns that it can't save the times, and resumes the jobs" {
  run(request([start("render", 10, 9, 2h)], spare_wh: 5), "state", 5s)
  Fs.free_bytes = 0
  expect power_back("state") and stopped().is_empty() and listed().is_empty()
  expect warnings() is [warning] and warning.contains("times can't be saved")
}

test "of twelve jobs that crowd the cores, a few are chosen and finish" {
  Kernel.shares_cores = true
  jobs = List.filled_by(12, at => start("pack{at}", 10 + at, 1, 1m, age: 0s))
  wait(5s)
  if each(false, true) { run(request(jobs, spare_wh: 0), "state", 5s) }
  watch_during(request(jobs, spare_wh: 1.52), () => {
    wait(10s)
    expect 3 <= Kernel.pids_that_are(:running).size <= 5
  })

  expect ended().size >= 3
}

type Few = Int where 0 <= it <= 12
data Crowd { busy: Few, sleepy: Few, marked: Few, unlisted: Few, was_paused: Bool, spare: u16 }

test "in any crowd, a job is timed as it would run in the plan, and the plan is fully charged" (
  crowd: Crowd,
) {
  sim.set_max_delay(0ms)
  Kernel.shares_cores = true
  busy = List.filled_by(crowd.busy, at => start("busy{at}", 100 + at, 1, 5m, age: 0s))
  sleepy = List.filled_by(crowd.sleepy % 3, at => start("sleepy{at}", 200 + at, 1, 5m, age: 0s))
  kept = List.filled_by(crowd.marked, at => marked(start("marked{at}", 300 + at, 1, 5m, age: 0s)))
  for job in sleepy { Kernel.tasks[job.pid].is_idle = true }
  for at in 0..crowd.unlisted { _ = start("unlisted{at}", 400 + at, 1, 1h, age: 0s) }
  jobs = busy + sleepy + kept
  wait(10s)
  if crowd.was_paused { run(request(busy + sleepy, spare_wh: 0), "state", 5s) }

  var watch = take_charge(request(jobs, WattHours.units(crowd.spare)), "state")
  plan = search.choose(watch.problem()).plan
  unpausable = crowd.marked + crowd.unlisted
  for at, job in jobs {
    :measured(estimate) = watch.jobs[at].status else panic("it has an input")
    alone = truly_left(job)

    // A busy job may be charged for sharing with what can't be paused, and with nothing else. It
    // has to be, if it has been seen doing so.
    rivals = if Kernel.tasks[job.pid].is_idle {
      0
    } else {
      unpausable - (if job.keep_running { 1 } else { 0 })
    }

    least = if stopped().has(job.pid) { alone } else { alone * max(1 + rivals, 4) / 4 }
    expect least - 1s <= estimate.left.time <= alone * (4 + rivals) / 4 + 1s
  }

  // The computer is on at least until the cores have got through all of the chosen work.
  var cpu = 0s
  for at in plan.chosen {
    if not Kernel.tasks[jobs[at].pid].is_idle { cpu += truly_left(jobs[at]) - 1s }
  }

  expect plan.cost() >= energy.drawn(10, cpu) + energy.drawn(30, cpu / 4)
}

// Starts render, which sleeps, and a backup that begins to read once render has ended.
fn render_then_backup(render_takes: Duration, backup_takes: Duration) -> List<Job> {
  render = Job { ..start("render", 10, 1, render_takes, age: 0s), guess: render_takes }
  Kernel.tasks[10].is_idle = true
  backup = start("backup", 11, 8, backup_takes, needs: [0], measure: :reads, age: 0s)
  Kernel.tasks[11].waits = render_takes
  [render, Job { ..backup, guess: backup_takes + 15s }]
}

test "a backup that has waited for its need isn't dropped just as its turn comes" {
  run(request(render_then_backup(90s, 1m), spare_wh: 5), "state", 5s)
  expect Kernel.stop never called and ended() == [10, 11]
}

data Waiter {
  has_reads: Bool,
  is_idle: Bool,
  unwatched: u8,    // seconds of the wait that come before the first run
  watched: u8,      // and after
  lag: Few,         // seconds that it takes to notice that its need has finished
  takeover: u8?,    // the revision after which another run takes over
  head_start: Few,  // revisions for which it reads before it's paused
}

test "however a job's wait falls, it's no part of its pace in that run or a later one" (
  waiter: Waiter,
) {
  sim.set_max_delay(0ms)
  unwatched = 1s * Int(waiter.unwatched)
  var jobs = render_then_backup(unwatched + 3s + 1s * Int(waiter.watched), 5m)
  if not waiter.has_reads { jobs[1] = Job { ..jobs[1], reads: [], input: "11" } }
  Kernel.tasks[11].waits += 1s * waiter.lag

  // One that sleeps as it reads has only its guess to show when it began.
  Kernel.tasks[11].is_idle = waiter.is_idle
  jobs[1].guess = if waiter.is_idle { 5m } else { 1m }
  backup = jobs[1]
  wait(unwatched)

  var watch = take_charge(request(jobs), "state"), revisions = 0
  while Kernel.tasks[11].done < 2s + 5s * waiter.head_start {
    _ = revise(edit watch, "state", 99)
    if waiter.takeover.map(at => Int(at) % 32) == revisions {
      watch = take_charge(request(jobs), "state")
      _ = revise(edit watch, "state", 99)
    }

    :measured(estimate) = watch.jobs[1].status else panic("it has a guess")
    if estimate.basis is :place(_) { expect is_near(estimate.left.time, truly_left(backup)) }
    revisions += 1
    wait(5s)
    Kernel.catch_up()
  }

  // Once it's paused, a later run has only its life so far to go by.
  _ = revise(edit watch, "state", 99)
  run(request(jobs, spare_wh: 0), "state", 5s)
  show_plan(request(jobs), "state")
  expect time_left(backup) is some(time) and is_near(time, truly_left(backup))
}

// What a job has read before it passes 1 MiB can make it look up to twice as quick.
fn is_near(estimate: Duration, truth: Duration) -> Bool { truth / 2 <= estimate <= truth + 1s }

test "a job that reads while its need is unfinished isn't taken to be waiting" {
  sim.set_max_delay(0ms)
  jobs = [start("feeder", 10, 1, 1h), start("packer", 11, 1, 10m, needs: [0], measure: :reads)]
  Kernel.tasks[11].is_idle = true

  // The first list may not let it be measured.
  first = each(jobs[1], Job { ..jobs[1], reads: each([], ["typo"]), guess: 10m })
  watch_during(request([jobs[0], first], spare_wh: 500), () => {
    wait(1m)
    expect power_back("state")
  })

  run(request(jobs, spare_wh: 0), "state", 5s)
  show_plan(request(jobs, spare_wh: 500), "state")
  expect is_timed_rightly(jobs[1])
}

test "a later run leaves out the wait of a paused job that has no reads" {
  sim.set_max_delay(0ms)
  var jobs = render_then_backup(90s, 1m)
  jobs[1] = Job { ..jobs[1], reads: [], input: "11", guess: 1m }
  watch_during(request(jobs), () => {
    wait(100s)
    run(request(jobs, spare_wh: 0, own_pid: 98), "state", 5s)
  })

  show_plan(request(jobs), "state")
  expect stopped() == [11] and is_timed_rightly(jobs[1])
}
