// Pauses, crowded cores and waits for needs are all left out of a job's pace.
import sim
import system { FakeDisk, FakeStdout }
import unix { FakeStderr }
import ../energy
import ../fake_kernel { FakeKernel, ended, stopped }
import ../jobs { Job }
import ../kernel { Kernel }
import ../ledger { listed }
import ../outage {
  WattHours, begin_run, marked, plan_during, power_back, printed, request, revise_now, row_of, run,
  show_plan, start, wait, warnings, watch_during,
}
import ../pricing
import ../search

with Fs, Disk, FileInfo, FileControl = FakeDisk.new(),
  Kernel = FakeKernel {},
  Stdout = FakeStdout.new(),
  Stderr = FakeStderr.new()

// The time that the latest plan gave this job, or none if it gave none.
fn time_left(job: Job) -> Duration? {
  seconds = row_of(job.name).words().list()[3..5].filter_map(word => {
    unit = if word.ends_with("h") {
      3600
    } else if word.ends_with("m") {
      60
    } else if word.ends_with("s") {
      1
    } else {
      return none
    }

    unit * (try word.trim_chars(ascii_set("hms")).to_int())
  })

  if seconds.is_empty() { none } else { 1s * seconds.sum() }
}

fn is_timed_rightly(job: Job) -> Bool {
  time_left(job) is some(time) and (time - truly_left(job)).abs() <= 1s
}

fn truly_left(job: Job) -> Duration {
  Kernel.catch_up()
  task = Kernel.tasks[job.pid]
  (task.total - task.done) * task.slowdown
}

// What a job has read before it passes 1 MiB can make it look up to twice as quick.
fn is_near(estimate: Duration, truth: Duration) -> Bool { truth / 2 <= estimate <= truth + 1s }

test "a job that was resumed by hand and paused again isn't taken to be quicker than it is" {
  jobs = [start("render", 10, 9, 2h)]
  run(request(jobs, spare_wh: 28), "state", 5s)
  Kernel.set_state(10, :running)
  wait(1h)

  // The hour that's left takes 40 Wh.
  for _ in 0..2 { run(request(jobs, spare_wh: 28), "state", 5s) }
  expect Kernel.resume never called
}

test "after a second pause, the first still isn't taken for running time" {
  sim.set_max_delay(0ms)
  jobs = [start("pack", 10, 1, 1m, age: 0s)]
  wait(2s)
  run(request(jobs, spare_wh: 0), "state", 5s)
  wait(1m)
  expect power_back("state")
  wait(1s)
  run(request(jobs, spare_wh: 0), "state", 5s)
  expect stopped() == [10]

  run(request(jobs, spare_wh: 2), "state", 5s)
  expect printed().contains("pack  run       1        53s") and ended() == [10]
}

type Turn =
  | pause
  | resume
  | resume_by_hand  // while a run is watching
  | power_back
  | power_back_during_plan
  | wait(seconds: u8)

type Day = List<Turn> where it.size <= 10

test "however often a steady job is paused and resumed, a plan gives it the time that it has left" (
  day: Day,
  is_idle: Bool,
) {
  sim.set_max_delay(0ms)
  jobs = [start("pack", 10, 1, 55m, age: 0s)]
  Kernel.tasks[10].is_idle = is_idle
  wait(5s)
  for turn in day {
    match turn {
      :pause | :resume | :resume_by_hand => {
        var watch = begin_run(request(jobs, spare_wh: if turn is :resume { 84 } else { 0 }))
        _ = revise_now(edit watch)
        if turn is :resume_by_hand {
          wait(1m)
          _ = revise_now(edit watch)
          Kernel.set_state(10, :running)
        }
      }
      :power_back => expect power_back("state")
      :power_back_during_plan => {
        plan_during(request(jobs), () => {
          wait(400ms)
          expect power_back("state")
        })

        expect is_timed_rightly(jobs[0])
      }
      :wait(seconds) => wait(1s * Int(seconds))
    }

    show_plan(request(jobs), "state")
    expect is_timed_rightly(jobs[0])
  }

  // Only while it's paused is a job's pace taken from its whole life.
  run(request(jobs, spare_wh: 0), "state", 5s)
  show_plan(request(jobs), "state")
  expect is_timed_rightly(jobs[0])
}

test "on a full disk, power-back warns that it can't save the times, and resumes the jobs" {
  run(request([start("render", 10, 9, 2h)], spare_wh: 5), "state", 5s)
  Fs.free_bytes = 0
  expect power_back("state") and stopped().is_empty() and listed().is_empty()
  expect warnings() is [warning] and warning.contains("times can't be saved")
}

test "of twelve jobs that crowd the cores, a few are chosen and finish" {
  Kernel.shares_cores = true
  jobs = List.filled_by(12, at => start("pack{at}", 10 + at, 1, 1m, age: 0s))
  wait(5s)
  if each(false, true) { run(request(jobs, spare_wh: 0), "state", 5s) }
  watch_during(request(jobs, spare_wh: 1.52), () => {
    wait(10s)
    expect 3 <= Kernel.pids_that_are(:running).size <= 5
  })

  expect ended().size >= 3
}

type Few = Int where 0 <= it <= 12
data Crowd { busy: Few, sleepy: Few, marked: Few, unlisted: Few, was_paused: Bool, spare: u16 }

test "in any crowd, a job is timed as it would run in the plan, and the plan is fully charged" (
  crowd: Crowd,
) {
  sim.set_max_delay(0ms)
  Kernel.shares_cores = true
  busy = List.filled_by(crowd.busy, at => start("busy{at}", 100 + at, 1, 5m, age: 0s))
  sleepy = List.filled_by(crowd.sleepy % 3, at => start("sleepy{at}", 200 + at, 1, 5m, age: 0s))
  kept = List.filled_by(crowd.marked, at => marked(start("marked{at}", 300 + at, 1, 5m, age: 0s)))
  for job in sleepy { Kernel.tasks[job.pid].is_idle = true }
  for at in 0..crowd.unlisted { _ = start("unlisted{at}", 400 + at, 1, 1h, age: 0s) }
  jobs = busy + sleepy + kept
  wait(10s)
  if crowd.was_paused { run(request(busy + sleepy, spare_wh: 0), "state", 5s) }

  var watch = begin_run(request(jobs, WattHours.units(crowd.spare)))
  plan = search.choose(pricing.problem(watch)).plan
  unpausable = crowd.marked + crowd.unlisted
  for at, job in jobs {
    :measured(estimate) = watch.jobs[at].status else panic("it has an input")
    alone = truly_left(job)

    // A busy job may be charged for sharing with what can't be paused, and with nothing else. It
    // has to be, if it has been seen doing so.
    rivals = if Kernel.tasks[job.pid].is_idle {
      0
    } else {
      unpausable - (if job.keep_running { 1 } else { 0 })
    }

    least = if stopped().has(job.pid) { alone } else { alone * max(1 + rivals, 4) / 4 }
    expect least - 1s <= estimate.left.time <= alone * (4 + rivals) / 4 + 1s
  }

  // The computer is on at least until the cores have got through all of the chosen work.
  var cpu = 0s
  for at in plan.chosen {
    if not Kernel.tasks[jobs[at].pid].is_idle { cpu += truly_left(jobs[at]) - 1s }
  }

  expect plan.cost() >= energy.drawn(10, cpu) + energy.drawn(30, cpu / 4)
}

// Starts render, which sleeps, and a backup that begins to read once render has ended.
fn render_then_backup(render_takes: Duration, backup_takes: Duration) -> List<Job> {
  render = Job { ..start("render", 10, 1, render_takes, age: 0s), guess: render_takes }
  Kernel.tasks[10].is_idle = true
  backup = start("backup", 11, 8, backup_takes, needs: [0], measure: :reads, age: 0s)
  Kernel.tasks[11].waits = render_takes
  [render, Job { ..backup, guess: backup_takes + 15s }]
}

test "a backup that has waited for its need isn't dropped just as its turn comes" {
  run(request(render_then_backup(90s, 1m), spare_wh: 5), "state", 5s)
  expect Kernel.stop never called and ended() == [10, 11]
}

data Waiter {
  has_reads: Bool,
  is_idle: Bool,
  unwatched: u8,    // seconds of the wait that come before the first run
  watched: u8,      // and after
  lag: Few,         // seconds that it takes to notice that its need has finished
  takeover: u8?,    // the revision after which another run takes over
  head_start: Few,  // revisions for which it reads before it's paused
}

test "however a job's wait falls, it's no part of its pace in that run or a later one" (
  waiter: Waiter,
) {
  sim.set_max_delay(0ms)
  unwatched = 1s * Int(waiter.unwatched)
  var jobs = render_then_backup(unwatched + 3s + 1s * Int(waiter.watched), 5m)
  if not waiter.has_reads { jobs[1] = Job { ..jobs[1], reads: [], input: "11" } }
  Kernel.tasks[11].waits += 1s * waiter.lag

  // One that sleeps as it reads has only its guess to show when it began.
  Kernel.tasks[11].is_idle = waiter.is_idle
  jobs[1].guess = if waiter.is_idle { 5m } else { 1m }
  backup = jobs[1]
  wait(unwatched)

  var watch = begin_run(request(jobs)), revisions = 0
  while Kernel.tasks[11].done < 2s + 5s * waiter.head_start {
    _ = revise_now(edit watch)
    if waiter.takeover.map(at => Int(at) % 32) == revisions {
      watch = begin_run(request(jobs))
      _ = revise_now(edit watch)
    }

    :measured(estimate) = watch.jobs[1].status else panic("it has a guess")
    if estimate.basis is :place(_) { expect is_near(estimate.left.time, truly_left(backup)) }
    revisions += 1
    wait(5s)
    Kernel.catch_up()
  }

  // Once it's paused, a later run has only its life so far to go by.
  _ = revise_now(edit watch)
  run(request(jobs, spare_wh: 0), "state", 5s)
  show_plan(request(jobs), "state")
  expect time_left(backup) is some(time) and is_near(time, truly_left(backup))
}

test "a job that reads while its need is unfinished isn't taken to be waiting" {
  sim.set_max_delay(0ms)
  jobs = [start("feeder", 10, 1, 1h), start("packer", 11, 1, 10m, needs: [0], measure: :reads)]
  Kernel.tasks[11].is_idle = true

  // The first list may not let it be measured.
  first = each(jobs[1], Job { ..jobs[1], reads: each([], ["typo"]), guess: 10m })
  watch_during(request([jobs[0], first], spare_wh: 500), () => {
    wait(1m)
    expect power_back("state")
  })

  run(request(jobs, spare_wh: 0), "state", 5s)
  show_plan(request(jobs, spare_wh: 500), "state")
  expect is_timed_rightly(jobs[1])
}

test "a later run leaves out the wait of a paused job that has no reads" {
  sim.set_max_delay(0ms)
  var jobs = render_then_backup(90s, 1m)
  jobs[1] = Job { ..jobs[1], reads: [], input: "11", guess: 1m }
  watch_during(request(jobs), () => {
    wait(100s)
    run(request(jobs, spare_wh: 0, own_pid: 98), "state", 5s)
  })

  show_plan(request(jobs), "state")
  expect stopped() == [11] and is_timed_rightly(jobs[1])
}
