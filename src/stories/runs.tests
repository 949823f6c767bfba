// What `run` pauses and resumes, as jobs, the owner and other commands change things.
import io
import sim
import system { FakeDisk, FakeStdout }
import tasks
import unix { FakeStderr }
import ../admission { Objection, Request }
import ../fake_kernel { FakeKernel, FakeTask, ended, stopped }
import ../jobs { Job, Pid }
import ../kernel { Kernel, State }
import ../ledger { listed }
import ../outage {
  begin_run, half_watt_hours, power_back, printed, request, revise_now, run, start, wait,
  watch_during,
}

with Fs, Disk, FileInfo, FileControl = FakeDisk.new(),
  Kernel = FakeKernel {},
  Stdout = FakeStdout.new(),
  Stderr = FakeStderr.new()

test "it finishes what fits, and the rest waits until the power is back" {
  jobs = [
    start("export", 10, 0, 1m),
    start("upload", 11, 9, 2m, needs: [0]),
    start("render", 12, 20, 2h),
    start("editor", 13, 1, 1m),
  ]

  Kernel.tasks[20] = FakeTask { parent: 12, has_input: false, forks: 21 }
  Kernel.tasks[50] = FakeTask {}  // This isn't a job.
  Kernel.set_state(13, :stopped)
  run(request(jobs, spare_wh: 6), "state", 5s)
  expect ended() == [10, 11] and stopped() == [12, 13, 20, 21]
  expect printed()
    .ends_with("There's nothing to run.\n\nPaused until `finish power-back`: render\n")
  expect printed().count("JOB") == 3  // The plan is printed only when it changes.

  expect power_back("state") and stopped() == [13]
  expect printed().ends_with("Resumed: render\n")
  expect power_back("state") and printed().ends_with("Nothing was resumed.\n")
}

test "a job that turns out dearer gives way to one that still fits" {
  jobs = [start("render", 10, 9, 4m), start("backup", 11, 1, 3m)]
  watch_during(request(jobs, spare_wh: 3), () => {
    wait(10s)
    expect stopped() == [11]
    Kernel.set_slowdown(10, 5)
    wait(30s)
    expect stopped() == [10]
  })

  expect ended() == [11] and stopped() == [10]
}

test "a paused job is resumed when another ends early" {
  jobs = [start("render", 10, 9, 4m), start("backup", 11, 1, 3m)]
  Kernel.tasks[20] = FakeTask { parent: 11, has_input: false, total: 160s }
  watch_during(request(jobs, spare_wh: 3), () => {
    wait(10s)
    expect stopped() == [11, 20]
    Kernel.set_state(10, :ended)
    wait(6s)
    expect stopped().is_empty()
  })

  expect ended() == [10, 11, 20] and printed().ends_with("Nothing is paused.\n")
}

test "a script isn't paused just as the long job that it was waiting for finishes" {
  Kernel.tasks[10] = FakeTask { parent: 11, total: 160s, cpu: 1h }
  jobs = [
    Job { name: "export", pid: 10, worth: 0, guess: 1m },
    Job { ..start("script", 11, 9, 2m, needs: [0]), guess: 1m },
  ]

  watch_during(request(jobs, spare_wh: 2), () => {
    wait(61s)
    Kernel.reap(10)
  })

  expect ended() == [11]
}

test "a job is paused as soon as one that it needs can't finish" {
  jobs = [start("export", 10, 1, 4m), start("upload", 11, 9, 4m, needs: [0])]
  watch_during(request(jobs, spare_wh: 99), () => {
    wait(10s)
    Kernel.set_state(10, :stopped)
  })

  expect stopped() == [10, 11]
  expect power_back("state") and stopped() == [10]
}

test "with the battery in its reserve, every job is paused" {
  run(request([start("quick", 10, 9, 5s)], spare_wh: -1), "state", 5s)
  expect stopped() == [10] and printed().contains("into the reserve")
}

test "an old list doesn't get a stranger paused when the clock has been set back" {
  asked = Request { ..request([start("render", 10, 9, 2h)], spare_wh: 5), list_age: -24h }
  run(asked, "state", 5s) catch Objection(_) {}
  expect stopped().is_empty()
}

test "a worthless job is paused once the job that needed it has ended" {
  jobs = [start("export", 10, 0, 8s), start("upload", 11, 1, 5s, needs: [0])]
  run(request(jobs, spare_wh: 1), "state", 5s)
  expect ended() == [11] and stopped() == [10]
}

test "a job that's killed while it's paused holds back those that need it, even in a later run" {
  jobs = [start("export", 10, 1, 2h), start("upload", 11, 9, 1m, needs: [0])]
  run(request(jobs, spare_wh: 5), "state", 5s)
  Kernel.set_state(10, :ended)
  run(request(jobs, spare_wh: 500), "state", 5s)
  expect stopped() == [11] and printed().contains("export  killed")
}

test "a killed job doesn't become a finished one by being renamed" {
  jobs = [start("exprot", 10, 1, 2h), start("upload", 11, 9, 1m, needs: [0])]
  run(request(jobs, spare_wh: 5), "state", 5s)
  Kernel.set_state(10, :ended)
  run(request([Job { ..jobs[0], name: "export" }, jobs[1]], spare_wh: 500), "state", 5s)
  expect stopped() == [11] and printed().contains("export  killed")
}

test "a process that can't be paused is reported with each plan" {
  jobs = [start("render", 10, 9, 2h), start("backup", 11, 1, 1m)]
  Kernel.tasks[20] = FakeTask { parent: 10, is_foreign: true, total: 1h }
  run(request(jobs, spare_wh: 5), "state", 5s)
  expect stopped() == [10]
  expect Stderr.bytes.utf8_lossy().count("wouldn't pause every process of job render")
    == printed().count("JOB")
}

test "power-back reports a job that it couldn't resume, and can be tried again" {
  run(request([start("render", 10, 9, 2h)], spare_wh: 5), "state", 5s)
  Kernel.resume.answer_next(:refused)
  expect not power_back("state") and Stderr.bytes.contains("wouldn't resume")
  expect power_back("state") and stopped().is_empty()
}

test "nothing is paused again after a power-back that couldn't be saved" {
  jobs = [start("render", 10, 9, 2h), start("index", 11, 1, 2h)]
  var watch = begin_run(request(jobs, spare_wh: 5))
  _ = revise_now(edit watch)
  expect stopped() == [10, 11]

  // With one process still paused, the file has to be rewritten, and can't just be removed.
  Fs.free_bytes = 0
  Kernel.resume.answer_next(:refused)
  expect power_back("state") fails io.Error { reason: :full, .. }
  expect stopped() == [11]

  expect revise_now(edit watch) fails io.Error { reason: :full, .. }
  expect stopped() == [11]
  expect power_back("state") and stopped().is_empty()
}

test "if the list of paused processes is deleted, the run ends and they stay stopped" {
  jobs = [start("render", 10, 8, 150m, measure: :guess), start("save", 11, 1, 5m, measure: :guess)]
  watch_during(request(jobs), () => {
    wait(10s)
    io.remove("state/paused.json")
  })

  expect printed().ends_with("The power is back.\n")
  expect power_back("state") and printed().ends_with("Nothing was resumed.\n")
  expect stopped() == [10]
}

test "a second run takes over, and can resume what the first paused" {
  jobs = [start("render", 10, 9, 4m), start("backup", 11, 1, 3m)]
  watch_during(request(jobs, spare_wh: 3), () => {
    wait(10s)
    expect stopped() == [11]
    run(request(jobs, spare_wh: 50, own_pid: 98), "state", 5s)
  })

  expect ended() == [10, 11] and printed().contains("Another run has taken over.")
}

test "whenever the power comes back, nothing is paused afterward" {
  jobs = [start("render", 10, 9, 4m), start("backup", 11, 1, 3m), start("editor", 12, 1, 1m)]
  Kernel.set_state(12, :stopped)
  delay = 2s + 10ms * each(0..16)  // These span the first revision.
  simulate(only: [], () => watch_during(request(jobs, spare_wh: 3), () => {
    wait(delay)
    expect power_back("state") and stopped() == [12]
  }))

  expect stopped() == [12] and printed().contains("The power is back.")
}

test "two runs and two power-backs at once leave stopped only what the owner stopped" {
  jobs = [start("render", 10, 9, 4m), start("backup", 11, 1, 3m), start("editor", 12, 1, 1m)]
  Kernel.set_state(12, :stopped)
  delay = 10s + 20ms * each(0..8)  // These span the second run's first revision.
  simulate(only: [], () => watch_during(request(jobs, spare_wh: 3), () => {
    _ = tasks.map([0, 1, 2], caller => {
      if caller == 0 {
        // With less to spare, it swaps the job that runs for the one that waits.
        wait(8s)
        run(request(jobs, spare_wh: 2.2, own_pid: 98), "state", 5s)
      } else {
        wait(delay)
        expect power_back("state") and stopped() == [12]
      }
    })
  }))

  expect stopped() == [12] and listed().is_empty()
}

data Drawn { worth: u8, seconds: u8, need: u8?, is_stopped: Bool }
type Household = List<Drawn> where it.size <= 5

test "steady jobs never run without their needs, or touch the reserve" (
  drawn: Household,
  spare: u8,
) {
  sim.set_max_delay(0ms)
  var jobs = List<Job>()
  for index, job in drawn {
    needs: List<Size> = if job.need is some(need) and index > 0 { [Int(need) % index] } else { [] }
    jobs.push(start("j{index}", 10 + index, job.worth, 1s * (Int(job.seconds) + 5), needs))
    if job.is_stopped { Kernel.set_state(10 + index, :stopped) }
  }

  by_owner = stopped()
  spare_wh = half_watt_hours(1 + Int(spare) % 12)
  watch_during(request(jobs, spare_wh), () => {
    wait(2.5s)
    while not Kernel.pids_that_are(:running).is_empty() {
      expect jobs.all(job => {
        not Kernel.pids_that_are(:running).has(job.pid)
          or job.needs.all(need => not stopped().has(jobs[need].pid))
      })

      wait(1s)
    }
  })

  // It sees that the last job has ended up to 5 s late. A unit is 3,600 watt-milliseconds.
  time_on = Kernel.uptime - 100s - 5s
  expect (30 * time_on.ms() + 10 * Kernel.busy.ms()) / 3600 <= spare_wh.units
  expect Kernel.pids_that_are(:running).is_empty()
  expect power_back("state") and stopped() == by_owner
}

// Each process of a small machine, and the position of the job that it belongs to.
table Actor | pid: Pid | parent: Int | job: Size? {
  shell     | 9        | 1           | none
  export    | 10       | 9           | 0
  encoder   | 20       | 10          | 0
  upload    | 11       | 9           | 1
  backup    | 12       | 10          | 2  // It descends from another job.
  packer    | 22       | 12          | 2
  player    | 30       | 9           | none
}

type Event =
  | owner_stops(Actor)
  | owner_resumes(Actor)
  | slows(Actor)
  | new_run(spare: u8)
  | power_back

type Story = List<Event> where it.size <= 12

fn state_of(actor: Actor) -> State { Kernel.tasks[actor.pid].state }

test "whatever the owner does, just the jobs outside the plan are paused and listed" (
  story: Story,
) {
  for actor in Actor.all {
    Kernel.tasks[actor.pid] = FakeTask { parent: actor.parent, total: 100s + 10m }
  }

  jobs = [
    Job { name: "export", pid: 10, worth: 1 },
    Job { name: "upload", pid: 11, worth: 9, needs: [0] },
    Job { name: "backup", pid: 12, worth: 3 },
  ]

  var watch = begin_run(request(jobs, spare_wh: 8))
  var by_owner = Set<Int>(), is_power_back = false
  for event in story {
    match event {
      :owner_stops(actor) => if state_of(actor) is :running {
        Kernel.set_state(actor.pid, :stopped)
        by_owner.add(actor.pid)
      }
      :owner_resumes(actor) => {
        Kernel.set_state(actor.pid, :running)
        by_owner.swap_remove(actor.pid)
      }
      :slows(actor) => Kernel.set_slowdown(actor.pid, 20)
      :new_run(spare) => {
        watch = begin_run(request(jobs, half_watt_hours(Int(spare) % 40)))
        is_power_back = false
      }
      :power_back => {
        expect power_back("state")
        is_power_back = true
      }
    }

    wait(5s)
    outcome = revise_now(edit watch)
    expect (outcome is none) == is_power_back
    for actor in Actor.all {
      must_wait = outcome is some(revision)
        and actor.job is some(job)
        and not revision.choice.plan.chosen.has(job)
      expect (state_of(actor) is :stopped) == (must_wait or by_owner.has(actor.pid))
      expect listed().has(actor.pid) == (must_wait and not by_owner.has(actor.pid))
      if by_owner.has(actor.pid) and actor.job is not none { expect must_wait or is_power_back }
    }

    if state_of(:export) is :stopped and not is_power_back { expect state_of(:upload) is :stopped }
  }
}
