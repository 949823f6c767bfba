// What `plan` reports, alone and beside other commands.
import sim
import system { FakeDisk, FakeStdout }
import tasks
import unix { FakeStderr }
import ../fake_kernel { FakeKernel, FakeTask }
import ../jobs { Job }
import ../kernel { Kernel }
import ../outage {
  plan_during, power_back, printed, request, row_of, show_plan, start, wait, watch_during,
}

with Fs, Disk, FileInfo, FileControl = FakeDisk.new(),
  Kernel = FakeKernel {},
  Stdout = FakeStdout.new(),
  Stderr = FakeStderr.new()

test "the plan says why each job must wait, and signals nothing" {
  sim.set_max_delay(0ms)
  jobs = [
    start("export", 10, 0, 5m),
    start("upload", 11, 9, 5m, needs: [0]),
    start("render", 12, 20, 2h),
    start("mail", 13, 5, 1m, needs: [2]),
    start("index", 14, 0, 1m),
    start("editor", 15, 1, 1m),
    start("mystery", 16, 1, 1m),
    start("quick", 17, 1, 1s),
    Job { name: "typo", pid: 18, worth: 1 },
  ]

  Kernel.set_state(15, :stopped)
  Kernel.tasks[16] = FakeTask { has_input: false }
  show_plan(request(jobs, spare_wh: 14), "state")

  // The plan has 298 s of a core for each job, and the idle draw for one and then the other.
  expect printed() == """
    After 2s, the battery is about 13.946 Wh above the reserve of 15.000 Wh.
    JOB      PLAN      WORTH  TIME LEFT  NOTE
    export   run           0     4m 58s  25% through /data/10
    upload   run           9     4m 58s  25% through /data/11
    render   wait         20     1h 59m  short by 67.689 Wh
    mail     wait          5        58s  needs render
    index    wait          0        58s  no job in the plan needs it
    editor   wait          1             someone else stopped it, so it won't be resumed
    mystery  wait          1             no input position to go by: give it minutes_left
    quick    finished      1
    typo     finished      1             no process has pid 18
    The plan is worth 9, and costs about 6.623 Wh.

    """
  expect Kernel.stop never called and Kernel.resume never called
}

test "a note gives the input as it was written, if that's why there's no estimate" {
  jobs = [
    Job { ..start("typo", 10, 1, 1m), input: "./ata//10" },
    Job { ..start("guessed", 11, 1, 1m), input: "nothing", guess: 1m },
    Job { ..start("late", 12, 1, 1m), input: "12" },
  ]

  // This one opens its input too late to be measured yet.
  Kernel.tasks[12].has_input = false
  _ = tasks.all(
    () => show_plan(request(jobs, spare_wh: 14), "state"),
    () => {
      wait(1.4s)
      Kernel.tasks[12].has_input = true
    },
  )

  expect printed().contains("it isn't partway through ./ata//10:")
  expect printed().count("partway") == 1 and printed().contains("no input position to go by")
}

test "a note tells the owner's guess from a last estimate" {
  jobs = [
    Job { ..start("closed", 10, 1, 1m), input: "10", guess: 1h },
    Job { ..start("guessed", 11, 1, 1m), guess: 1m },
  ]

  plan_during(request(jobs, spare_wh: 14), () => {
    wait(1.2s)
    Kernel.tasks[10].has_input = false
  })

  expect row_of("closed").ends_with("by its last estimate")
  expect row_of("guessed").ends_with("by a guess")
}

test "a plan doesn't take a run's pause for someone else's" {
  jobs = [start("render", 10, 9, 4m)]
  watch_during(request(jobs, spare_wh: 1), () => {
    wait(1s)
    show_plan(request(jobs, spare_wh: 50), "state")
  })

  expect printed().contains("render  run")
}

test "a plan is the same whenever a run pauses its jobs, or the power comes back" {
  jobs = [start("render", 10, 9, 4m), start("editor", 11, 1, 1m)]
  Kernel.set_state(11, :stopped)
  delays = [250ms * each(0..12), 1s * each(3, 9)]
  simulate(only: [], () => watch_during(request(jobs, spare_wh: 1), () => {
    _ = tasks.map([0, 1], caller => {
      wait(delays[caller])
      if caller == 0 {
        show_plan(request(jobs, spare_wh: 50), "state")
      } else {
        expect power_back("state")
      }
    })
  }))

  expect printed().contains("The plan is worth 9,")
}
