// Jobs that go through many files, with and without `reads`.
import sim
import system { FakeDisk, FakeStdout }
import tasks
import unix { FakeStderr }
import ../fake_kernel { FakeKernel, FakeTask, ended, stopped }
import ../jobs { Job, Pid }
import ../kernel { Kernel }
import ../outage { plan_during, printed, request, row_of, run, show_plan, start, wait, warnings }

with Fs, Disk, FileInfo, FileControl = FakeDisk.new(),
  Kernel = FakeKernel {},
  Stdout = FakeStdout.new(),
  Stderr = FakeStderr.new()

fn go_on_to(pid: Pid, path: Str, inode: Int) {
  Kernel.tasks[pid].path = path
  Kernel.tasks[pid].inode = inode
}

test "a job that goes from one file to another is warned of once" {
  asked = request([start("tar", 10, 1, 1m), start("other", 11, 1, 20s)], spare_wh: 14)
  story_is_planned = each(true, false)
  _ = tasks.all(
    () => if story_is_planned { show_plan(asked, "state") } else { run(asked, "state", 5s) },
    () => for inode in 100..=104 {
      Kernel.tasks[10].has_input = inode != 101  // It's seen between two files.
      go_on_to(10, "/data/{inode}", inode)
      wait(if story_is_planned { 0.6s } else { 6s })
    },
  )

  expect warnings() is [warning] and warning.contains("job tar ") and warning.contains("reads")
}

test "there's no such warning for a renamed file, or a job with an input or a guess" {
  jobs = [
    start("renamed", 10, 1, 1m),
    Job { ..start("named", 11, 1, 1m), input: "11" },
    Job { ..start("guessed", 12, 1, 1m), guess: 1m },
  ]

  plan_during(request(jobs, spare_wh: 14), () => {
    wait(1.2s)
    go_on_to(10, "/data/new", inode: 10)
    go_on_to(11, "/next/11", inode: 21)
    go_on_to(12, "/next/12", inode: 22)
  })

  expect warnings() == []
}

test "a job with reads is measured by its total or not at all, and its note says why" {
  sim.set_max_delay(0ms)
  jobs = [
    start("whole", 10, 1, 100s, measure: :reads),
    Job { ..start("typo", 11, 1, 1m, measure: :reads), reads: ["typo", "gone"] },
    Job { ..start("guessed", 12, 1, 1m, measure: :reads), reads: ["gone"], guess: 1m },
    start("early", 13, 1, 1m, measure: :reads, age: 0s),
    start("past", 14, 1, 1m, measure: :reads),
    start("passing", 15, 1, 1m, measure: :reads),
    Job { name: "ended", pid: 16, worth: 1, reads: ["gone"] },
  ]

  Kernel.set_slowdown(13, 10)
  Kernel.folders["past"] = 100s.micros()
  Kernel.folders["passing"] = 101s.micros()
  show_plan(request(jobs, spare_wh: 14), "state")
  expect printed().lines()[1..9].join("\n") == """
    JOB      PLAN      WORTH  TIME LEFT  NOTE
    whole    run           1     1m 38s  51% through 1 file
    typo     wait          1             there's no total to go by: check its reads, or give it minutes_left
    guessed  run           1        58s  by a guess
    early    wait          1             it has read less than 1 MiB: give it minutes_left
    past     wait          1             it has already read as much as is listed: check its reads, or give it minutes_left
    passing  run           1         1s  by its last estimate
    ended    finished      1             no process has pid 16
    """
  expect warnings() == [
    "finish: job typo has no total: gone: no such file or folder",
    "finish: job guessed has no total: gone: no such file or folder",
  ]
}

test "a run adds up once, warns once, and pauses a job whose folder is too much for the battery" {
  jobs = [
    start("small", 10, 1, 1m, measure: :reads),
    start("large", 11, 1, 2h, measure: :reads),
    Job { ..start("typo", 12, 1, 20s, measure: :reads), reads: ["gone"], guess: 20s },
  ]

  run(request(jobs, spare_wh: 5), "state", 5s)
  expect ended() == [10, 12] and stopped() == [11]
  expect Kernel.add_up.calls.size == 3 and warnings().size == 1 and printed().count("JOB") == 3
}

test "a reader that's found late doesn't make a job look quick" {
  sim.set_max_delay(0ms)
  job = start("data", 10, 1, 1h, measure: :reads)
  Kernel.folders["data"] += 1h.micros()
  Kernel.tasks[20] = FakeTask {
    parent: 10,
    done: 1h,
    slowdown: 1_000_000_000,
    path: "data/b",
    has_input: false,
  }

  plan_during(request([job], spare_wh: 500), () => {
    wait(1.7s)
    Kernel.tasks[20].has_input = true
  })

  expect row_of("data").ends_with("59m 58s  50% through 1 file")
}
