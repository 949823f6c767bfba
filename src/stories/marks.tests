// Jobs that are marked `keep_running`, and those that they need.
import sim
import system { FakeDisk, FakeStdout }
import unix { FakeStderr }
import ../admission { Objection }
import ../fake_kernel { FakeKernel, FakeTask, ended, stopped }
import ../jobs { Job }
import ../kernel { Kernel }
import ../outage {
  WattHours, begin_run, half_watt_hours, marked, power_back, printed, request, revise_now, row_of,
  run, show_plan, start, verdict_of, wait, warnings, watch_during, with_marks,
}
import ./scripts { Member, is_unsafe, script_jobs, start_members }

with Fs, Disk, FileInfo, FileControl = FakeDisk.new(),
  Kernel = FakeKernel {},
  Stdout = FakeStdout.new(),
  Stderr = FakeStderr.new()

// The rows and totals of a plan for these jobs.
fn plan_for(jobs: [Job]) -> Text {
  sim.set_max_delay(0ms)
  show_plan(request(jobs), "state")
  expect Kernel.stop never called and Kernel.resume never called
  printed().trim().lines()[2..].join("\n")
}

fn upload_and_render() -> (Job, Job) {
  (start("upload", 10, 1, 1h, measure: :guess), start("render", 11, 8, 1h, measure: :guess))
}

fn outside_warning(job: Str) -> Text {
  "finish: job {job} runs outside the plan, and may take the battery into the reserve"
}

test "without a mark, the upload gives way to a job that's worth more" {
  (upload, render) = upload_and_render()
  expect plan_for([upload, render]) == """
    upload  wait      1    59m 58s  short by 5.003 Wh
    render  run       8    59m 58s  by a guess
    The plan is worth 8, and costs about 39.979 Wh.
    """
}

test "a marked job goes into the plan ahead of one that's worth more" {
  (upload, render) = upload_and_render()
  expect plan_for([marked(upload), render]) == """
    upload  run       1    59m 58s  never paused, by a guess
    render  wait      8    59m 58s  short by 5.003 Wh
    The plan is worth 1, and costs about 39.979 Wh.
    """
}

test "the most valuable set that fits alongside a marked job is chosen" {
  jobs = [
    marked(start("upload", 10, 1, 1h, measure: :guess)),
    start("scan", 11, 2, 12m, measure: :guess),
    start("index", 12, 3, 24m, measure: :guess),
  ]

  expect plan_for(jobs) == """
    upload  run       1    59m 58s  never paused, by a guess
    scan    wait      2    11m 58s  short by 1.003 Wh
    index   run       3    23m 58s  by a guess
    The plan is worth 4, and costs about 43.974 Wh.
    """
}

test "several jobs may be marked" {
  jobs = [
    marked(start("upload", 10, 1, 30m, measure: :guess)),
    marked(start("burn", 11, 1, 30m, measure: :guess)),
    start("render", 12, 8, 1h, measure: :guess),
  ]

  expect plan_for(jobs) == """
    upload  run       1    29m 58s  never paused, by a guess
    burn    run       1    29m 58s  never paused, by a guess
    render  wait      8    59m 58s  short by 5.003 Wh
    The plan is worth 2, and costs about 24.974 Wh.
    """
}

test "a run keeps watch over a marked sleep that's worth nothing" {
  sim.set_max_delay(0ms)
  sleep = marked(start("sleep", 10, 0, 10m, measure: :guess))
  Kernel.tasks[10].is_idle = true
  run(request([sleep]), "state", 5s)
  expect printed() == """
    After 2s, the battery is about 44.983 Wh above the reserve of 15.000 Wh.
    JOB    PLAN  WORTH  TIME LEFT  NOTE
    sleep  run       0     9m 58s  never paused, by a guess
    The plan is worth 0, and costs about 4.984 Wh.

    After 10m 02s, the battery is about 39.983 Wh above the reserve of 15.000 Wh.
    JOB    PLAN      WORTH  TIME LEFT  NOTE
    sleep  finished      0
    There's nothing to run.

    Nothing is paused.

    """
}

test "a run pauses no process of a marked job, and resumes another job when that ends early" {
  (upload, render) = upload_and_render()
  Kernel.tasks[20] = FakeTask { parent: 10, group: 10, session: 10, is_idle: true }
  watch_during(request([marked(upload), render]), () => {
    wait(10s)
    expect stopped() == [11]
    Kernel.exit(10)
    wait(5s)
    expect stopped().is_empty() and row_of("upload") == "upload  finished      1"
    expect row_of("render").ends_with("  by a guess")
  })

  expect Kernel.stop.calls.map(call => Int(call.args.id.pid)) == [11]
}

test "a run that takes over resumes a job that's now marked" {
  (upload, render) = upload_and_render()
  Kernel.tasks[20] = FakeTask { parent: 10, group: 10, session: 10, is_idle: true }
  watch_during(request([upload, render]), () => {
    wait(10s)
    expect stopped() == [10, 20]
    watch_during(request([marked(upload), render], own_pid: 98), () => {
      wait(10s)
      expect stopped() == [11]
      expect power_back("state") and printed().ends_with("Resumed: render\n")
    })
  })

  expect stopped().is_empty()
}

test "a marked job that doesn't fit is left out of the plan, and leaves room for nothing" {
  jobs = [
    marked(start("upload", 10, 1, 90m, measure: :guess)),
    start("quick", 11, 8, 6m, measure: :guess),
  ]
  expect plan_for(jobs) == """
    upload  run       1     1h 29m  never paused, short by 15.008 Wh
    quick   wait      8     5m 58s  short by 16.003 Wh
    There's nothing else to run.
    """
  expect warnings() == [outside_warning("upload")]
}

test "an escape in a job's name reaches neither its row nor its warning" {
  job = marked(start("up\u{1b}[2Jload", 10, 1, 150m, measure: :guess))
  shown = "up\u{fffd}[2Jload"
  expect plan_for([job]).starts_with("{shown}  run") and warnings() == [outside_warning(shown)]
}

test "a marked job's row says why it's outside the plan, and whether it's running" {
  jobs = [
    marked(Job { ..start("mystery", 10, 1, 1m, measure: :guess), guess: none }),
    marked(start("editor", 11, 1, 1m, measure: :guess)),
    marked(start("upload", 12, 1, 30m, needs: [1], measure: :guess)),
    start("render", 13, 8, 1h, measure: :guess),
    start("quick", 14, 2, 6m, measure: :guess),
  ]

  Kernel.set_state(11, :stopped)
  expect plan_for(jobs) == """
    mystery  run       1             never paused, no input position to go by: give it minutes_left
    editor   wait      1             never paused, someone else stopped it, so it won't be resumed
    upload   run       1    30m 00s  never paused, needs editor
    render   wait      8    59m 58s  short by 1.014 Wh
    quick    run       2     5m 58s  by a guess
    The plan is worth 2, and costs about 3.979 Wh.
    """
  expect warnings() == [outside_warning("mystery"), outside_warning("upload")]
}

test "a run keeps watch over a marked job that doesn't fit, and uses what's left once it ends" {
  jobs = [
    marked(start("upload", 10, 1, 90m, measure: :guess)),
    start("quick", 11, 8, 6m, measure: :guess),
  ]
  watch_during(request(jobs), () => {
    wait(1m)
    expect stopped() == [11] and warnings() == [outside_warning("upload")]
    Kernel.exit(10)
  })

  expect ended() == [10, 11] and printed().ends_with("Nothing is paused.\n")
}

test "a marked job that turns out too dear runs on into the reserve, and that's reported" {
  jobs = [marked(start("upload", 10, 1, 2m)), start("backup", 11, 9, 2m)]
  watch_during(request(jobs, spare_wh: 2.6), () => {
    wait(10s)
    expect stopped().is_empty() and warnings().is_empty()
    Kernel.set_slowdown(10, 5)
    wait(1m)
    expect stopped() == [11] and row_of("upload").contains("never paused, short by")
    expect warnings() == [outside_warning("upload")]
  })

  expect ended() == [10] and printed().contains("into the reserve")
}

test "a marked job is resumed even if it can't be in the plan, but not where the owner stopped it" {
  upload = start("upload", 10, 1, 90m, measure: :guess)
  Kernel.tasks[20] = FakeTask { parent: 10, group: 10, session: 10 }
  Kernel.set_state(20, :stopped)
  run(request([upload]), "state", 5s)
  expect stopped() == [10, 20]

  // It isn't waited for either.
  run(request([marked(upload)]), "state", 5s)
  expect stopped() == [20] and ended().is_empty() and printed().ends_with("Nothing is paused.\n")
}

test "the job that feeds a marked one runs on, even though they don't fit" {
  jobs = [
    start("tar", 10, 0, 50m, measure: :guess),
    marked(start("upload", 11, 1, 50m, needs: [0], measure: :guess)),
    start("save", 12, 9, 1m, measure: :guess),
  ]

  for _, edit task in Kernel.tasks { task.is_idle = true }
  watch_during(request(jobs), () => {
    wait(1m)
    expect stopped() == [12]
    expect row_of("tar").starts_with("tar     run") and row_of("upload").starts_with("upload  run")
    expect warnings().has(outside_warning("upload"))
    expect power_back("state")
  })
}

test "a marked job's needs are resumed, even if it has no estimate, but aren't called never paused" {
  dump = start("dump", 10, 0, 1m, measure: :guess)
  zip = start("zip", 11, 0, 1m, needs: [0], measure: :guess)
  upload = Job { ..start("upload", 12, 1, 1m, needs: [1], measure: :guess), guess: none }
  run(request([dump, zip, upload]), "state", 5s)
  expect stopped() == [10, 11, 12]

  watch_during(request([dump, zip, marked(upload)]), () => {
    wait(3s)
    expect stopped().is_empty()
    for name in ["dump", "zip", "upload"] {
      expect verdict_of(name) == "run"
      expect row_of(name).contains("never paused") == (name == "upload")
    }
  })
}

test "once a marked job has ended, its need is chosen by its worth again" {
  jobs = [
    start("dump", 10, 0, 5m, measure: :guess),
    marked(start("upload", 11, 1, 5m, needs: [0], measure: :guess)),
    start("save", 12, 1, 5m, measure: :guess),
  ]

  watch_during(request(jobs), () => {
    wait(10s)
    expect stopped().is_empty() and jobs.all(job => verdict_of(job.name) == "run")
    Kernel.exit(11)
    wait(5s)
    expect verdict_of("upload") == "finished" and stopped() == [10]
    expect verdict_of("dump") == "wait" and row_of("dump").ends_with("no job in the plan needs it")
    expect power_back("state") and printed().ends_with("Resumed: dump\n")
  })
}

test "a marked job's chain of needs goes on through a job that has ended" {
  jobs = [
    start("dump", 10, 0, 5m, measure: :guess),
    start("zip", 11, 0, 1m, needs: [0], measure: :guess),
    marked(start("upload", 12, 1, 5m, needs: [1], measure: :guess)),
  ]

  Kernel.reap(11)
  watch_during(request(jobs), () => {
    wait(10s)
    expect jobs.map(job => verdict_of(job.name)) == ["run", "finished", "run"]
    expect jobs.map(job => row_of(job.name).contains("never paused")) == [false, false, true]
    expect power_back("state") and Kernel.stop never called
  })
}

type Estimated = short | long | not_at_all
type Fate = runs | finishes | was_paused | is_stopped
data Link { needs: u8, is_marked: Bool, estimated: Estimated, fate: Fate }
type Links = List<Link> where it.size <= 6

fn depends_on(jobs: [Job], job: Job, need: Size) -> Bool {
  job.needs.any(direct => direct == need or depends_on(jobs, jobs[direct], need))
}

test "whatever a marked job needs is left to run, and the rest follow the plan" (
  links: Links,
  spare: u8,
) {
  var jobs = List<Job>()
  for at, link in links {
    needs =
      List.filled_by(at, need => Size(need)).filter(need => ((Int(link.needs) >> need) & 1) == 1)
    job = start(
      "j{at}",
      10 + at,
      1,
      if link.estimated is :short { 1m } else { 9h },
      needs,
      measure: :guess,
    )
    if link.fate is :is_stopped { Kernel.set_state(job.pid, :stopped) }
    if link.fate is :was_paused {
      run(request([Job { ..job, needs: [] }], spare_wh: 0), "state", 5s)
    }

    guess = if link.estimated is :not_at_all { none } else { job.guess }
    jobs.push(Job { ..job, guess, keep_running: link.is_marked })
  }

  for at, link in links {
    if link.fate is :finishes { Kernel.exit(10 + at) }
  }

  Kernel.signals.clear()
  var watch = begin_run(request(jobs, half_watt_hours(Int(spare) % 20)))
  revision = revise_now(edit watch) else panic("it's in charge")
  for at, job in jobs {
    if links[at].fate is :finishes | :is_stopped { continue }
    is_needed = jobs.any(other => {
      other.keep_running and not ended().has(other.pid) and depends_on(jobs, other, at)
    })

    must_run = job.keep_running or is_needed or revision.choice.plan.chosen.has(at)
    expect stopped().has(job.pid) == not must_run
    expect not (must_run and Kernel.signals.any(sent => sent.is_stop and sent.pid == job.pid))
  }
}

test "a marked job that a script started is refused alone, and runs on once the script is listed" {
  Kernel.tasks[9] = FakeTask { group: 9 }
  Kernel.tasks[10] = FakeTask { parent: 9, group: 10 }
  Kernel.tasks[11] = FakeTask { parent: 10, group: 10 }
  upload = marked(Job { name: "upload", pid: 11, worth: 1, guess: 5m })
  expect run(request([upload]), "state", 5s) fails Objection.tied("upload", 10)
  expect stopped().is_empty()

  script = Job { name: "script", pid: 10, worth: 0, guess: 1m, needs: [0] }
  watch_during(request([upload, script]), () => {
    wait(10s)
    expect stopped() == [10] and row_of("script").ends_with("no job in the plan needs it")
    expect power_back("state")
  })
}

test "a marked script is resumed after the jobs that are tied to it, even if they don't fit" {
  jobs = script_jobs()
  run(request(jobs, spare_wh: 0.5), "state", 5s)
  expect stopped() == [10, 11, 12]

  var watch = begin_run(request([jobs[0], jobs[1], marked(jobs[2])], spare_wh: 0.5))
  expect revise_now(edit watch) is some(revision)
    and revision.choice.plan.chosen.is_empty()
    and revision.warnings.map(line => "finish: {line}")
      == jobs.map(job => outside_warning(job.name))
  expect stopped().is_empty() and Kernel.resume.calls.last()?.args.id.pid == 10
}

test "a marked job keeps its need from being paused, but not its script" {
  other = start("other", 20, 1, 2h)
  jobs = script_jobs()
  render = marked(Job { ..jobs[0], needs: [0] })
  asked = request([other, render, jobs[1], Job { ..jobs[2], needs: [1, 2] }], spare_wh: 5)
  var watch = begin_run(asked)
  _ = revise_now(edit watch)
  expect stopped() == [10, 12]
}

test "a mark doesn't free a script while a paused job that the list leaves out is tied to it" {
  jobs = start_members()
  run(request(jobs, spare_wh: 1), "state", 5s)
  run(request([marked(Job { ..jobs[3], needs: [] })], spare_wh: 99), "state", 5s)
  expect stopped() == [10, 11, 21]  // The script's own descendants are resumed.
  expect row_of("script").starts_with("script  wait")
    and row_of("script").contains("never paused, render is paused and tied to it")
}

test "however two runs mark the jobs, just the right ones are paused, and no script is freed early" {
  sim.set_max_delay(0ms)
  earlier_marks = each(0, 1, 2, 4, 8)
  spare_wh: WattHours = each(1, 8, 15, 99)
  for later_marks in 0..16 {
    jobs = start_members()
    for marks in [earlier_marks, later_marks] {
      asked = request(with_marks(jobs, marks), spare_wh)
      Kernel.signals.clear()
      var watch = begin_run(asked)
      revision = revise_now(edit watch) else panic("it's in charge")

      // Every job is tied to `script`, directly or not, and `packer` is tied to `backup` too.
      for member in Member.all {
        is_kept = asked.jobs[member.job].keep_running
          or asked.jobs[3].keep_running
          or (member is :packer and asked.jobs[2].keep_running)
        expect stopped().has(member.pid)
          == not (is_kept or revision.choice.plan.chosen.has(member.job))
        expect not (is_kept and Kernel.signals.any(sent => sent.is_stop and sent.pid == member.pid))
      }

      expect Kernel.signals.filter(is_unsafe) == []
    }

    expect power_back("state") and stopped().is_empty()
  }
}
