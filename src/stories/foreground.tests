// Jobs in the foreground of a terminal.
import system { FakeDisk, FakeStdout }
import unix { FakeStderr }
import ../admission { Objection }
import ../fake_kernel { FakeKernel, FakeTask, stopped }
import ../jobs { Pid }
import ../kernel { Kernel, State }
import ../ledger { Ledger, listed }
import ../outage {
  begin_run, half_watt_hours, marked, power_back, printed, request, revise_now, row_of, run,
  show_plan, start, verdict_of, wait, warnings, watch_during, with_marks,
}
import ../report
import ./scripts { script_jobs }

with Fs, Disk, FileInfo, FileControl = FakeDisk.new(),
  Kernel = FakeKernel {},
  Stdout = FakeStdout.new(),
  Stderr = FakeStderr.new()

test "a list with a foreground job is refused for that, even if it's tied to a script too" {
  _ = begin_run(request([start("other", 20, 1, 2h)], spare_wh: 5))
  jobs = script_jobs()
  for pid in 10..=12 { Kernel.tasks[pid].is_foreground = true }
  asked = request(jobs[..each(1, 3)], spare_wh: 5, own_pid: 98)
  expect run(asked, "state", 5s) fails Objection.in_foreground("render")
  expect show_plan(asked, "state") fails Objection.in_foreground("render")
  expect Kernel.stop never called and Ledger.open("state").watcher() == 99

  // Those that are treated as marked are accepted.
  expect show_plan(request([jobs[0], jobs[1], marked(jobs[2])], spare_wh: 500), "state") succeeds
  expect warnings() == []
}

test "a job that comes to the foreground between the plan and the pause is left running" {
  var watch = begin_run(request([start("render", 10, 9, 2h)], spare_wh: 5))
  Kernel.snapshot.answer_next(:ok(kernel.take_snapshot()))
  Kernel.tasks[10].is_foreground = true
  expect revise_now(edit watch) is some(revision)
    and revision.warnings
      == ["job render is left running, since it's in the foreground of a terminal"]
  expect Kernel.stop never called
}

test "a paused job runs after fg, is the owner's after Ctrl-Z, and is paused again after bg" {
  jobs = [start("render", 10, 8, 150m, measure: :guess), start("save", 11, 1, 5m, measure: :guess)]
  watch_during(request(jobs), () => {
    wait(10s)
    expect stopped() == [10]

    set_on_terminal(10, :running, is_foreground: true)
    expect verdict_of("render") == "run" and stopped().is_empty()

    set_on_terminal(10, :stopped, is_foreground: false)
    expect verdict_of("render") == "wait"
      and row_of("render").ends_with("someone else stopped it, so it won't be resumed")

    set_on_terminal(10, :running, is_foreground: false)
    expect stopped() == [10]
    expect power_back("state") and printed().ends_with("Resumed: render\n")
  })

  expect stopped().is_empty()
}

// Plays the owner's shell, and waits for the next revision.
fn set_on_terminal(pid: Pid, state: State, is_foreground: Bool) {
  Kernel.tasks[pid].is_foreground = is_foreground
  Kernel.set_state(pid, state)
  wait(5s)
}

type Keystroke = fg(job: u8) | bg(job: u8) | new_run(spare: u8, marks: u8) | power_back
type Session = List<Keystroke> where it.size <= 12

test "however jobs go to and from the foreground, none is paused there, or said to be" (
  session: Session,
) {
  // Each job has a terminal of its own, and a child in another group, which `fg` doesn't resume.
  jobs = List.filled_by(3, at => start("j{at}", 10 + at, 1 + at, 20m, measure: :guess))
  for job in jobs {
    Kernel.tasks[job.pid + 10] = FakeTask { parent: job.pid, group: job.pid + 10, session: job.pid }
  }

  var watch = begin_run(request(jobs, spare_wh: 20))
  for keystroke in session {
    match keystroke {
      :fg(job) | :bg(job) => {
        pid = 10 + Int(job) % 3
        Kernel.tasks[pid].is_foreground = keystroke is :fg(_)
        Kernel.set_state(pid, :running)
      }
      :new_run(spare, marks) => {
        asked = request(with_marks(jobs, marks), half_watt_hours(spare))
        must_refuse =
          asked.jobs.any(job => Kernel.tasks[job.pid].is_foreground and not job.keep_running)
        var refusal = ""
        watch = begin_run(asked) catch Objection(e) {
          refusal = "{e}"
          watch
        }

        expect refusal.contains("foreground") == must_refuse
      }
      :power_back => expect power_back("state")
    }

    wait(5s)
    revision = revise_now(edit watch) else continue
    verdicts = report.verdicts(watch, revision.choice.plan)
    for at, tracked in watch.jobs {
      pid = tracked.job.pid
      is_foreground = Kernel.tasks[pid].is_foreground
      must_wait =
        not (is_foreground or tracked.job.keep_running or revision.choice.plan.chosen.has(at))
      for process in [pid, pid + 10] {
        expect stopped().has(process) == must_wait and listed().has(process) == must_wait
      }

      expect (verdicts[at] is :wait) == must_wait
      expect revision.warnings.any(line => line.contains("j{at} ") and line.contains("foreground"))
        == (is_foreground and not tracked.job.keep_running)
    }
  }
}
