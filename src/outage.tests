import sim
import system { FakeDisk, FakeStdout }
import ./energy { Supply }
import ./fake_kernel { FakeKernel, FakeTask }
import ./jobs { Job, Pid }
import ./kernel { Kernel }
import ./plan { Worth }

with Fs, Disk, FileInfo, FileControl = FakeDisk.new(),
  Kernel = FakeKernel {},
  Stdout = FakeStdout.new()

// Starts a job that has this long to go.
fn start(name: Str, pid: Pid, worth: Worth, left: Duration, needs: [Size] = []) -> Job {
  Kernel.tasks[pid] = FakeTask { total: 100s + left }
  Job { name, pid, worth, needs }
}

// Being on takes 0.6 Wh a minute, and so does each busy core.
fn request(jobs: [Job], spare_wh: Int) -> Request {
  supply = Supply { stored: 1000 * (spare_wh + 10), reserve: 10_000, idle: 36, per_core: 36 }
  Request { supply, jobs, list_age: 0s, own_pid: 99 }
}

fn printed() -> Text { Stdout.out.utf8_lossy() }

test "the plan says why each job must wait, and signals nothing" {
  sim.set_max_delay(0ms)
  jobs = [
    start("export", 10, 0, 5m),
    start("upload", 11, 9, 5m, needs: [0]),
    start("render", 12, 20, 2h),
    start("mail", 13, 5, 1m, needs: [2]),
    start("index", 14, 0, 1m),
    start("editor", 15, 1, 1m),
    start("mystery", 16, 1, 1m),
    start("quick", 17, 1, 1s),
  ]

  Kernel.set_state(15, :stopped)
  Kernel.tasks[16] = FakeTask { has_input: false }
  show_plan(request(jobs, spare_wh: 14), "state")

  // The plan has 298 s of a core for each job, and the idle draw for one and then the other.
  expect printed() == """
    After 2s, the battery is about 13.850 Wh above the reserve of 10.000 Wh.
    JOB      PLAN      WORTH  TIME LEFT  NOTE
    export   run           0     4m 58s  25% through /data/10
    upload   run           9     4m 58s  25% through /data/11
    render   wait         20     1h 59m  short by 136.070 Wh
    mail     wait          5        58s  needs render
    index    wait          0        58s  no job in the plan needs it
    editor   wait          1             someone else stopped it, so it won't be resumed
    mystery  wait          1             no input position to go by: give it minutes_left
    quick    finished      1
    The plan is worth 9, and costs about 11.920 Wh.

    """
  expect Kernel.stop never called and Kernel.resume never called
}
