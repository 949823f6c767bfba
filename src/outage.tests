// The helpers for the tests in stories/, which try the commands on a simulated machine.
import system { FakeDisk, FakeStdout }
import unix { FakeStderr }
import ./energy { Supply }
import ./fake_kernel { FakeKernel, FakeTask }
import ./jobs { Job, Pid }
import ./plan { Worth }

with Fs, Disk, FileInfo, FileControl = FakeDisk.new(),
  Kernel = FakeKernel {},
  Stdout = FakeStdout.new(),
  Stderr = FakeStderr.new()

// What a job is measured by.
pub type Measure =
  | file   // /data/PID
  | reads  // a folder with the job's name
  | guess  // one that's exactly right

// Starts a job in a session of its own. It has kept one core busy for `age`, and has `left` to go.
pub fn start(
  name: Str,
  pid: Pid,
  worth: Worth,
  left: Duration,
  needs: [Size] = [],
  measure: Measure = :file,
  age: Duration = 100s,
) -> Job {
  Kernel.catch_up()
  Kernel.tasks[pid] = FakeTask {
    group: pid,
    session: pid,
    start_ticks: (Kernel.uptime - age).ms() / 10,
    done: age,
    cpu: age,
    total: age + left,
    has_input: measure is not :guess,
  }

  job = Job { name, pid, worth, needs }
  match measure {
    :file => job
    :guess => Job { ..job, guess: left }
    :reads => {
      Kernel.folders[name] = (age + left).micros()
      Job { ..job, reads: [name] }
    }
  }
}

pub fn marked(job: Job) -> Job { Job { ..job, keep_running: true } }

// Marks each of these jobs whose bit is set in `marks`, and no other.
pub fn with_marks(jobs: [Job], marks: Int) -> List<Job> {
  List.filled_by(jobs.size, at => Job { ..jobs[at], keep_running: ((marks >> at) & 1) == 1 })
}

pub type WattHours = Decimal(3)

// The drawn tests count their spare energy in these.
pub fn half_watt_hours(count: Int) -> WattHours { WattHours.units(500 * count) }

// Being on takes 30 Wh an hour, and each busy core takes 10 more.
pub fn request(jobs: [Job], spare_wh: WattHours = 45, own_pid: Int = 99) -> Request {
  supply = Supply { stored: 15_000 + spare_wh.units, reserve: 15_000, idle: 30, per_core: 10 }
  Request { supply, jobs, list_age: 0s, own_pid }
}

pub fn wait(time: Duration) { _ = tasks.sleep(time) }

pub fn plan_during(asked: Request, story: concurrent fn()) {
  _ = tasks.all(() => show_plan(asked, "state"), story)
}

// Keeps watch while the rest of the story happens, and waits for both to end.
pub fn watch_during(asked: Request, story: concurrent fn()) {
  _ = tasks.all(() => run(asked, "state", 5s), story)
}

// These two take a run one step at a time.
pub fn begin_run(asked: Request) -> Watch { begin_watch(asked, "state", :in_charge) }

// Returns none if the run is no longer in charge.
pub fn revise_now(edit watch: Watch) -> Revision? {
  if revise(edit watch, "state", 99) is :revised(revision) { revision } else { none }
}

pub fn printed() -> Text { Stdout.out.utf8_lossy() }

pub fn warnings() -> List<Text> { Stderr.bytes.utf8_lossy().lines().map(line => "{line}") }

// The job's row in the latest plan.
pub fn row_of(job: Str) -> Text {
  printed().lines().last_where(line => line.starts_with("{job} ")) else ""
}

pub fn verdict_of(job: Str) -> Text { row_of(job).words().get(1) else "" }
