import system { FakeDisk }
import ./fake_kernel { FakeKernel, FakeTask, id_of }
import ./kernel { Kernel }

with Fs, Disk, FileInfo, FileControl = FakeDisk.new(),
  Kernel = FakeKernel { tasks: Map.of_pairs([(10, FakeTask { state: :stopped })]) }

// Only a test can have a timesheet that wasn't read from the file.
pub fn empty_sheet() -> Timesheet { Timesheet {} }

// Counts a pause of process 10 that began at the first uptime, as a command would at the second.
fn count(paused_at: Span, now: Span) {
  io.make_folders("state")
  pause = Pause { id: id_of(10), job: "job", uptime_ms: paused_at.ms() }
  snapshot = Snapshot { ..kernel.take_snapshot(), uptime: now }
  Timesheet.read("state").record("state", [pause], snapshot)
}

fn on_file() -> Span {
  Timesheet.read("state").time_paused(kernel.take_snapshot().processes[10], [], 1h)
}

test "pauses add up, and no part of one is counted twice" {
  count(100s, now: 110s)
  count(100s, now: 130s)
  count(200s, now: 205s)
  expect on_file() == 35s
}

test "a pause that someone else has ended counts only as far as it was seen" {
  count(100s, now: 110s)
  Kernel.set_state(10, :running)
  count(100s, now: 130s)
  expect on_file() == 10s
}

test "the file goes once its processes have ended" {
  count(100s, now: 110s)
  Kernel.set_state(10, :ended)
  count(100s, now: 130s)
  expect io.list_names("state").is_empty()
}

test "a file that's damaged or from before a reboot counts as empty" {
  count(100s, now: 110s)
  if each(true, false) { Kernel.boot = "second" } else { Fs.write_file("state/times.json", "") }
  expect on_file() == 0s
}
