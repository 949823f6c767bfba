import sim
import system { FakeDisk }
import ./fake_kernel { FakeKernel, FakeTask, id_of, stopped }
import ./jobs { Pid }

with Fs, Disk, FileInfo, FileControl = FakeDisk.new(),
  Kernel = FakeKernel { tasks: Map.of([10, 11, 12], pid => (pid, FakeTask {})) }

fn pause_pids(pids: [Pid]) -> List<Pause> {
  var ledger = Ledger.open("state")
  ledger.pause(pids.map(pid => Pause { id: id_of(pid), job: "job", uptime_ms: 0 }))
}

fn bring_power_back() -> Resumption {
  var ledger = Ledger.open("state")
  ledger.power_back()
}

test "a later run resumes what was paused, children first, and not what the owner stopped" {
  Kernel.set_state(12, :stopped)
  _ = pause_pids([10, 11, 12])
  expect stopped() == [10, 11, 12]
  expect bring_power_back().resumed.size == 2 and stopped() == [12]
  expect Kernel.resume.calls.map(call => Int(call.args.id.pid)) == [11, 10]
}

test "pausing twice doesn't forget a process" {
  _ = pause_pids([10])
  _ = pause_pids([10, 11])
  expect bring_power_back().resumed.size == 2 and stopped().is_empty()
}

test "a process that was resumed is no longer its business" {
  _ = pause_pids([10, 11])
  var ledger = Ledger.open("state")
  expect ledger.resume([id_of(10), id_of(12)]).resumed.size == 1
  Kernel.set_state(10, :stopped)
  expect ledger.power_back().resumed.size == 1 and stopped() == [10]
}

// The pids in the saved list of paused processes.
pub fn listed() -> List<Int> {
  Ledger.open("state").pauses().map(pause => Int(pause.id.pid))
}

fn resume_pids(pids: [Pid]) -> Resumption {
  var ledger = Ledger.open("state")
  ledger.resume(pids.map(id_of))
}

test "the file loses what was resumed or has ended, and keeps what was refused or not asked for" {
  Kernel.tasks[13] = FakeTask {}
  _ = pause_pids([10, 11, 12, 13])
  Kernel.set_state(11, :ended)
  Kernel.tasks[12] = FakeTask { state: :stopped, is_foreign: true }
  _ = resume_pids([10, 11, 12])
  expect listed() == [12, 13] and stopped() == [12, 13]

  Kernel.set_state(10, :stopped)
  _ = bring_power_back()
  expect listed() == [12] and stopped() == [10, 12]
}

test "a process that's on file twice is resumed once" {
  pause = Pause { id: id_of(10), job: "job", uptime_ms: 0 }
  Fs.write_file("state/paused.json", json.encode(Record { boot: "first", pauses: [pause, pause] }))
  _ = bring_power_back()
  expect Kernel.resume.calls.size == 1 and listed().is_empty()
}

test "a stranger with an old pid is left alone, in this boot or the next" {
  _ = pause_pids([10])
  if each(true, false) {
    Kernel.boot = "second"
  } else {
    Kernel.tasks[10] = FakeTask { start_ticks: 7, state: :stopped }
  }

  expect bring_power_back() == Resumption {} and stopped() == [10]
}

test "a refusal is reported, and a process that wasn't resumed stays on file" {
  Kernel.tasks[10] = FakeTask { is_foreign: true }
  expect pause_pids([10, 11]).map(pause => pause.id) == [id_of(10)]
  Kernel.resume.answer_next(:refused)
  expect bring_power_back().refused.map(pause => pause.id) == [id_of(11)]
  expect bring_power_back().resumed.size == 1 and stopped().is_empty()
}

test "a process that has ended by the time it's paused isn't kept on file" {
  Kernel.set_state(10, :ended)
  expect pause_pids([10]).is_empty() and Ledger.open("state").pauses().is_empty()
}

test "if the boot can't be told, nothing is signaled" {
  _ = pause_pids([10])
  Kernel.boot_id.answer_next(:failed(io.error("/proc", :other)))
  expect bring_power_back() fails io.Error { .. }
  expect stopped() == [10]
}

test "on a full disk nothing is paused, and everything can still be resumed" {
  _ = pause_pids([10])
  Fs.free_bytes = 0
  expect pause_pids([11]) fails io.Error { reason: :full, .. }
  expect stopped() == [10]
  expect bring_power_back().resumed.size == 1 and stopped().is_empty()
}

test "a damaged file is reported, and isn't overwritten" {
  Fs.write_file("state/paused.json", "\{")
  expect pause_pids([10]) fails Unreadable { .. }
  expect io.read_text("state/paused.json") == "\{"
}

test "wherever it's killed or the disk fails, all that it paused can be resumed" {
  simulate(() => sim.with_crashes(() => {
    {
      _ = pause_pids([10, 11])
      _ = pause_pids([12])
      var ledger = Ledger.open("state")
      _ = ledger.resume([id_of(10)])
    } catch _ {}
  }))

  _ = bring_power_back()
  expect stopped().is_empty()
}
