// Remembers how much of each process's life wasn't running time, which /proc doesn't show. That has
// to outlast `power-back`, so it has a file of its own, which is used during a turn at the ledger.
// Losing the file only makes jobs look slower than they are.
import io
import json { Json }
import ./energy { Span }
import ./kernel { Process, ProcessId, Snapshot }
import ./ledger { Pause }
import ./progress { Work }

data Entry {
  id: ProcessId,
  paused_ms: Size = 0,
  counted_to_ms: Size = 0,  // the uptime that `paused_ms` goes up to
  // Its job's running time and processor time when that was last seen waiting for its needs.
  waited_ms: Size = 0,
  waited_cpu_ms: Size = 0,
}

data Page { boot: Text, entries: List<Entry> }

Page is Json { is_saved = true }

pub type Timesheet { entries: Map<ProcessId, Entry> = Map() }

// What the job with this first process did while it waited for its needs.
pub data Wait { root: ProcessId, work: Work }

fn path_in(folder: Path) -> Path { "{folder}/times.json" }

pub fn Timesheet.read(folder: Path) -> Timesheet {
  contents = io.read(path_in(folder)) catch io.Error { reason: :missing, .. } {
    return Timesheet {}
  }

  // It's saved without a sync, so a battery that ran out may have left it damaged.
  page = json.decode_saved<Page>(contents) catch _ { return Timesheet {} }
  if page.boot != kernel.current_boot() { return Timesheet {} }
  Timesheet { entries: Map.of(page.entries, entry => (entry.id, entry)) }
}

// Brings the file up to date. A pause leaves the ledger when it ends, so this has to come before
// anything is resumed.
pub fn Timesheet.record(
  edit self,
  folder: Path,
  pauses: [Pause],
  snapshot: Snapshot,
  waits: [Wait] = [],
) {
  @count_pauses(pauses, snapshot)
  for wait in waits { @note_wait(wait) }
  @save(folder)
}

fn Timesheet.save(self, folder: Path) {
  if @entries.is_empty() { return io.remove(path_in(folder), durable: false) }
  page = Page { boot: kernel.current_boot(), entries: @entries.values() }
  io.save(path_in(folder), json.encode(page), durable: false)
}

fn Timesheet.entry(self, id: ProcessId) -> Entry { @entries.get(id) else Entry { id } }

pub fn Timesheet.wait_of(self, root: ProcessId) -> Work {
  entry = @entry(root)
  Work { time: 1ms * entry.waited_ms, cpu: 1ms * entry.waited_cpu_ms }
}

fn Timesheet.note_wait(edit self, wait: Wait) {
  if wait.work == @wait_of(wait.root) { return }
  @entries[wait.root] = Entry {
    ..@entry(wait.root),
    waited_ms: wait.work.time.ms(),
    waited_cpu_ms: wait.work.cpu.ms(),
  }
}

// How long this program has kept a process paused in all, with any pause that's still going on.
pub fn Timesheet.time_paused(self, process: Process, pauses: [Pause], uptime: Span) -> Span {
  pause = pauses.first_where(pause => pause.id == process.id and process.state is :stopped)
  entry = @entry(process.id)
  1ms * (if pause is some(current) { entry.with_pause(current, uptime) } else { entry }).paused_ms
}

// Counts the pauses that are still going on up to now, and forgets the processes that have ended.
// A process that someone else has resumed gains nothing, since there's no telling when that was.
fn Timesheet.count_pauses(edit self, pauses: [Pause], snapshot: Snapshot) {
  for pause in pauses {
    if snapshot.alive(pause.id)?.state != :stopped { continue }
    @entries[pause.id] = @entry(pause.id).with_pause(pause, snapshot.uptime)
  }

  @entries.retain((id, _) => snapshot.alive(id) is not none)
}

fn Entry.with_pause(self, pause: Pause, uptime: Span) -> Entry {
  from_ms = max(pause.uptime_ms, @counted_to_ms)
  to_ms = max(uptime.ms(), from_ms)
  Entry { ..self, paused_ms: @paused_ms + to_ms - from_ms, counted_to_ms: to_ms }
}
