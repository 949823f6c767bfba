// Pauses and resumes processes, and keeps a file of those that it has paused. Every run of the
// program shares that file, so one can resume what another paused before it was killed.
import io
import json { Json }
import ./kernel { Kernel, ProcessId }

pub data Pause {
  id: ProcessId,
  job: Text,
  uptime_ms: Size,            // when it was paused
  script: ProcessId? = none,  // the one that its job is tied to, which mustn't be resumed before it
}

data Record {
  boot: Text,
  watcher: Int? = none,  // the pid of the run that's in charge of this power cut
  pauses: List<Pause> = [],
}

Record is Json { is_saved = true }

claim every record: Record { json.decode_saved<Record>(json.encode(record)) == record }

// What a missing file stands for.
spec fn is_blank(record: Record) -> Bool { record.watcher is none and record.pauses.size == 0 }

// One turn at the file. Other runs wait until it's dropped.
pub type Ledger { path: Path, record: Record, _lock: io.Lock }
  // So what a method claims of the record is true of the file too, once that method has succeeded.
  claim every method {
    @path == old @path and if succeeds { is_on_file(@path, old @record, @record) }
  }

pub data Unreadable { path: Text, cause: json.Error }

pub Unreadable is Shown {
  fn text(self) -> LogLine { "{@path}, the list of paused jobs, can't be read: {@cause}" }
}

pub fn Ledger.open(folder: Path) -> Ledger {
  // It takes up all that's on file from this boot, and nothing from an earlier one.
  claim if succeeds { kernel.current_boot returned result.record.boot }
  claim if succeeds {
    io.exists(result.path) returned false or any io.read(path, _) returned contents {
      path == result.path and json.decode_saved<Record>(contents) returned _
    }
  }

  claim if succeeds {
    every json.decode_saved<Record>(_) returned saved {
      if saved.boot == result.record.boot {
        result.record == saved
      } else {
        is_blank(result.record)
      }
    }
  }

  claim if succeeds { json.decode_saved<Record> called or is_blank(result.record) }

  io.make_private_folders(folder)
  lock = io.lock("{folder}/")
  path: Path = "{folder}/paused.json"
  var record = Record { boot: kernel.current_boot() }
  if io.exists(path) {
    saved = json.decode_saved<Record>(io.read(path)) catch json.Error(cause) {
      fail Unreadable { path: "{path.display()}", cause }
    }

    // If the battery ran out, those processes are gone, and their ids may be others' now.
    if saved.boot == record.boot { record = saved }
  }

  Ledger { path, record, _lock: lock }
}

pub fn Ledger.pauses(self) -> [Pause] { @record.pauses }
pub fn Ledger.watcher(self) -> Int? { @record.watcher }

pub fn lists(pauses: [Pause], id: ProcessId) -> Bool {
  claim result == any pause in pauses {
    pause.id.pid == id.pid and pause.id.start_ticks == id.start_ticks
  }

  pauses.any(pause => pause.id == id)
}

fn save(path: Path, record: Record) {
  claim before io.remove(_, _) { is_blank(record) }
  claim before io.save(_, contents, _) { json.spells(contents, record) }
  claim if succeeds { io.save(path) returned _ or io.remove(path) returned _ }

  // Removing the file works even on a full disk.
  if record.watcher is none and record.pauses.is_empty() {
    io.remove(path)
  } else {
    io.save(path, json.encode(record))
  }
}

// Whether a file that held `was` has been left holding `now`.
spec fn is_on_file(path: Path, was: Record, now: Record) -> Bool {
  (save never called and now == was)
    or (last save(target, saved) returned _ and target == path and saved == now)
}

fn Ledger.replace(edit self, record: Record) {
  if record != @record { save(@path, record) }
  @record = record
}

// Puts this run in charge, in place of any other.
pub fn Ledger.take_charge(edit self, watcher: Int) {
  claim @record.pauses == old @record.pauses
  claim if succeeds { @record.watcher == watcher }

  @replace(Record { ..@record, watcher })
}

// Records which script each paused process is tied to. One that isn't in `ties` has none.
pub fn Ledger.retie(edit self, ties: [Pause]) {
  claim @record.watcher == old @record.watcher and @record.pauses.size == old @record.pauses.size
  claim every at, was in old @record.pauses { @record.pauses[at].id == was.id }
  claim if succeeds {
    every pause in @record.pauses {
      pause.script == ties.first_where(tie => tie.id == pause.id)?.script
    }
  }

  claim before save(_, saved) {
    every pause in old @record.pauses { lists(saved.pauses, pause.id) }
  }

  pauses = @record.pauses.map(pause => {
    Pause { ..pause, script: ties.first_where(tie => tie.id == pause.id)?.script }
  })

  @replace(Record { ..@record, pauses })
}

// Pauses these processes in order, and returns those that the system wouldn't let it pause.
pub fn Ledger.pause(edit self, wanted: [Pause]) -> List<Pause> {
  claim before Kernel.stop(id) { lists(wanted, id) }
  claim if succeeds {
    every pause in wanted { Kernel.stop(pause.id) called }
  }

  // A process is on file before it's stopped, so that a kill can't leave it stopped for good.
  claim before Kernel.stop(id) { last save(_, saved) returned _ and lists(saved.pauses, id) }

  // Afterward the file has gained just the processes that this call stopped, and has lost none.
  claim if succeeds {
    every pause in @record.pauses {
      lists(old @record.pauses, pause.id) or Kernel.stop(pause.id) returned :stopped
    }
  }

  claim every Kernel.stop(id) returned answer {
    if answer is :stopped { lists(@record.pauses, id) }
  }

  claim every pause in old @record.pauses { lists(@record.pauses, pause.id) }
  claim @record.watcher == old @record.watcher

  // Nor does any save on the way lose one.
  claim before save(_, saved) {
    every pause in old @record.pauses { lists(saved.pauses, pause.id) }
  }

  claim before save(_, saved) {
    every Kernel.stop(id) returned answer {
      if answer is :stopped { lists(saved.pauses, id) }
    }
  }

  // Each of these is saved with the time of this pause, and not of an earlier one.
  claim before save(_, saved) {
    every pause in saved.pauses { wanted.has(pause) or not lists(wanted, pause.id) }
  }

  // One that someone else has resumed is on file already, and keeps its place ahead of its
  // children.
  earlier = @record.pauses.map(was => wanted.first_where(pause => pause.id == was.id) else was)
  fresh = wanted.filter(pause => not lists(earlier, pause.id))

  // This saves even if nothing is new. A `power_back` that couldn't save has left this run in
  // charge and what it resumed on file, and then the same failure keeps those from being paused
  // again.
  intended = Record { ..@record, pauses: earlier + fresh }
  save(@path, intended)
  @record = intended

  var remaining = earlier, refused = List<Pause>()
  for pause in wanted {
    match Kernel.stop(pause.id) {
      :stopped => if not lists(remaining, pause.id) { remaining.push(pause) }
      :already_stopped | :gone => {}
      :refused => refused.push(pause)
    }
  }

  @replace(Record { ..@record, pauses: remaining })
  refused
}

// `refused` also has the scripts that were kept paused for the sake of a process that still is.
pub data Resumption { resumed: List<Pause> = [], refused: List<Pause> = [] }

// Whether the system has said that this process is running again, or has ended.
spec fn is_released(id: ProcessId) -> Bool {
  Kernel.resume(id) returned :resumed or Kernel.resume(id) returned :gone
}

// Rule 3: a process that has been resumed is off the list, so it's left alone if the owner stops
// it.
spec fn has_only_still_paused(now: [Pause], was: [Pause]) -> Bool {
  every pause in now { was.has(pause) and not is_released(pause.id) }
}

// Rule 4: no other leaves the list. This is claimed before each save too, to cover a kill.
spec fn keeps_still_paused(now: [Pause], was: [Pause]) -> Bool {
  every pause in was { lists(now, pause.id) or is_released(pause.id) }
}

// Rule 7: whether this is the script of a process that's still paused.
spec fn is_held(id: ProcessId, pauses: [Pause]) -> Bool {
  any pause in pauses { pause.script == id and not is_released(pause.id) }
}

// Resumes those of these processes that it had paused.
pub fn Ledger.resume(edit self, ids: [ProcessId]) -> Resumption {
  claim before Kernel.resume(id) { lists(old @record.pauses, id) and ids.has(id) }
  claim before Kernel.resume(id) { not is_held(id, old @record.pauses) }
  claim every pause in old @record.pauses {
    if ids.has(pause.id) {
      Kernel.resume(pause.id) called or is_held(pause.id, old @record.pauses)
    }
  }

  claim if succeeds { has_only_still_paused(@record.pauses, old @record.pauses) }
  claim keeps_still_paused(@record.pauses, old @record.pauses)
  claim before save(_, saved) { keeps_still_paused(saved.pauses, old @record.pauses) }
  claim @record.watcher == old @record.watcher

  // One that was asked for stays on file only for a reason.
  claim if succeeds {
    every pause in @record.pauses {
      not ids.has(pause.id)
        or Kernel.resume(pause.id) returned :refused
        or any tied in @record.pauses { tied.script == pause.id }
    }
  }

  outcome = send_resume(@record.pauses.filter(pause => ids.has(pause.id)), @record.pauses)
  remaining =
    @record.pauses.filter(pause => not ids.has(pause.id) or lists(outcome.refused, pause.id))
  @replace(Record { ..@record, pauses: remaining })
  outcome
}

// Resumes everything that it had paused, and leaves no run in charge.
pub fn Ledger.power_back(edit self) -> Resumption {
  claim before Kernel.resume(id) { lists(old @record.pauses, id) }
  claim before Kernel.resume(id) { not is_held(id, old @record.pauses) }
  claim every pause in old @record.pauses {
    Kernel.resume(pause.id) called or is_held(pause.id, old @record.pauses)
  }

  claim if succeeds { has_only_still_paused(@record.pauses, old @record.pauses) }
  claim keeps_still_paused(@record.pauses, old @record.pauses)
  claim before save(_, saved) { keeps_still_paused(saved.pauses, old @record.pauses) }
  claim if succeeds { @record.watcher is none and result.refused == @record.pauses }

  outcome = send_resume(@record.pauses, @record.pauses)
  @replace(Record { ..@record, watcher: none, pauses: outcome.refused })
  outcome
}

// Whether these are the processes that have been sent a resume, and those of them that it released.
spec fn is_tally(tried: Set<ProcessId>, released: Set<ProcessId>, wanted: [Pause]) -> Bool {
  (every id in tried { Kernel.resume(id) called })
    and (every id in released { is_released(id) })
    and every Kernel.resume(id) returned answer {
      lists(wanted, id) and (answer is :refused or released.has(id))
    }
}

// Children go first, since a parent that wakes to find its child stopped may give up on it. A
// script waits for those of `listed` that are tied to it, which takes another sweep if it was
// paused last.
fn send_resume(wanted: [Pause], listed: [Pause]) -> Resumption {
  claim before Kernel.resume(id) { lists(wanted, id) and not is_held(id, listed) }
  claim every pause in wanted { Kernel.resume(pause.id) called or is_held(pause.id, listed) }
  claim every Kernel.resume(id) returned _ { lists(wanted, id) }
  claim has_only_still_paused(result.refused, wanted)
  claim keeps_still_paused(result.refused, wanted)

  ties = listed.filter(pause => pause.script is not none)
  var resumed = List<Pause>(), tried = Set<ProcessId>(), released = Set<ProcessId>()
  loop {
    invariant is_tally(tried, released, wanted)

    var is_done = true
    for at, pause in reverse wanted {
      invariant is_tally(tried, released, wanted)
      invariant if is_done {
        every later in at..wanted.size {
          tried.has(wanted[later].id) or is_held(wanted[later].id, listed)
        }
      }

      if ties.any(tie => tie.script == pause.id and not released.has(tie.id)) { continue }
      if not tried.add(pause.id) { continue }
      is_done = false
      answer = Kernel.resume(pause.id)
      if answer is :resumed { resumed.push(pause) }
      if answer is not :refused { released.add(pause.id) }
    }

    if is_done { break }
  }

  Resumption {
    resumed: resumed.reversed(),
    refused: wanted.filter(pause => not released.has(pause.id)),
  }
}
