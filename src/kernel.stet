// What the program asks of the operating system. src/linux.stet is the real thing.
import io
import ./energy { Cores, Span }
import ./jobs { Pid }
import ./totals { Gap, Total }

// Pids are reused, but in one boot no two processes have the same pid and start.
pub data ProcessId { pid: Pid, start_ticks: Size }

pub type State =
  | running  // or waiting for something, of its own accord
  | stopped
  | ended  // but not yet reaped by its parent

// A process group, and the session that it's in.
pub data Group { id: Int, session: Int }

pub data Process {
  id: ProcessId,
  parent: Int,
  group: Group,
  state: State,
  cpu: Span,                    // its processor time, with that of the children that it has reaped
  is_foreground: Bool = false,  // whether its group is the one in the foreground of its terminal
}

// How long a thread has had a core, and how long it has been ready to run but without one.
pub data Thread { id: Int, ran: Span, queued: Span }

// The whole machine at one time.
pub data Snapshot {
  uptime: Span,
  busy: Span,  // the time that the cores have spent working since the boot, added together
  cores: Cores,
  processes: Map<Int, Process>,
  init_group: Group? = none,  // that of process 1, which in a container may be the owner's shell
}

// This stays the same when a file is renamed or deleted.
pub data FileId { device: Int, inode: Int }

// A regular file that a process has open for reading.
pub data Input {
  id: FileId,
  path: Text,
  position: Size,
  size: Size,
  is_deleted: Bool = false,  // if so, the path is that of its link in /proc
}

pub port Kernel {
  snapshot() within forever -> ok(Snapshot) | failed(io.Error)

  // This leaves out the files that can't be examined, such as another user's.
  inputs(pid: Pid, with_writable: Bool) within forever -> List<Input>

  // This leaves out those that have ended, and is empty if Linux doesn't keep these counts.
  threads(pid: Pid) within forever -> List<Thread>

  // This includes the children that it has waited for, and is none if it's gone or hidden.
  bytes_read(pid: Pid) within forever -> Size?
  add_up(paths: [Text]) within forever -> ok(Total) | failed(Gap)

  // This differs each time that the machine starts.
  boot_id() within forever -> ok(Text) | failed(io.Error)

  // Whether anything has this pid, even a thread or a hidden process, which a snapshot leaves out.
  is_in_use(pid: Pid) -> Bool

  // Whether it's known to belong to a user whose processes this one may not signal.
  is_foreign(pid: Pid) -> Bool
  stop(id: ProcessId) -> stopped | already_stopped | gone | refused
  resume(id: ProcessId) -> resumed | gone | refused
}

pub fn take_snapshot() -> Snapshot {
  match Kernel.snapshot() {
    :ok(snapshot) => snapshot
    :failed(e) => fail e
    :timed_out | :canceled | :malformed => fail io.error("/proc", :canceled)
  }
}

pub fn current_boot() -> Text {
  match Kernel.boot_id() {
    :ok(id) => id
    :failed(e) => fail e
    :timed_out | :canceled | :malformed => fail io.error("/proc", :canceled)
  }
}

pub fn inputs_of(pid: Pid, with_writable: Bool) -> List<Input> {
  :ok(inputs) = Kernel.inputs(pid, with_writable) else fail io.error("/proc", :canceled)
  inputs
}

pub fn threads_of(pid: Pid) -> List<Thread> {
  :ok(threads) = Kernel.threads(pid) else fail io.error("/proc", :canceled)
  threads
}

pub fn bytes_read_by(pid: Pid) -> Size? {
  :ok(bytes) = Kernel.bytes_read(pid) else fail io.error("/proc", :canceled)
  bytes
}

// /proc counts time in hundredths of a second, on every processor that Stet builds for.
pub fn from_ticks(ticks: Size) -> Span { 10ms * ticks }

// The process with this id, unless it has ended.
pub fn Snapshot.alive(self, id: ProcessId) -> Process? {
  claim (result is not none)
    == (@processes.get(id.pid) is some(found) and found.id == id and found.state is not :ended)
  claim result is none or result == @processes.get(id.pid)

  process = try @processes.get(id.pid)
  if process.id == id and process.state is not :ended { process } else { none }
}

// Whether the job with this first process is in the foreground. Whatever gave it the terminal would
// notice a pause: a shell goes on to the rest of its command line, and tmux resumes it.
pub fn Snapshot.is_in_foreground(self, root: ProcessId) -> Bool {
  @alive(root) is some(process) and process.is_foreground
}

// Whether each of these after the first is a child of an earlier one, and isn't one of
// `other_roots`.
pub spec fn descend_from_first(members: [Process], other_roots: [ProcessId]) -> Bool {
  every at in 1..members.size {
    not other_roots.has(members[at].id)
      and any earlier in 0..at { is_child(members[at], members[earlier]) }
  }
}

spec fn is_child(child: Process, parent: Process) -> Bool {
  child.parent == parent.id.pid and child.id.start_ticks >= parent.id.start_ticks
}

pub spec fn Snapshot.shows(self, process: Process) -> Bool {
  any _, seen in @processes { seen == process }
}

// A process and all that descend from it, with parents before their children. It leaves out the
// `other_roots` and their descendants, which are jobs of their own.
pub fn Snapshot.family(self, root: ProcessId, other_roots: [ProcessId]) -> List<Process> {
  claim result.first() == @alive(root)
  claim descend_from_first(result, other_roots)
  claim every member in result { @shows(member) }

  var children = Map<Int, List<Process>>()
  for _, process in @processes {
    if process.id != root { children.get_or_insert(process.parent, []).push(process) }
  }

  var family: List<Process> = [@alive(root) else return []], next = 0
  while family.get(next) is some(parent) {
    invariant every pid, brood in children {
      every child in brood { child.parent == pid and @shows(child) }
    }

    invariant descend_from_first(family, other_roots)
    invariant every member in family { @shows(member) }

    for child in children.swap_remove(parent.id.pid) else [] {
      // One that's older than its parent was read just before its real parent's pid was reused.
      is_younger = child.id.start_ticks >= parent.id.start_ticks
      if is_younger and not other_roots.has(child.id) { family.push(child) }
    }

    next += 1
  }

  family
}

// Whether each process is listed under its own pid.
pub spec fn Snapshot.is_by_pid(self) -> Bool {
  every pid, process in @processes { process.id.pid == pid }
}

pub spec fn are_apart(ours: [Process], theirs: [Process]) -> Bool {
  every one in ours {
    every other in theirs { one.id.pid != other.id.pid }
  }
}

// No process is part of two jobs.
pub proof fn families_are_apart(
  snapshot: Snapshot,
  a: ProcessId,
  b: ProcessId,
  roots: [ProcessId],
) {
  require snapshot.is_by_pid(), a != b, roots.has(a), roots.has(b)
  claim are_apart(snapshot.family(a, roots), snapshot.family(b, roots))

  ours = snapshot.family(a, roots)
  theirs = snapshot.family(b, roots)
  eldest_are_apart(snapshot, ours, theirs, roots, ours.size)
}

// A process that was in both families would have its parent in both, and so on up to a root.
proof fn eldest_are_apart(
  snapshot: Snapshot,
  ours: [Process],
  theirs: [Process],
  roots: [ProcessId],
  count: Int,
) {
  require snapshot.is_by_pid(), 0 <= count <= ours.size
  require every member in ours { snapshot.shows(member) }
  require every member in theirs { snapshot.shows(member) }
  require descend_from_first(ours, roots), descend_from_first(theirs, roots)
  require if ours.size > 0 and theirs.size > 0 {
    ours[0].id != theirs[0].id and roots.has(ours[0].id) and roots.has(theirs[0].id)
  }

  claim every at in 0..count {
    every other in theirs { ours[at].id.pid != other.id.pid }
  }

  decreases count

  if count > 0 { eldest_are_apart(snapshot, ours, theirs, roots, count - 1) }
}

// Whether it's alive, and its parent is in the same session but another group. When a group loses
// its last anchor while any member is stopped, Linux hangs up on all of it.
pub fn Snapshot.is_anchor(self, process: Process) -> Bool {
  above = if process.parent == 1 { @init_group } else { @processes.get(process.parent)?.group }
  process.state is not :ended
    and above is some(group)
    and group.session == process.group.session
    and group.id != process.group.id
}

// The anchors of this process's group, oldest first. It's tied to none if it's one of them.
pub fn Snapshot.anchors_tied_to(self, id: ProcessId) -> List<Process> {
  claim every anchor in result {
    @shows(anchor) and anchor.group == @alive(id)?.group and @is_anchor(anchor)
  }

  claim if @alive(id) is some(named) and not @is_anchor(named) {
    every _, other in @processes {
      if other.group == named.group and @is_anchor(other) { result.has(other) }
    }
  } else {
    result.is_empty()
  }

  process = @alive(id) else return []
  if @is_anchor(process) { return [] }
  @processes
    .filter_map((_, other) => {
      if other.group == process.group and @is_anchor(other) { other } else { none }
    })
    .sorted_by(anchor => (anchor.id.start_ticks, anchor.id.pid))
}
