// Provides `Kernel`, by reading /proc and sending signals.
import io
import system { Disk }
import unix { ProcessControl }
import ./energy { Cores, Span }
import ./jobs { Pid }
import ./kernel {
  FileId, Group, Input, Kernel, Process, ProcessId, Snapshot, State, Thread, from_ticks,
}
import ./totals { Gap }

pub data Linux {}

pub Linux is Kernel {
  fn snapshot(self) -> Kernel.snapshot {
    :ok(read_snapshot() catch e { return :failed(e) })
  }

  fn inputs(self, pid: Pid, with_writable: Bool) -> Kernel.inputs {
    :ok(read_inputs(pid, with_writable))
  }

  fn threads(self, pid: Pid) -> Kernel.threads { :ok(read_threads(pid)) }
  fn bytes_read(self, pid: Pid) -> Kernel.bytes_read { :ok(read_count(pid)) }

  fn add_up(self, paths: [Text]) -> Kernel.add_up {
    mountinfo = io.read("/proc/self/mountinfo") catch e {
      return :failed(Gap { path: e.path, obstacle: :failed(e.reason) })
    }

    :ok(totals.add_up(paths, remote_mount_points(mountinfo)) catch gap { return :failed(gap) })
  }

  fn boot_id(self) -> Kernel.boot_id {
    id = io.read_text("/proc/sys/kernel/random/boot_id") catch e { return :failed(e) }
    :ok(id.trim())
  }

  fn is_in_use(self, pid: Pid) -> Bool { unix.Process.is_alive(pid) }

  fn is_foreign(self, pid: Pid) -> Bool {
    // If this can't be read, a pause is still tried, and its refusal is reported.
    status = read_start("/proc/{pid}/status") catch _ { return false }
    not may_signal(unix.Process.user(), status)
  }

  fn stop(self, id: ProcessId) -> Kernel.stop {
    claim before ProcessControl.signal_exact(pid, start, signal) {
      pid == id.pid and start == id.start_ticks and signal is :stop
    }

    // It never takes credit for a process that it found stopped.
    claim before ProcessControl.signal_exact(_, _, _) {
      last glance_at(id.pid) returned some(seen)
        and seen.process.id == id
        and seen.process.state is :running
    }

    claim (result is :stopped) == (ProcessControl.signal_exact returned :done)

    // The owner may have stopped it since the caller looked, and the signal wouldn't tell.
    Glance { process, .. } = (glance_at(id.pid) catch _ { return :refused }) else return :gone
    if process.id != id or process.state is :ended { return :gone }
    if process.state is :stopped { return :already_stopped }

    match ProcessControl.signal_exact(id.pid, id.start_ticks, :stop) {
      :done => :stopped
      :failed(:missing) => :gone
      :failed(_) => :refused
    }
  }

  fn resume(self, id: ProcessId) -> Kernel.resume {
    claim before ProcessControl.signal_exact(pid, start, signal) {
      pid == id.pid and start == id.start_ticks and signal is :cont
    }

    // Either of these takes the process off the ledger.
    claim (result is :resumed) == (ProcessControl.signal_exact returned :done)
    claim (result is :gone) == (ProcessControl.signal_exact returned :failed(:missing))

    match ProcessControl.signal_exact(id.pid, id.start_ticks, :cont) {
      :done => :resumed
      :failed(:missing) => :gone
      :failed(_) => :refused
    }
  }
}

fn read_snapshot() -> Snapshot {
  // `outage.exempt_job_is_never_paused` requires this.
  claim if succeeds { result.is_by_pid() }

  var processes = Map<Int, Process>()
  for name in io.list_names("/proc") {
    if name.to_int() is some(number) and Pid.of(number) is some(pid) {
      if read_process(pid) is some(process) { processes[pid] = process }
    }
  }

  (busy, cores) = parse_load(io.read("/proc/stat")) else fail io.error("/proc/stat", :invalid)
  uptime = parse_uptime(io.read("/proc/uptime")) else fail io.error("/proc/uptime", :invalid)
  Snapshot { uptime, busy, cores, processes, init_group: read_init_group() }
}

fn read_init_group() -> Group? {
  path: Path = "/proc/1/stat"
  (try StatLine.parse(try unless_gone(path, () => read_start(path)))).group()
}

// A process as its first thread shows it. That can't show a stop once the thread has exited.
data Glance { process: Process, first_thread_has_exited: Bool }

// Returns none if the process has gone, or is hidden from this user.
fn glance_at(pid: Pid) -> Glance? {
  claim if succeeds and result is some(found) { found.process.id.pid == pid }

  path: Path = "/proc/{pid}/stat"
  line = try unless_gone(path, () => read_start(path))
  process = parse_process(pid, line) else fail io.error(path, :invalid)
  Glance { process, first_thread_has_exited: state_letter(line) == 'Z' }
}

// This asks the other threads too, if need be. Listing them waits, so `stop` has to make do with a
// glance.
fn read_process(pid: Pid) -> Process? {
  Glance { process, first_thread_has_exited } = try glance_at(pid)
  if process.state is :running and first_thread_has_exited and has_stopped_thread(pid) {
    return Process { ..process, state: :stopped }
  }

  process
}

fn has_stopped_thread(pid: Pid) -> Bool {
  folder: Path = "/proc/{pid}/task"
  threads = unless_gone(folder, () => io.list_names(folder)) else return false
  threads.any(thread => {
    path: Path = "/proc/{pid}/task/{thread}/stat"
    line = unless_gone(path, () => read_start(path)) else return false
    state_letter(line) is some('T' | 't')
  })
}

// Reads a part of /proc, or returns none if its process or thread has gone or is hidden.
fn unless_gone<T: Owned>(path: Path, fetch: fn() -> T fails io.Error) -> T? {
  fetch() catch e {
    // One that goes between the open and the read gives an error with no name of its own.
    if e.reason is :missing | :denied or not io.exists(path) { return none }
    fail e
  }
}

// Reads a file's first page without waiting, so that nothing comes between `stop`'s look and its
// signal.
fn read_start(path: Path) -> List<u8> {
  file = io.open(path)
  var page = List.filled(4096, u8(0))
  match Disk.read_at(file.handle, 0, edit page) {
    :ok(size) => page.truncate(size)
    :failed(reason) => fail file.error(reason)
  }

  page
}

// Takes /proc/PID/status. As in kill(2), the real and the saved user each count as its owner.
fn may_signal(user: Int, status: [u8]) -> Bool {
  user == 0 or status.split('\n').any(line => {
    line.words().list() is ["Uid:", real, _, saved, ..]
      and (real.to_int() == user or saved.to_int() == user)
  })
}

// The fields of /proc/PID/stat that are used, with their numbers in proc(5).
table Field             | number: Int {
  state                 | 3
  parent                | 4
  group                 | 5
  session               | 6
  foreground_group      | 8
  user_ticks            | 14
  system_ticks          | 15
  children_user_ticks   | 16
  children_system_ticks | 17
  threads               | 20
  start_ticks           | 22
}

// The fields after the process's name, of which `state` is the first. A process chooses its own
// name, which may hold spaces and parentheses.
data StatLine { fields: List<[u8]> }

fn StatLine.parse(line: [u8]) -> StatLine? {
  StatLine { fields: (try line.cut_last(')').1).words().list() }
}

fn StatLine.get(self, field: Field) -> [u8]? { @fields.get(field.number - Field.state.number) }
fn StatLine.number(self, field: Field) -> Int? { (try @get(field)).to_int() }
fn StatLine.count(self, field: Field) -> Size? { Size.of(try @number(field)) }

// Both numbers are -1 for a process that's being reaped.
fn StatLine.group(self) -> Group? {
  Group { id: try @number(:group), session: try @number(:session) }
}

fn parse_process(pid: Pid, line: [u8]) -> Process? {
  claim if result is some(found) { found.id.pid == pid }

  stat = try StatLine.parse(line)
  var cpu_ticks = 0
  for field in [Field.user_ticks, :system_ticks, :children_user_ticks, :children_system_ticks] {
    cpu_ticks += try stat.count(field)
  }

  threads = try stat.count(:threads)
  state: State = match try (try stat.get(:state)).first() {
    'T' | 't' => :stopped
    // A process whose first thread has exited looks like a zombie while the others work on.
    'Z' | 'X' if threads <= 1 => :ended
    else => :running
  }

  // The terminal's foreground group is -1 if there's no terminal.
  group = try stat.group()
  foreground = try stat.number(:foreground_group)
  Process {
    id: ProcessId { pid, start_ticks: try stat.count(:start_ticks) },
    parent: try stat.count(:parent),
    group,
    state,
    cpu: from_ticks(try Size.of(cpu_ticks)),
    is_foreground: foreground != -1 and foreground == group.id,
  }
}

fn state_letter(line: [u8]) -> u8? { (try line.cut_last(')').1).trim_start().first() }
fn count_at(fields: [[u8]], index: Int) -> Size? { Size.of(try (try fields.get(index)).to_int()) }

// Takes /proc/stat, and returns the cores' busy time and their number.
fn parse_load(text: [u8]) -> (Span, Cores)? {
  totals = (try text.split('\n').first()).words().list()
  var ticks = 0

  // These are user, nice, system, irq and softirq. The rest is idle, or is counted in those.
  for column in [1, 2, 3, 6, 7] { ticks += try count_at(totals, column) }

  cpu_lines = text.split('\n').filter(line => line.starts_with("cpu")).size
  (from_ticks(try Size.of(ticks)), try Cores.of(cpu_lines - 1))
}

type Seconds = Decimal(2)

fn parse_uptime(text: [u8]) -> Span? {
  seconds = try Seconds.read(try (try text.words().first()).utf8())
  from_ticks(try Size.of(seconds.units))
}

// A thread that can't be read is left out, so the time that it queued counts as running time.
fn read_threads(pid: Pid) -> List<Thread> {
  names = io.list_names("/proc/{pid}/task") catch _ { return [] }
  names.filter_map(name => {
    line = read_start("/proc/{pid}/task/{name}/schedstat") catch _ { return none }
    counts = line.words().list()
    Thread {
      id: try name.to_int(),
      ran: try nanoseconds_at(counts, 0),
      queued: try nanoseconds_at(counts, 1),
    }
  })
}

// A thread's nanoseconds pass the range of a Size in two years or so.
fn nanoseconds_at(fields: [[u8]], index: Int) -> Span? {
  1us * (try Size.of((try (try fields.get(index)).to_int()) / 1000))
}

// Only its owner may read this file, and `read_start` can't open such a one in /proc.
fn read_count(pid: Pid) -> Size? {
  counts = io.read("/proc/{pid}/io") catch _ { return none }
  Size.of(try number_after(counts, "rchar:", 10))
}

// A file may be closed meanwhile, be another user's, or be on a drive that has just lost its power.
// Each only means that there's no position to go by, so none of them ends the watch.
fn read_inputs(pid: Pid, with_writable: Bool) -> List<Input> {
  remote = remote_mounts(io.read("/proc/{pid}/mountinfo") catch _ { return [] })
  descriptors = io.list_names("/proc/{pid}/fdinfo") catch _ { return [] }
  descriptors.filter_map(descriptor => read_input(pid, descriptor, remote, with_writable) catch _ {
    none
  })
}

// These are O_RDONLY and O_RDWR.
const read_only = 0
const read_write = 2

fn read_input(pid: Pid, descriptor: Str, remote: [Int], with_writable: Bool) -> Input? {
  info = io.read("/proc/{pid}/fdinfo/{descriptor}")
  position = try Size.of(try number_after(info, "pos:", 10))
  access = (try number_after(info, "flags:", 8)) & 3
  is_wanted = access == read_only or (with_writable and access == read_write)
  if not is_wanted or remote.has(try number_after(info, "mnt_id:", 10)) { return none }

  // The link leads wherever the job's file is. Only its size is taken, and it's never opened.
  inside_proc: Path = "/proc/{pid}/fd/{descriptor}"
  link = inside_proc.any_links()
  stat = try io.stat(link)
  if stat.kind is not :file { return none }

  // A file that has been deleted has no name but the link's.
  real = path_behind(link, stat)
  Input {
    id: FileId { device: stat.device, inode: stat.inode },
    path: real else "/proc/{pid}/fd/{descriptor}",
    position,
    size: try Size.of(stat.size),
    is_deleted: real is none,
  }
}

// The path of the file that a link in /proc leads to, or none if it has been deleted.
fn path_behind(link: Path, file: io.Stat) -> Text? {
  shown = io.real_path(link) catch io.Error { reason: :missing, .. } { return none }
  if not shown.ends_with(" (deleted)") { return shown }

  // That's how Linux marks a deleted file, but a real name may end in the same way.
  top: Path = "/"
  there = io.stat(try top.inside(shown.trim_prefix("/"))) catch _ { none }
  if there is some(found) and found.is_same_file(file) { shown } else { none }
}

fn number_after(info: [u8], label: Str, radix: Int) -> Int? {
  line = try info.split('\n').first_where(line => line.starts_with(label))
  line[label.size..].trim().parse_digits(radix)
}

data Mount { id: Int, point: [u8], kind: [u8] }

// Takes /proc/PID/mountinfo.
fn parse_mounts(mountinfo: [u8]) -> List<Mount> {
  mountinfo.split('\n').filter_map(line => {
    (mount, rest) = line.cut_bytes(" - ")
    [id, _, _, _, point, ..] = mount.split(' ').list() else return none
    Mount { id: try id.to_int(), point, kind: try (try rest).words().first() }
  })
}

// Whether another machine may serve it. That's likely to be off in a power cut, and asking it for a
// file's size would hang.
fn Mount.is_remote(self) -> Bool {
  @kind is "cifs" | "ceph" | "9p" | "afs" | "coda" | "fuse"
    or ["nfs", "smb", "fuse."].any(prefix => @kind.starts_with(prefix))
}

fn remote_mounts(mountinfo: [u8]) -> List<Int> {
  parse_mounts(mountinfo).filter_map(mount => if mount.is_remote() { mount.id } else { none })
}

// These include each automount point that has nothing on it yet, since entering one would mount
// whatever it stands for.
fn remote_mount_points(mountinfo: [u8]) -> Set<Text> {
  mounts = parse_mounts(mountinfo)
  remote = mounts.filter(mount => {
    mount.is_remote()
      or (mount.kind is "autofs" and mounts.count(other => other.point == mount.point) == 1)
  })

  Set.of(remote.map(mount => {
    var point = system.decode_file_name(mount.point)
    for (escape, meant) in mount_escapes { point = point.replace(escape, meant) }
    if point == "/" { "" } else { point }
  }))
}

// The backslash comes last, so that one in a name can't begin another escape.
const mount_escapes: List<(Text, Text)> = [
  (`\040`, " "),
  (`\011`, "\t"),
  (`\012`, "\n"),
  (`\134`, "\\"),
]
