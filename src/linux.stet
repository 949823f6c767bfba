// Provides `Kernel`, by reading /proc and sending signals.
import io
import system { Disk }
import unix { ProcessControl }
import ./energy { Cores, Span }
import ./jobs { Pid }
import ./kernel { FileId, Group, Input, Kernel, Process, ProcessId, Snapshot, State, from_ticks }

pub data Linux {}

pub Linux is Kernel {
  fn snapshot(self) -> Kernel.snapshot {
    :ok(read_snapshot() catch e { return :failed(e) })
  }

  fn inputs(self, pid: Pid) -> Kernel.inputs { :ok(read_inputs(pid)) }

  fn boot_id(self) -> Kernel.boot_id {
    id = io.read_text("/proc/sys/kernel/random/boot_id") catch e { return :failed(e) }
    :ok(id.trim())
  }

  fn is_in_use(self, pid: Pid) -> Bool { unix.Process.is_alive(pid) }

  fn is_foreign(self, pid: Pid) -> Bool {
    // If this can't be read, a pause is still tried, and its refusal is reported.
    status = read_start("/proc/{pid}/status") catch _ { return false }
    not may_signal(unix.Process.user(), status)
  }

  fn stop(self, id: ProcessId) -> Kernel.stop {
    claim before ProcessControl.signal_exact(pid, start, signal) {
      pid == id.pid and start == id.start_ticks and signal is :stop
    }

    // It never takes credit for a process that it found stopped.
    claim before ProcessControl.signal_exact(_, _, _) {
      last read_process(id.pid) returned some(seen) and seen.id == id and seen.state is :running
    }

    claim (result is :stopped) == (ProcessControl.signal_exact returned :done)

    // The owner may have stopped it since the caller looked, and the signal wouldn't tell.
    process = (read_process(id.pid) catch _ { return :refused }) else return :gone
    if process.id != id or process.state is :ended { return :gone }
    if process.state is :stopped { return :already_stopped }

    match ProcessControl.signal_exact(id.pid, id.start_ticks, :stop) {
      :done => :stopped
      :failed(:missing) => :gone
      :failed(_) => :refused
    }
  }

  fn resume(self, id: ProcessId) -> Kernel.resume {
    claim before ProcessControl.signal_exact(pid, start, signal) {
      pid == id.pid and start == id.start_ticks and signal is :cont
    }

    // Either of these takes the process off the ledger.
    claim (result is :resumed) == (ProcessControl.signal_exact returned :done)
    claim (result is :gone) == (ProcessControl.signal_exact returned :failed(:missing))

    match ProcessControl.signal_exact(id.pid, id.start_ticks, :cont) {
      :done => :resumed
      :failed(:missing) => :gone
      :failed(_) => :refused
    }
  }
}

fn read_snapshot() -> Snapshot {
  claim if succeeds {
    every key, process in result.processes { process.id.pid == key }
  }

  var processes = Map<Int, Process>()
  for name in io.list_names("/proc") {
    if name.to_int() is some(number) and Pid.of(number) is some(pid) {
      if read_with_threads(pid) is some(process) { processes[pid] = process }
    }
  }

  (busy, cores) = parse_load(io.read("/proc/stat")) else fail io.error("/proc/stat", :invalid)
  uptime = parse_uptime(io.read("/proc/uptime")) else fail io.error("/proc/uptime", :invalid)
  Snapshot { uptime, busy, cores, processes, init_group: read_init_group() }
}

fn read_init_group() -> Group? {
  path: Path = "/proc/1/stat"
  parse_group(try stat_fields(try unless_gone(path, () => read_start(path))))
}

// Returns none if the process has gone, or is hidden from this user.
fn read_process(pid: Pid) -> Process? {
  claim if succeeds and result is some(found) { found.id.pid == pid }

  path: Path = "/proc/{pid}/stat"
  line = try unless_gone(path, () => read_start(path))
  parse_process(pid, line) else fail io.error(path, :invalid)
}

// A process's state is its first thread's, which can't show a stop once that thread has exited.
// This then asks the others too. Listing them waits, so `stop` has to make do with `read_process`.
fn read_with_threads(pid: Pid) -> Process? {
  path: Path = "/proc/{pid}/stat"
  line = try unless_gone(path, () => read_start(path))
  var process = parse_process(pid, line) else fail io.error(path, :invalid)
  if process.state is :running and state_letter(line) == 'Z' and has_stopped_thread(pid) {
    process.state = :stopped
  }

  process
}

fn has_stopped_thread(pid: Pid) -> Bool {
  folder: Path = "/proc/{pid}/task"
  threads = unless_gone(folder, () => io.list_names(folder)) else return false
  threads.any(thread => {
    path: Path = "/proc/{pid}/task/{thread}/stat"
    line = unless_gone(path, () => read_start(path)) else return false
    state_letter(line) is some('T' | 't')
  })
}

// Reads a part of /proc, or returns none if its process or thread has gone or is hidden.
fn unless_gone<T: Owned>(path: Path, fetch: fn() -> T fails io.Error) -> T? {
  fetch() catch e {
    // One that goes between the open and the read gives an error with no name of its own.
    if e.reason is :missing | :denied or not io.exists(path) { return none }
    fail e
  }
}

// Reads a file's first page without waiting, so that nothing comes between `stop`'s look and its
// signal.
fn read_start(path: Path) -> List<u8> {
  file = io.open(path)
  var page = List.filled(4096, u8(0))
  match Disk.read_at(file.handle, 0, edit page) {
    :ok(size) => page.truncate(size)
    :failed(reason) => fail file.error(reason)
  }

  page
}

// Takes /proc/PID/status. As in kill(2), the real and the saved user each count as its owner.
fn may_signal(user: Int, status: [u8]) -> Bool {
  user == 0 or status.split('\n').any(line => {
    line.words().list() is ["Uid:", real, _, saved, ..]
      and (real.to_int() == user or saved.to_int() == user)
  })
}

// Takes /proc/PID/stat, whose fields are numbered as in proc(5).
fn parse_process(pid: Pid, line: [u8]) -> Process? {
  claim if result is some(found) { found.id.pid == pid }

  fields = try stat_fields(line)
  var cpu_ticks = 0
  for number in 14..=17 { cpu_ticks += try count_at(fields, number - 3) }

  threads = try count_at(fields, 20 - 3)
  state: State = match try fields[0].first() {
    'T' | 't' => :stopped
    // A process whose first thread has exited looks like a zombie while the others work on.
    'Z' | 'X' if threads <= 1 => :ended
    else => :running
  }

  Process {
    id: ProcessId { pid, start_ticks: try count_at(fields, 22 - 3) },
    parent: try count_at(fields, 4 - 3),
    group: try parse_group(fields),
    state,
    cpu: from_ticks(try Size.of(cpu_ticks)),
  }
}

// Those from the third on. A process chooses its own name, which may hold spaces and parentheses.
fn stat_fields(line: [u8]) -> List<[u8]>? { (try line.cut_last(')').1).words().list() }

// Both numbers are -1 for a process that's being reaped.
fn parse_group(fields: [[u8]]) -> Group? {
  Group { id: try (try fields.get(5 - 3)).to_int(), session: try (try fields.get(6 - 3)).to_int() }
}

fn state_letter(line: [u8]) -> u8? { (try line.cut_last(')').1).trim_start().first() }
fn count_at(fields: [[u8]], index: Int) -> Size? { Size.of(try (try fields.get(index)).to_int()) }

// Takes /proc/stat, and returns the cores' busy time and their number.
fn parse_load(text: [u8]) -> (Span, Cores)? {
  totals = (try text.split('\n').first()).words().list()
  var ticks = 0

  // These are user, nice, system, irq and softirq. The rest is idle, or is counted in those.
  for column in [1, 2, 3, 6, 7] { ticks += try count_at(totals, column) }

  cpu_lines = text.split('\n').filter(line => line.starts_with("cpu")).size
  (from_ticks(try Size.of(ticks)), try Cores.of(cpu_lines - 1))
}

type Seconds = Decimal(2)

fn parse_uptime(text: [u8]) -> Span? {
  seconds = try Seconds.read(try (try text.words().first()).utf8())
  from_ticks(try Size.of(seconds.units))
}

// A file may be closed meanwhile, be another user's, or be on a drive that has just lost its power.
// Each only means that there's no position to go by, so none of them ends the watch.
fn read_inputs(pid: Pid) -> List<Input> {
  remote = remote_mounts(io.read("/proc/{pid}/mountinfo") catch _ { return [] })
  descriptors = io.list_names("/proc/{pid}/fdinfo") catch _ { return [] }
  descriptors.filter_map(descriptor => read_input(pid, descriptor, remote) catch _ { none })
}

fn read_input(pid: Pid, descriptor: Str, remote: [Int]) -> Input? {
  info = io.read("/proc/{pid}/fdinfo/{descriptor}")
  position = try Size.of(try number_after(info, "pos:", 10))
  is_read_only = ((try number_after(info, "flags:", 8)) & 3) == 0
  if not is_read_only or remote.has(try number_after(info, "mnt_id:", 10)) { return none }

  // The link leads wherever the job's file is. Only its size is taken, and it's never opened.
  inside_proc: Path = "/proc/{pid}/fd/{descriptor}"
  link = inside_proc.any_links()
  stat = try io.stat(link)
  if stat.kind is not :file { return none }

  // A file that has been deleted has no name but the link's.
  real = path_behind(link, stat)
  Input {
    id: FileId { device: stat.device, inode: stat.inode },
    path: real else "/proc/{pid}/fd/{descriptor}",
    position,
    size: try Size.of(stat.size),
    is_deleted: real is none,
  }
}

// The path of the file that a link in /proc leads to, or none if it has been deleted.
fn path_behind(link: Path, file: io.Stat) -> Text? {
  shown = io.real_path(link) catch io.Error { reason: :missing, .. } { return none }
  if not shown.ends_with(" (deleted)") { return shown }

  // That's how Linux marks a deleted file, but a real name may end in the same way.
  top: Path = "/"
  there = io.stat(try top.inside(shown.trim_prefix("/"))) catch _ { none }
  if there is some(found) and found.is_same_file(file) { shown } else { none }
}

fn number_after(info: [u8], label: Str, radix: Int) -> Int? {
  line = try info.split('\n').first_where(line => line.starts_with(label))
  line[label.size..].trim().parse_digits(radix)
}

// Takes /proc/PID/mountinfo, and returns the ids of the mounts that other machines may serve. Those
// machines are likely to be off in a power cut, and asking one for a file's size would hang.
fn remote_mounts(mountinfo: [u8]) -> List<Int> {
  mountinfo.split('\n').filter_map(line => {
    (mount, rest) = line.cut_bytes(" - ")
    kind = try (try rest).words().first()
    is_remote = kind is "cifs" | "ceph" | "9p" | "afs" | "coda" | "fuse"
      or ["nfs", "smb", "fuse."].any(prefix => kind.starts_with(prefix))
    if is_remote { (try mount.words().first()).to_int() } else { none }
  })
}
