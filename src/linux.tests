import file_details
import system { FakeDisk }
import unix { FakeProcess, SentSignal }

with Fs, Disk, FileInfo, FileControl = FakeDisk.new(),
  unix.Process, ProcessControl = FakeProcess {
    own_user: 1000,
    live_pids: [42],
    start_times: Map.of_pairs([(42, 58802)]),
  }

fn stat_line(name: Str, state: Str, threads: Int = 1) -> Text {
  "42 ({name}) {state} 7 42 7 0 -1 4194304 66 0 0 0 100 20 3 4 20 0 {threads} 0 58802 430080 33\n"
}

const process = Process {
  id: ProcessId { pid: 42, start_ticks: 58802 },
  parent: 7,
  group: Group { id: 42, session: 7 },
  state: :running,
  cpu: 1270ms,
}

test "a process's name can't shift its fields" {
  expect parse_process(42, stat_line(each("xz", "a b", ") T 1 (", "a\nb", ""), "S")) == process
}

test "a process is running, stopped or ended" {
  expect parse_process(42, stat_line("xz", each("R", "S", "D")))?.state == :running
  expect parse_process(42, stat_line("xz", each("T", "t")))?.state == :stopped
  expect parse_process(42, stat_line("xz", "Z"))?.state == :ended
  expect parse_process(42, stat_line("xz", "Z", threads: 3))?.state == :running
}

test "a process that's being reaped has no group, and can still be read" {
  line = stat_line("xz", "X", threads: 0).replace(" 7 42 7 ", " 0 -1 -1 ")
  expect parse_process(42, line)?.state == :ended
}

test "a process is in the foreground only if it has a terminal, and its group has that" {
  for (fields, expected) in [
    ("7 42 7 34816 42", true),
    ("7 42 7 34816 7", false),
    ("7 42 7 0 -1", false),
    ("0 -1 -1 0 -1", false),
  ] {
    line = stat_line("xz", each("R", "T")).replace("7 42 7 0 -1", fields)
    expect parse_process(42, line)?.is_foreground == expected
  }
}

test "a line that's cut short isn't a process" {
  expect parse_process(42, each("", "42 (xz", "42 (xz)", "42 (xz) S 7 42")) is none
}

test "a snapshot has the processes and the machine's load" {
  Fs.write_file("/proc/42/stat", stat_line("xz", "R"))
  Fs.write_file("/proc/43/status", "its stat has gone")
  Fs.write_file("/proc/uptime", "600.25 1100.00\n")
  Fs.write_file("/proc/stat", "cpu  100 20 30 9000 500 4 6 70 10 0\ncpu0 1\ncpu1 1\nintr 5\n")
  expect read_snapshot()
    == Snapshot { uptime: 600.25s, busy: 1.6s, cores: 2, processes: Map.of_pairs([(42, process)]) }

  Fs.write_file("/proc/1/stat", "1 (bash) S 0 3 4 0")
  expect read_snapshot().init_group == Group { id: 3, session: 4 }
}

test "a process is in the state of its living threads, whether or not its first has exited" {
  (living, state) = each(("S", State.running), ("T", State.stopped))
  first = each(living, "Z")  // Linux drops any other as soon as it exits.
  threads = List.filled_by(each(1..=3), index => if index == 0 { first } else { living })
  Fs.write_file("/proc/42/stat", stat_line("xz", first, threads.size))
  for index, letter in threads {
    Fs.write_file("/proc/42/task/{42 + index}/stat", stat_line("xz", letter, threads.size))
  }

  Fs.write_file("/proc/uptime", "600.25 1100.00\n")
  Fs.write_file("/proc/stat", "cpu  1 0 1 9 0 0 0 0 0 0\ncpu0 1\n")
  expect read_snapshot().processes[42].state == if threads.has(living) { state } else { :ended }
}

fn open_file(descriptor: Int, target: Path, flags: Str, mount: Int) {
  Fs.write_file("/proc/42/fdinfo/{descriptor}", "pos:\t3\nflags:\t{flags}\nmnt_id:\t{mount}\n")
  io.make_folders("/proc/42/fd")
  file_details.make_symlink(target, "/proc/42/fd/{descriptor}")
}

fn input_at(path: Path) -> Input {
  stat = io.stat(path) else panic("the test wrote that file")
  id = FileId { device: stat.device, inode: stat.inode }
  Input { id, path: path.display(), position: 3, size: 10 }
}

test "inputs are the local, regular files that are only being read" {
  for name in ["in", "out", "both", "nas"] { Fs.write_file("/data/{name}", "0123456789") }
  Fs.write_file(
    "/proc/42/mountinfo",
    "32 1 8:1 / / rw shared:1 - ext4 /dev/sda1 rw\n50 32 0:40 / /nas rw - nfs4 nas:/ rw\n",
  )
  open_file(0, "/data/in", "0100000", 32)
  open_file(1, "/data/out", "0100001", 32)
  open_file(2, "/data/both", "0100002", 32)
  open_file(3, "/data/nas", "0100000", 50)
  open_file(4, "/data", "0100000", 32)
  open_file(5, "/data/closed", "0100000", 32)
  expect read_inputs(42, false) == [input_at("/data/in")]
  expect read_inputs(42, true) == [input_at("/data/in"), input_at("/data/both")]
  expect read_inputs(43, false).is_empty()
}

test "a deleted file is known by its link, even if another has the name that Linux shows for it" {
  for name in ["in", "in (deleted)"] { Fs.write_file("/data/{name}", "0123456789") }
  Fs.write_file("/proc/42/mountinfo", "")
  open_file(0, "/data/in", "0100000", 32)
  Disk.real_path.answer_next(each(:failed(:missing), :ok("/data/in (deleted)")))
  expect read_inputs(42, false)
    == [Input { ..input_at("/data/in"), path: "/proc/42/fd/0", is_deleted: true }]
}

test "a file on a WebDAV mount isn't examined" {
  Fs.write_file("/dav/in", "0123456789")
  Fs.write_file("/proc/42/mountinfo", "50 32 0:40 / /dav rw - fuse https://nas/dav rw,user_id=0\n")
  open_file(0, "/dav/in", "0100000", 50)
  expect read_inputs(42, false).is_empty()
}

fn mount_of(kind: Str) -> Text { "50 32 0:40 / /data rw shared:1 - {kind} source rw\n" }

test "network file systems count as remote, and local disks don't" {
  remote = ["nfs", "nfs4", "cifs", "smb3", "ceph", "9p", "afs", "coda", "fuse", "fuse.sshfs"]
  expect remote.filter(kind => remote_mounts(mount_of(kind)) != [50]).is_empty()

  // fuseblk is a local disk with a FUSE driver, as NTFS often has.
  local = ["ext4", "btrfs", "xfs", "vfat", "ntfs3", "tmpfs", "overlay", "fuseblk"]
  expect local.all(kind => remote_mounts(mount_of(kind)).is_empty())
}

test "a remote mount is found by its path, and so is an automount point that's idle" {
  lines = [
    `1 0 0:1 / / rw - nfs4 nas:/ rw`,
    `2 1 0:2 / /my\040nas\134040 rw - cifs //nas/x rw`,
    `3 1 0:3 / /idle rw - autofs systemd-1 rw`,
    `4 1 0:4 / /usb rw - autofs systemd-1 rw`,
    `5 4 8:1 / /usb rw - fuseblk /dev/sdb1 rw`,
  ]

  expect remote_mount_points(lines.join("\n")).keys() == ["", `/my nas\040`, "/idle"]
}

test "there's a total only if the mounts are known, and none of it is remote" {
  Fs.write_file("/data/in", "0123456789")
  expect linux.add_up(["/data"]) is :failed(_)
  Fs.write_file("/proc/self/mountinfo", mount_of("ext4"))
  expect linux.add_up(["/data"]) is :ok(total) and total.size == 10
  Fs.write_file("/proc/self/mountinfo", mount_of("fuse.sshfs"))
  expect linux.add_up(["/data"]) == :failed(Gap { path: "/data", obstacle: :remote })
}

test "what a process has read includes what came from a cache or a pipe" {
  Fs.write_file("/proc/42/io", "rchar: 6976\nwchar: 5\nsyscr: 10\nread_bytes: 4096\n")
  expect read_count(42) == 6976 and read_count(43) is none
}

test "each thread's running and queueing are read, unless it has gone" {
  Fs.write_file("/proc/42/task/42/schedstat", "1500000999 3000000 7\n")
  Fs.write_file("/proc/42/task/43/stat", "its schedstat has gone")
  Fs.write_file("/proc/42/task/44/schedstat", "0 2000 1\n")
  expect read_threads(42)
    == [Thread { id: 42, ran: 1.5s, queued: 3ms }, Thread { id: 44, ran: 0s, queued: 2us }]
  expect read_threads(43).is_empty()
}

test may_signal {
  1000, "Name:\txz\nUid:\t1000\t0\t0\t0\n"                                        => true
  1000, "Name:\txz\nUid:\t1001\t1000\t1001\t1001\nGid:\t1000\t1000\t1000\t1000\n" => false
  0, "Name:\txz\nUid:\t1001\t1001\t1001\t1001\n"                                  => true
}

const linux = Linux {}

test "a running process is stopped, and then resumed" {
  Fs.write_file("/proc/42/stat", stat_line("xz", "R"))
  expect linux.stop(process.id) == :stopped and linux.resume(process.id) == :resumed
  expect ProcessControl.sent_signals == [
    SentSignal { pid: 42, what: :stop, group: false },
    SentSignal { pid: 42, what: :cont, group: false },
  ]
}

test "no signal goes to a process that's gone or already stopped, or to a stranger with its pid" {
  expect linux.stop(process.id) == :gone
  Fs.write_file("/proc/42/stat", stat_line("xz", "Z"))
  expect linux.stop(process.id) == :gone
  Fs.write_file("/proc/42/stat", stat_line("xz", "T"))
  expect linux.stop(process.id) == :already_stopped

  Fs.write_file("/proc/42/stat", stat_line("xz", "R"))
  earlier = ProcessId { pid: 42, start_ticks: 5 }
  expect linux.stop(earlier) == :gone and linux.resume(earlier) == :gone
  expect ProcessControl.sent_signals.is_empty()
}

test "another user's process is foreign, and a signal that's denied is a refusal" {
  Fs.write_file("/proc/42/stat", stat_line("xz", "R"))
  Fs.write_file("/proc/42/status", "Uid:\t1000\t1000\t1000\t1000\n")
  expect not linux.is_foreign(42)
  Fs.write_file("/proc/42/status", "Uid:\t1001\t1001\t1001\t1001\n")
  expect linux.is_foreign(42)

  ProcessControl.signal_exact.answer_next(:failed(:denied))
  expect linux.stop(process.id) == :refused
  ProcessControl.signal_exact.answer_next(:failed(:denied))
  expect linux.resume(process.id) == :refused
}
