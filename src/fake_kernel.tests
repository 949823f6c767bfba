// A machine for tests, whose jobs work through their input as the simulated time passes.
import ./energy { Span }
import ./jobs { Pid }
import ./kernel { FileId, Group, Input, Kernel, Process, ProcessId, Snapshot, State, Thread }
import ./totals { Gap, Total }

pub data FakeTask {
  parent: Int = 1,
  group: Int = 1,
  session: Int = 1,
  is_foreground: Bool = false,
  start_ticks: Size = 0,
  state: State = :running,
  done: Span = 100s,    // how far it has got, at one byte for each microsecond
  total: Span = 1000h,  // it ends when it gets this far
  slowdown: Int = 1,    // how many times longer the rest will take
  cpu: Span = 100s,
  queued: Span = 0s,      // how long it has waited for a core
  is_idle: Bool = false,  // it uses no more processor time
  waits: Span = 0s,       // how long it has yet to sleep before it works on
  has_input: Bool = true,
  path: Text? = none,        // that of its input, if it isn't /data/PID
  inode: Int? = none,        // likewise, if it isn't its pid
  is_foreign: Bool = false,  // it can't be signaled
  forks: Pid? = none,        // a child that it starts just before it's stopped
  stop_takes: Span = 0s,     // how long it runs on after it's sent a stop
  paused_at: Span? = none,   // when the program's stop takes effect, until it's undone
}

// A signal that the program has sent, and how things stood just before.
pub data Signal { pid: Int, is_stop: Bool, running: List<Int>, paused: List<Int> }

pub shared type FakeKernel {
  pub tasks: Map<Int, FakeTask> = Map(),
  pub boot: Text = "first",
  pub uptime: Span = 100s,
  pub busy: Span = 0s,
  pub shares_cores: Bool = false,  // whether more than four busy tasks slow each other down
  pub seen: MonotonicTime? = none,
  pub folders: Map<Text, Size> = Map(),  // the size of each, which has one file
  pub signals: List<Signal> = [],
}

// Each test's own `with` takes the place of this one, which lets the helpers below see the fake.
with Kernel = FakeKernel {}

pub fn stopped() -> List<Int> { Kernel.pids_that_are(:stopped) }
pub fn ended() -> List<Int> { Kernel.pids_that_are(:ended) }
pub fn id_of(pid: Pid) -> ProcessId { ProcessId { pid, start_ticks: 0 } }

pub fn FakeKernel.catch_up(edit self) {
  now = Clock.monotonic()
  passed = now - (@seen else now)
  @seen = now
  @uptime += passed
  crowd =
    @tasks.count((_, task) => task.state is :running and not task.is_idle and task.waits == 0s)
  for _, edit task in @tasks {
    if task.state is not :running { continue }
    if task.paused_at is some(time) and time <= @uptime { task.state = :stopped }
    slept = min(passed, task.waits)
    task.waits -= slept
    awake = passed - slept
    is_crowded = @shares_cores and crowd > 4 and not task.is_idle
    queued = if is_crowded { awake * (crowd - 4) / crowd } else { 0s }
    task.queued += queued
    worked = min(awake - queued, (task.total - task.done) * task.slowdown)
    task.done += worked / task.slowdown
    if not task.is_idle {
      task.cpu += worked
      @busy += worked
    }

    if task.done >= task.total { task.state = :ended }
  }
}

pub fn FakeKernel.pids_that_are(edit self, state: State) -> List<Int> {
  @catch_up()
  @tasks.filter_map((pid, task) => if task.state == state { pid } else { none }).sorted()
}

// Plays the owner, or anyone else who signals a process.
pub fn FakeKernel.set_state(edit self, pid: Pid, state: State) {
  @catch_up()
  edit task = @tasks.get(pid) else panic("the test started that process")
  task.state = state
  if state is not :stopped { task.paused_at = none }
}

pub fn FakeKernel.set_slowdown(edit self, pid: Pid, slowdown: Int) {
  @catch_up()
  edit task = @tasks.get(pid) else panic("the test started that process")
  task.slowdown = slowdown
}

// Its parent collects a process, and as in Linux, takes over its processor time.
pub fn FakeKernel.reap(edit self, pid: Pid) {
  @catch_up()
  task = @tasks.swap_remove(pid) else panic("the test started that process")
  if edit @tasks.get(task.parent) is some(parent) { parent.cpu += task.cpu }
}

// Whether no living member of this group has a parent elsewhere in its session.
fn FakeKernel.is_orphaned(self, group: Int) -> Bool {
  not @tasks.any((_, task) => {
    task.group == group
      and task.state is not :ended
      and @tasks.get(task.parent) is some(parent)
      and parent.group != group
      and parent.session == task.session
  })
}

// A process exits. As in Linux, that kills any group that it orphans while a member is stopped.
pub fn FakeKernel.exit(edit self, pid: Pid) {
  at_risk = @tasks.filter_map((_, task) => {
    if task.state is :stopped and not @is_orphaned(task.group) { task.group } else { none }
  })

  @set_state(pid, :ended)
  for _, edit task in @tasks {
    if task.parent == pid { task.parent = 1 }
  }

  hung_up = at_risk.filter(group => @is_orphaned(group))
  for _, edit task in @tasks {
    if hung_up.has(task.group) { task.state = :ended }
  }
}

fn FakeKernel.record(edit self, pid: Pid, is_stop: Bool) {
  running = @pids_that_are(:running)
  paused = @tasks.filter_map((other, task) => if task.paused_at is none { none } else { other })
  @signals.push(Signal { pid, is_stop, running, paused })
}

fn FakeKernel.find(edit self, id: ProcessId) -> FakeTask? {
  @catch_up()
  task = try @tasks.get(id.pid)
  if task.start_ticks == id.start_ticks and task.state is not :ended { task } else { none }
}

pub FakeKernel is Kernel {
  fn snapshot(edit self) -> Kernel.snapshot {
    @catch_up()
    var processes = Map<Int, Process>()
    for pid, task in @tasks {
      processes[pid] = Process {
        id: ProcessId { pid, start_ticks: task.start_ticks },
        parent: task.parent,
        group: Group { id: task.group, session: task.session },
        state: task.state,
        cpu: task.cpu,
        is_foreground: task.is_foreground,
      }
    }

    :ok(Snapshot { uptime: @uptime, busy: @busy, cores: 4, processes })
  }

  fn inputs(self, pid: Pid, _with_writable: Bool) -> Kernel.inputs {
    task = @tasks.get(pid) else return :ok([])
    if not task.has_input { return :ok([]) }
    :ok([
      Input {
        id: FileId { device: 1, inode: task.inode else pid },
        path: task.path else "/data/{pid}",
        position: task.done.micros(),
        size: task.total.micros(),
      },
    ])
  }

  fn threads(self, pid: Pid) -> Kernel.threads {
    task = @tasks.get(pid) else return :ok([])
    :ok([Thread { id: pid, ran: task.cpu, queued: task.queued }])
  }

  fn bytes_read(self, pid: Pid) -> Kernel.bytes_read {
    :ok(@tasks.get(pid).map(task => Size(task.done.micros())))
  }

  fn add_up(self, paths: [Text]) -> Kernel.add_up {
    var size = 0
    for path in paths {
      size += (@folders.get(path) else return :failed(Gap { path, obstacle: :failed(:missing) }))
    }

    :ok(Total { size, files: paths.size, listed: Set.of(paths) })
  }

  fn boot_id(self) -> Kernel.boot_id { :ok(@boot) }
  fn is_in_use(self, pid: Pid) -> Bool { @tasks.has(pid) }
  fn is_foreign(self, pid: Pid) -> Bool { @tasks.get(pid)?.is_foreign == true }

  fn stop(edit self, id: ProcessId) -> Kernel.stop {
    task = @find(id) else return :gone
    if task.state is :stopped { return :already_stopped }
    if task.is_foreign { return :refused }
    if task.forks is some(child) {
      @tasks[child] = FakeTask { parent: id.pid, group: task.group, session: task.session }
    }

    @record(id.pid, is_stop: true)
    @tasks[id.pid] = FakeTask {
      ..task,
      state: if task.stop_takes == 0s { :stopped } else { :running },
      paused_at: task.paused_at else @uptime + task.stop_takes,
      forks: none,
    }

    :stopped
  }

  fn resume(edit self, id: ProcessId) -> Kernel.resume {
    task = @find(id) else return :gone
    if task.is_foreign { return :refused }
    @record(id.pid, is_stop: false)
    @set_state(id.pid, :running)
    :resumed
  }
}
