import sim
import tasks
import ./admission { Objection }
import ./energy { Cost }
import ./fake_kernel { FakeKernel, FakeTask, id_of }
import ./jobs { Pid }
import ./plan { Outlook }
import ./pricing
import ./timesheet { empty_sheet }

with Kernel = FakeKernel {}

// Being on takes 10 units a second, and a busy core takes 20.
const supply = Supply { stored: 100_000, reserve: 1000, idle: 36, per_core: 72 }

fn job(pid: Pid, needs: [Size] = []) -> Job { Job { name: "j{pid}", pid, worth: 1, needs } }

fn request(jobs: [Job], list_age: Duration = 0s) -> Request {
  Request { supply, jobs, list_age, own_pid: 99 }
}

// No earlier run has timed any of these jobs.
fn begin(asked: Request, pauses: [Pause]) -> Watch { Watch.begin(asked, pauses, empty_sheet()) }
fn Watch.look_again(edit self, pauses: [Pause]) { @look(pauses, empty_sheet()) }

fn pause_of(pid: Pid) -> Pause { Pause { id: id_of(pid), job: "j{pid}", uptime_ms: 100_000 } }

fn Watch.outlooks(self) -> List<Outlook> {
  pricing.problem(self).candidates.map(each_one => each_one.outlook)
}

test "a job is priced from its whole family, and ends after its needs" {
  Kernel.tasks[10] = FakeTask { total: 200s }
  Kernel.tasks[11] = FakeTask { has_input: false, cpu: 20s }
  Kernel.tasks[12] = FakeTask { parent: 11, total: 150s }
  expect begin(request([job(10), job(11, [0])]), []).outlooks() == [
    :can_run(Cost { processor: 2000, upkeep: 1000, crowding: 250 }),
    :can_run(Cost { processor: 1200, upkeep: 1500, crowding: 150 }),
  ]
}

test "a job's idle draw lasts through its longest chain of needs" {
  for pid, left in Map.of_pairs([(10, 10s), (11, 70s), (12, 20s), (13, 5s), (14, 3s)]) {
    Kernel.tasks[pid] = FakeTask { total: 100s + left }
  }

  asked = request([job(10), job(11), job(12), job(13, [0, 1, 2]), job(14, [3])])
  upkeeps = begin(asked, []).outlooks().filter_map(outlook => {
    if outlook is :can_run(cost) { Int(cost.upkeep) } else { none }
  })

  expect upkeeps == [100, 700, 200, 750, 780]
}

test "a guess doesn't run down over a long interval in which its need has only just finished" {
  Kernel.tasks[10] = FakeTask { total: 100s + 10m }
  Kernel.tasks[11] = FakeTask {}
  var watch = begin(request([job(10), Job { ..job(11, [0]), guess: 10m }]), [])
  _ = tasks.sleep(10m)
  watch.look_again([])
  expect watch.jobs[0].status == :finished
  expect watch.jobs[1].status is :measured(estimate) and estimate.left.time == 10m
}

test "a guess never runs down by more than the time since its need finished" {
  sim.set_max_delay(0ms)
  need_takes = 1s * each(1..=12)
  interval = 1s * each(1, 5, 30)
  Kernel.tasks[10] = FakeTask { total: 100s + need_takes }
  Kernel.tasks[11] = FakeTask {}
  var watch = begin(request([job(10), Job { ..job(11, [0]), guess: 10m }]), [])
  for look in 1..=5 {
    _ = tasks.sleep(interval)
    watch.look_again([])
    truly_left = 10m - max(interval * look - need_takes, 0s)
    expect watch.jobs[1].status is :measured(estimate)
      and truly_left <= estimate.left.time <= truly_left + interval
  }
}

test "a job is never charged for the past work of another job that descends from it" {
  sim.set_max_delay(0ms)
  Kernel.tasks[10] = FakeTask {}
  Kernel.tasks[20] = FakeTask { parent: 10, has_input: false }
  Kernel.tasks[11] = FakeTask { parent: each(10, 20), cpu: 1h }
  Kernel.tasks[21] = FakeTask { parent: 11, cpu: 1h }
  outer = Job { ..job(10), guess: each(none, 10m) }
  var watch = begin(request([outer, job(11)]), [])

  // The inner job may be seen as a zombie before it's reaped.
  child_reaped_at = each(0..=1)
  reaped_at = each(1..=4)
  for look in 0..=4 {
    if look == child_reaped_at { Kernel.reap(21) }
    if look == 1 { Kernel.set_state(11, :ended) }
    if look == reaped_at { Kernel.reap(11) }
    _ = tasks.sleep(5s)
    watch.look_again([])

    // The outer job's own two processes keep two cores busy. Each estimate is rounded up.
    expect watch.jobs[0].status is :measured(estimate)
      and (estimate.left.cpu - estimate.left.time * 2).abs() <= 1us
  }
}

test "the battery pays for the time that passes, and for processes that aren't jobs" {
  sim.set_max_delay(0ms)
  Kernel.tasks[50] = FakeTask {}
  var watch = begin(request([]), [])
  expect pricing.problem(watch).spare == 99_000
  _ = tasks.sleep(10s)
  watch.look_again([])
  expect pricing.problem(watch).spare == 99_000 - 100 - 200
}

test "time spent paused doesn't make a job dearer, even in a later run" {
  Kernel.tasks[10] = FakeTask { total: 200s }
  var watch = begin(request([job(10)]), [])
  before = watch.outlooks()
  Kernel.set_state(10, :stopped)
  _ = tasks.sleep(1h)
  watch.look_again([pause_of(10)])
  expect watch.outlooks() == before
  expect begin(request([job(10)]), [pause_of(10)]).outlooks() == before
}

test "a paused job that the owner has resumed by hand is timed up to now" {
  sim.set_max_delay(0ms)
  Kernel.tasks[10] = FakeTask { total: 200s }
  Kernel.uptime = 300s
  watch = begin(request([job(10)]), [pause_of(10)])
  expect watch.jobs[0].status is :measured(estimate) and estimate.left.time == 300s
}

test "a job is blocked while someone else has stopped any of it, or it can't be measured" {
  Kernel.tasks[10] = FakeTask {}
  Kernel.tasks[11] = FakeTask { parent: 10, state: :stopped }
  Kernel.tasks[12] = FakeTask { has_input: false }
  var watch = begin(request([job(10), job(12)]), [])
  expect watch.jobs.map(tracked => tracked.status) == [:stopped_by_another, :unmeasured]
  expect watch.outlooks() == [:blocked, :blocked]
  Kernel.set_state(11, :running)
  watch.look_again([])
  expect watch.outlooks()[0] is :can_run(_)
}

test "a job that ends has finished, unless it was stopped at the time" {
  for pid in 10..=12 { Kernel.tasks[pid] = FakeTask {} }
  Kernel.set_state(12, :stopped)
  all = request([job(10), job(11), job(12), job(13)])
  var watch = begin(all, [])
  for pid in 10..=12 { Kernel.set_state(pid, :ended) }
  watch.look_again([pause_of(11)])
  expect watch.outlooks() == [:finished, :blocked, :blocked, :finished]
  expect begin(all, [pause_of(11)]).jobs[1].status == :killed
}

test "a stranger that's given a job's pid isn't followed" {
  Kernel.tasks[10] = FakeTask {}
  var watch = begin(request([job(10)]), [])
  Kernel.tasks[10] = FakeTask { start_ticks: 10_000 }
  watch.look_again([])
  expect watch.outlooks() == [:finished] and watch.roots().is_empty()
}

test "it objects to an old list, to its own ancestor and to another user's job" {
  Kernel.tasks[10] = FakeTask {}
  expect begin(request([job(10)], list_age: 102s), []) succeeds
  expect begin(request([job(10)], list_age: 103s), []) fails Objection.newer_than_list("j10", 10)
  Kernel.tasks[11] = FakeTask { parent: 10, is_foreign: true }
  expect begin(request([job(11)]), []) fails Objection.foreign("j11")
  Kernel.tasks[99] = FakeTask { parent: 11 }
  expect begin(request([job(10), job(11)]), []) fails Objection.includes_this_program("j10")
}

test "it objects to a pid that's in use but can't be seen" {
  Kernel.is_in_use.answer_next(true)
  expect begin(request([job(10)]), []) fails Objection.unseen("j10", 10)
}
