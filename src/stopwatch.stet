// Tells how one job's time has gone from one look to the next: paused, queueing for a core, or
// getting on with its work, which includes sleeping and waiting for the disk.
import ./energy { Cores, Span }
import ./kernel { Process, Thread }
import ./progress { Work, scaled }

// `paused` and `threads` have the totals as of the last look.
pub type Stopwatch { paused: Span = 0s, threads: Map<Int, Thread> = Map() }

// What a job has done since the last look, or at first since it started.
pub data Lap {
  work: Work,          // This leaves out the time that it was paused.
  queued: Span,        // the part of `work.time` that it lost for want of a core
  busiest: Span = 0s,  // the most processor time that any one thread used
} where queued <= work.time

pub fn Stopwatch.new() -> Stopwatch { Stopwatch {} }

// `gross` has all the time that has passed, and `paused` is the total for the job's life.
pub fn Stopwatch.lap(edit self, family: [Process], gross: Work, paused: Span, cores: Cores) -> Lap {
  // The total falls if someone else ends a pause that hadn't been counted.
  work = Work { ..gross, time: max(gross.time - max(paused - @paused, 0s), 0s) }
  threads = family.flat_map(process => kernel.threads_of(process.id.pid))
  gains = threads.map(thread => since(@threads.get(thread.id), thread))
  @paused = paused
  @threads = Map.of(threads, thread => (thread.id, thread))
  busiest = gains.map(thread => thread.ran).max() else 0s
  Lap { work, queued: time_queued(work, gains, cores), busiest }
}

// A thread's counts fall only if it's a new one with an old id.
fn since(earlier: Thread?, now: Thread) -> Thread {
  was = earlier else return now
  if was.ran > now.ran or was.queued > now.queued { return now }
  Thread { ..now, ran: now.ran - was.ran, queued: now.queued - was.queued }
}

// A process's processor time comes in two parts, and each is rounded to a hundredth of a second.
const cpu_rounding = 20ms

// A job is taken to have been held up for as long as its busiest thread was.
fn time_queued(work: Work, threads: [Thread], cores: Cores) -> Span {
  // Sleeping is never taken for queueing, and no job is made out to be quicker than its cores
  // allow.
  claim if threads.all(thread => thread.queued == 0s) { result == 0s }
  claim result == 0s or result <= work.time - work.cpu / cores

  var queued = threads.max_by(thread => thread.ran)?.queued else 0s, ran = 0s
  if queued == 0s { return 0s }
  for thread in threads { ran += thread.ran }

  // Linux forgets the threads that have ended. They're taken to have queued as the rest did, but
  // not to have run side by side.
  if ran > 0s and work.cpu - ran > cpu_rounding {
    likely = scaled(queued, work.cpu.micros(), ran.micros())
    queued = max(queued, min(likely, work.time - work.cpu))
  }

  max(min(queued, work.time - work.cpu / cores), 0s)
}

// The work as it would have gone with a core always free.
pub fn Lap.unhindered(self) -> Work { Work { ..@work, time: @work.time - @queued } }

// The work as it would have gone with the other jobs paused. `others` is the processor time of all
// the rest of the machine, and `pausable` is those jobs' part of it.
pub fn Lap.without_rivals(self, pausable: Span, others: Span) -> Work {
  claim if pausable == 0s { result == @work }

  if pausable == 0s { return @work }
  if pausable >= others { return @unhindered() }
  unavoidable = scaled(@queued, (others - pausable).micros(), others.micros())
  Work { ..@work, time: @unhindered().time + unavoidable }
}
