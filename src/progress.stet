// Estimates what one job has left to do, from its processor time and its place in its input.
import ./energy { Span }
import ./jobs { Job }
import ./kernel { Input }

// A smaller file is more likely a script or its settings than the job's work.
const smallest_likely_input = 1 << 20

// A job reads in bursts, so its recent pace counts only once it has been seen to move a few times.
// The pace changes with whatever else is running, so that's taken up soon. The processor time for
// each byte doesn't, so there the job's whole life is the better guide for longer.
const moves_for_pace = 3
const moves_for_cpu = 12

// An amount of work, as the time that a job is running and the processor time that it uses.
pub data Work { time: Span = 0s, cpu: Span = 0s }

pub fn Work.plus(self, other: Work) -> Work {
  Work { time: @time + other.time, cpu: @cpu + other.cpu }
}

pub type Source = file(path: Text) | listed(files: Size)

// How far a job has got through one file, or through all that's in its `reads`.
pub data Place {
  source: Source,
  position: Size,
  size: Size,
  found_late: Int = 0,  // how much of the position came to light some time after it was read
}

pub fn Place.in_file(input: Input) -> Place {
  Place { source: :file(input.path), position: input.position, size: input.size }
}

// The position, without the jumps that say nothing about the job's pace.
fn Place.steady_position(self) -> Int { @position - @found_late }

// The work that had been done when the job was at this steady position.
data Mark { done: Work, position: Int }

type Reading {
  place: Place,
  // The work that had been done when the job began on this source, if that's known.
  start: Work?,
  // A mark for each of the latest looks at which the position was new, oldest first.
  marks: List<Mark>,
}

// Stands in while there's no position to go by. It's set from the owner's guess, or from the last
// estimate that had a position.
data Countdown {
  from: Span,
  basis: Basis,
  spent: Work = Work {},
  with_unmet_needs: Work = Work {},  // what the job did before its needs had finished
}

// A job is waiting from when a look finds it with an unfinished need and yet to read, until it
// begins to read. All that it has done by then is left out of its pace.
data Wait { work: Work, is_going_on: Bool = false }

pub type Progress { done: Work, wait: Wait, reading: Reading?, countdown: Countdown? }

// What a job has done since the last look, and where that has left it.
pub data Step {
  work: Work,
  place: Place?,
  busiest: Span = 0s,             // the most processor time that any one thread used
  had_unmet_needs: Bool = false,  // whether the last look found any of its needs unfinished
  is_yet_to_read: Bool = false,
}

pub type Basis = place(Place) | last_estimate | guess
pub data Estimate { left: Work, basis: Basis }

// Picks the file that shows how far the job has got. A position at either end shows nothing, since
// the job may have mapped the file, or read it all before starting work.
pub fn main_input(job: Job, inputs: [Input]) -> Input? {
  inputs
    .filter(input => 0 < input.position < input.size and could_be_input(job, input))
    .max_by(input => input.size)
}

fn could_be_input(job: Job, input: Input) -> Bool {
  if job.input is some(written) {
    return not input.is_deleted and could_mean(written, input.path)
  }

  job.guess is none and input.size >= smallest_likely_input
}

// Whether what the owner wrote could lead to this real path, from some folder or other.
fn could_mean(written: Str, path: Str) -> Bool {
  parts = written.split('/').filter(part => part is not "" | ".")
  last_up = parts.find_last_where(part => part == "..")
  ending = "/" + parts[(last_up else -1) + 1..].join("/")
  if written.starts_with("/") and last_up is none { path == ending } else { path.ends_with(ending) }
}

// Begins with a job that has done this much since it started. `waited` is from an earlier run,
// which may have counted more.
pub fn Progress.new(done: Work, place: Place?, guess: Span?, waited: Work = Work {}) -> Progress {
  start = Work { time: min(waited.time, done.time), cpu: min(waited.cpu, done.cpu) }
  var progress = Progress {
    done,
    wait: Wait { work: start },
    reading: place.map(first => Reading.begin(first, done, start)),
    countdown: guess.map(from => Countdown { from, basis: :guess }),
  }

  progress.reset_countdown()
  progress
}

pub fn Progress.advance(edit self, step: Step) {
  @wait = @wait_after(step)
  @done = @done.plus(step.work)
  if edit @countdown is some(countdown) { countdown.advance(step) }

  if step.place is some(next) and edit @reading is some(reading) and reading.leads_to(next) {
    reading.move_to(next, @done)
  } else {
    // A position in listed files counts all that the job has read, whenever it's first seen.
    @reading = step.place.map(next => {
      Reading.begin(next, @done, start: if next.source is :listed(_) { @wait.work } else { none })
    })
  }

  @reset_countdown()
}

fn Progress.wait_after(self, step: Step) -> Wait {
  // A job that has waited for its needs may take a while to notice that they've finished.
  if step.is_yet_to_read and (step.had_unmet_needs or @wait.work != Work {}) {
    return Wait { work: @done.plus(step.work), is_going_on: true }
  }

  if not @wait.is_going_on { return @wait }

  // It began to read at some point in this step. That's taken to be as long ago as the owner's
  // guess suggests, but no less than the time that it has been busy.
  var reading = step.busiest
  if @countdown is some(countdown) and step.place is some(reached) {
    reading = max(reading, scaled(countdown.left().time, reached.position, reached.size))
  }

  Wait { work: @done.plus(Work { time: max(step.work.time - reading, 0s) }) }
}

// What the job did while it waited for its needs.
pub fn Progress.waited(self) -> Work { @wait.work }

fn Progress.reset_countdown(edit self) {
  if @reading?.left(@done) is some(left) {
    @countdown = Countdown { from: left.time, basis: :last_estimate }
  }
}

// Whether the latest look found the job partway through an input.
pub fn Progress.is_reading(self) -> Bool { @reading is not none }

// Returns none if there has never been anything to go by.
pub fn Progress.estimate(self) -> Estimate? {
  if @reading is some(reading) and reading.left(@done) is some(left) {
    return Estimate { left, basis: :place(reading.place) }
  }

  countdown = try @countdown
  Estimate { left: countdown.left(), basis: countdown.basis }
}

fn Reading.begin(place: Place, done: Work, start: Work?) -> Reading {
  Reading { place, start, marks: [Mark { done, position: place.steady_position() }] }
}

fn Reading.leads_to(self, place: Place) -> Bool {
  place.source == @place.source and place.position >= @place.position
}

fn Reading.move_to(edit self, place: Place, done: Work) {
  position = place.steady_position()
  if position > @place.steady_position() { @marks.push(Mark { done, position }) }
  if @marks.size > moves_for_cpu + 1 { @marks.remove(0) }
  @place = place
}

// Supposes that the rest of the file will go as the last part did. That part is measured up to now,
// and not to the last move, so a job that has stalled grows dearer.
fn Reading.left(self, done: Work) -> Work? {
  for_pace = try @baseline(moves_for_pace)
  for_cpu = @baseline(moves_for_cpu) else for_pace
  Work {
    time: @project(done.time - for_pace.done.time, for_pace),
    cpu: @project(done.cpu - for_cpu.done.cpu, for_cpu),
  }
}

// Where to measure from: the oldest mark if there have been enough moves, or else the start.
fn Reading.baseline(self, moves: Size) -> Mark? {
  if @marks.size > moves { return @marks[0] }

  // What was found late was still read during the job's life.
  Mark { done: try @start, position: -@place.found_late }
}

fn Reading.project(self, taken: Span, since: Mark) -> Span {
  scaled(taken, @place.size - @place.position, @place.steady_position() - since.position)
}

// It runs down only once the job's needs have finished.
fn Countdown.advance(edit self, step: Step) {
  edit work = if step.had_unmet_needs { @with_unmet_needs } else { @spent }
  work = work.plus(step.work)
}

fn Countdown.left(self) -> Work {
  // A job that has run over is expected to take as long again as it has run over by.
  time = (@from - @spent.time).abs()

  if @spent.cpu_over(time) is some(cpu) { return Work { time, cpu } }

  // It hasn't yet been seen with its needs met, so it's charged for at least one whole core.
  Work { time, cpu: max(@with_unmet_needs.cpu_over(time) else time, time) }
}

// The processor time that going on like this would take, or none if this is too brief to tell.
fn Work.cpu_over(self, time: Span) -> Span? {
  if @time < 1s { return none }
  scaled(time, @cpu.micros(), @time.micros())
}

// Rounds up. An answer that's too long to count becomes 30,000 years, which no battery can cover.
pub fn scaled(time: Span, numerator: Int, denominator: Int) -> Span {
  require numerator >= 0, denominator > 0

  micros = time.micros().mul_div(numerator, denominator, :ceiling) else return endless
  Duration.checked_from_micros(micros) else endless
}

pub const endless = 24h * 365 * 30_000
