// Finds how far one job has got, at each look.
import io
import ./jobs { Job }
import ./kernel { FileId, Kernel, Process }
import ./progress { Place }
import ./readers { Readers, Sighting }
import ./totals { Gap, Total }

// Any program reads a little just to start.
const smallest_position = 1 << 20

pub type Gauge {
  // These are for a job that's measured by one file.
  first_file: FileId? = none,
  pub readonly has_changed_file: Bool = false,

  // These are for one that has `reads`.
  pub readonly total: Total? = none,
  pub readonly gap: Gap? = none,
  pub readonly readers: Readers = Readers.new(),
}
  claim every method { @readers.position >= old @readers.position }

pub fn Gauge.new() -> Gauge { Gauge {} }

pub fn Gauge.add_up(edit self, paths: [Text]) {
  claim @readers.position == old @readers.position
  claim identical(@total, old @total)
    or (last Kernel.add_up(asked) returned :ok(total)
      and asked == paths
      and identical(@total, total))

  match Kernel.add_up(paths) {
    :ok(total) => @total = total
    :failed(gap) => @gap = gap
    :timed_out | :canceled | :malformed => fail io.error("/", :canceled)
  }
}

// `family` are the job's processes, with parents before their children.
pub fn Gauge.measure(edit self, job: Job, family: [Process]) -> Place? {
  claim identical(@total, old @total)

  // A job that has `reads` is measured just while it's from 1 MiB up to its total, and by nothing
  // else.
  claim if succeeds and not job.reads.is_empty() {
    if @total is some(total) and 1 << 20 <= @readers.position < total.size {
      result is some(place)
        and place.source == :listed(total.files)
        and place.size == total.size
        and place.position == @readers.position
    } else {
      result is none
    }
  }

  if job.reads.is_empty() { @measure_file(job, family) } else { @measure_listed(family) }
}

fn Gauge.measure_file(edit self, job: Job, family: [Process]) -> Place? {
  inputs = family.flat_map(process => kernel.inputs_of(process.id.pid, with_writable: false))
  input = try progress.main_input(job, inputs)
  @first_file = @first_file else input.id
  if @first_file != input.id { @has_changed_file = true }
  Place.in_file(input)
}

fn Gauge.measure_listed(edit self, family: [Process]) -> Place? {
  total = try @total

  // A parent's count is read first, or a child that it waited for meanwhile would be counted twice.
  sightings = family.map(process => Sighting {
    process,
    has_listed_file: not @readers.has(process.id) and has_listed_file(process, total),
    bytes: kernel.bytes_read_by(process.id.pid),
  })

  @readers.advance(sightings)
  if @doubt() is not none { return none }
  Place {
    source: :listed(total.files),
    position: @readers.position,
    size: total.size,
    found_late: @readers.found_late,
  }
}

fn has_listed_file(process: Process, total: Total) -> Bool {
  inputs = kernel.inputs_of(process.id.pid, with_writable: true)
  inputs.any(input => not input.is_deleted and total.covers(input.path))
}

pub type Doubt = no_total | too_early | past_total

// Why a job that has `reads` can't be measured by them, if it can't.
pub fn Gauge.doubt(self) -> Doubt? {
  total = @total else return :no_total
  if @readers.position >= total.size { return :past_total }
  if @readers.position < smallest_position { :too_early } else { none }
}

// Whether the job is known not to have begun on its files. That can't be told of one that has no
// total, or that goes by a guess alone.
pub fn Gauge.is_yet_to_read(self, job: Job) -> Bool {
  if not job.reads.is_empty() { return @doubt() == :too_early }
  @first_file is none and (job.input is not none or job.guess is none)
}
