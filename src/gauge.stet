// Finds how far one job has got, at each look.
import ./jobs { Job }
import ./kernel { FileId, Process }
import ./progress { Place }

pub type Gauge { first_file: FileId? = none, pub readonly has_changed_file: Bool = false }

pub fn Gauge.new() -> Gauge { Gauge {} }

pub fn Gauge.measure(edit self, job: Job, family: [Process]) -> Place? {
  inputs = family.flat_map(process => kernel.inputs_of(process.id.pid, with_writable: false))
  input = try progress.main_input(job, inputs)
  @first_file = @first_file else input.id
  if @first_file != input.id { @has_changed_file = true }
  Place.in_file(input)
}
