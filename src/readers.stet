// Works out how far a job has got through many files, from what its processes have read.
import ./kernel { Process, ProcessId }

// What one look found out about a process.
pub data Sighting {
  process: Process,
  bytes: Size?,  // what it has read, with the children that it has waited for
  has_listed_file: Bool,
}

data Count { id: ProcessId, parent: Int, bytes: Size }

pub type Readers {
  pub readonly position: Int = 0,
  // The part of the position that had been read before the look at which it was first counted, so
  // that it says nothing about the job's pace.
  pub readonly found_late: Int = 0,
  ids: Set<ProcessId> = Set(),
  counts: List<Count> = [],  // those of the whole job at the last look, with parents first
}
  // Rule 9.
  claim every method { @position >= old @position }

pub fn Readers.new() -> Readers { Readers {} }
pub fn Readers.has(self, id: ProcessId) -> Bool { @ids.has(id) }

// Takes in a look at the job. The named process is first, and parents are before their children.
pub fn Readers.advance(edit self, family: [Sighting]) {
  // So no more of a move is taken for speed than the move itself.
  claim 0 <= @found_late - old @found_late <= @position - old @position

  @ids = @find(family)
  counted = family.filter(seen => @ids.has(seen.process.id) and seen.process.state is not :ended)
  sum = counted.sum(seen => Int(seen.bytes else 0))
  if sum > @position {
    newly_read = max(sum - @sum_at_last_look(family, counted), 0)
    @found_late += max(sum - @position - newly_read, 0)
    @position = sum
  }

  @counts = family.filter_map(seen => @count_of(seen))
}

fn Readers.find(self, family: [Sighting]) -> Set<ProcessId> {
  var found = Set<ProcessId>(), ancestors = Set<Int>()
  for at, seen in reverse family {
    id = seen.process.id
    if at == 0 or @ids.has(id) or seen.has_listed_file or ancestors.has(id.pid) {
      found.add(id)
      ancestors.add(seen.process.parent)
    }
  }

  found
}

// What the sum was at the last look, going by the processes that are in it now. Those include any
// that a counted one has since waited for.
fn Readers.sum_at_last_look(self, family: [Sighting], counted: [Sighting]) -> Int {
  present = Set.of(family.filter(seen => not seen.has_gone()).map(seen => seen.process.id))
  in_sum = Set.of(counted.map(seen => seen.process.id))
  var pids = Set<Int>(), sum = 0
  for count in @counts {
    is_in_sum = if present.has(count.id) { in_sum.has(count.id) } else { pids.has(count.parent) }
    if is_in_sum {
      pids.add(count.id.pid)
      sum += count.bytes
    }
  }

  sum
}

// One that was alive in the snapshot may have been waited for before its count could be read.
fn Sighting.has_gone(self) -> Bool { @bytes is none and @process.state is not :ended }

// Linux hides the count of one that has ended, until its parent takes that over.
fn Readers.count_of(self, seen: Sighting) -> Count? {
  if seen.has_gone() { return none }
  id = seen.process.id
  bytes = seen.bytes else @counts.first_where(count => count.id == id)?.bytes else 0
  Count { id, parent: seen.process.parent, bytes }
}
