import ./jobs { Pid }
import ./kernel { Group, State }

fn seen(
  pid: Pid,
  parent: Int,
  bytes: Size?,
  is_open: Bool = false,
  state: State = :running,
) -> Sighting {
  id = ProcessId { pid, start_ticks: 0 }
  process = Process { id, parent, group: Group { id: 1, session: 1 }, state, cpu: 0s }
  Sighting { process, bytes, has_listed_file: is_open }
}

// The position after these looks, and how much of it was found late.
fn after(looks: [List<Sighting>]) -> (Int, Int) {
  var readers = Readers.new()
  for family in looks { readers.advance(family) }
  (readers.position, readers.found_late)
}

test "the readers are the named process, those with a listed file, and their ancestors" {
  family = [
    seen(10, 1, 1),
    seen(11, 10, 2),
    seen(12, 10, 4),
    seen(13, 11, 8, true),
    seen(14, 13, 16),
  ]
  expect after([family]) == (11, 0)
  expect after([[seen(10, 1, 1), seen(12, 10, 4)]]) == (1, 0)
}

test "a reader stays one when it has closed the file, but a stranger with its pid isn't one" {
  first = [seen(10, 1, 0), seen(11, 10, 5, true)]
  expect after([first, [seen(10, 1, 0), seen(11, 10, 9)]]) == (9, 0)
  var stranger = seen(11, 10, 9)
  stranger.process.id.start_ticks = 1
  expect after([first, [seen(10, 1, 5), stranger]]) == (5, 0)
}

test "a loop's children count once each, and what they read is the job's pace" {
  expect after([
    [seen(10, 1, 0), seen(11, 10, 5, true)],
    [seen(10, 1, 10), seen(12, 10, 3, true)],
    [seen(10, 1, 10), seen(12, 10, none, state: :ended)],
    [seen(10, 1, 20), seen(13, 10, 1, true)],
  ]) == (21, 0)
}

test "a lower sum leaves the position where it was" {
  first = [seen(10, 1, 1), seen(11, 10, 50, true)]
  expect after([first, [seen(10, 1, 2), seen(11, 10, each(none, 70), state: :ended)]]) == (51, 0)
  expect after([first, [seen(10, 1, 2)]]) == (51, 0)
}

test "what a process had read before it was counted is found late" {
  first = [seen(10, 1, 1), seen(11, 10, 50)]
  expect after([first, [seen(10, 1, 2), seen(11, 10, 53, true)]]) == (55, 50)
  expect after([first, [seen(10, 1, 55)]]) == (55, 50)
  expect after([first, [seen(10, 1, 55), seen(11, 10, none)]]) == (55, 50)
  expect after([first, [seen(10, 1, 1), seen(11, 10, none, state: :ended)], [seen(10, 1, 55)]])
    == (55, 50)
}

test "a child that a compressor waits for takes nothing from the pace" {
  expect after([
    [seen(10, 1, 1), seen(11, 10, 0), seen(12, 11, 50)],
    [seen(10, 1, 5), seen(11, 10, 50)],
  ]) == (5, 0)
}

type Act = starts_child | reads(u8) | opens | closes | exits | is_waited_for
data Event { who: u8, act: Act, is_looked_at: Bool }
type Story = List<Event> where it.size <= 40

// Changes the family as Linux would. Only a process with no children exits.
fn play(edit family: List<Sighting>, at: Size, act: Act, new_pid: Pid) {
  process = copy family[at].process
  bytes = family[at].bytes else 0
  if process.state is :ended {
    if act is not :is_waited_for { return }
    _ = family.remove(at)
    edit parent =
      family.first_where(other => other.process.id.pid == process.parent) else panic("it waits")
    parent.bytes = (parent.bytes else 0) + bytes
    return
  }

  match act {
    :starts_child => family.push(seen(new_pid, process.id.pid, 0))
    :reads(more) => family[at].bytes = bytes + more
    :opens | :closes => family[at].has_listed_file = act is :opens
    :exits => if at > 0 and not family.any(other => other.process.parent == process.id.pid) {
      family[at].process.state = :ended
      family[at].has_listed_file = false
    }
    :is_waited_for => {}
  }
}

test "the position is the living readers' highest sum, and the pace never outruns what was read" (
  story: Story,
) {
  var family: List<Sighting> = [seen(10, 1, 0), seen(11, 10, 0), seen(12, 11, 0)]
  var readers = Readers.new()
  var known = Set.of([10]), highest = 0, truly_read = 0
  for turn, event in story {
    play(edit family, Int(event.who) % family.size, event.act, 20 + turn)
    if not event.is_looked_at { continue }

    for one in family.filter(one => one.has_listed_file) {
      var pid: Int = one.process.id.pid
      while family.first_where(other => other.process.id.pid == pid) is some(found) {
        known.add(pid)
        pid = found.process.parent
      }
    }

    living = family.filter(one => known.has(one.process.id.pid) and one.process.state is :running)
    highest = max(highest, living.sum(one => Int(one.bytes else 0)))
    read_before = replace(edit truly_read, family.sum(one => Int(one.bytes else 0)))
    paced_before = readers.position - readers.found_late
    readers.advance(family)
    expect readers.position == highest
    expect 0 <= readers.position - readers.found_late - paced_before <= truly_read - read_before
  }
}
