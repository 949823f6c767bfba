fn id(pid: Pid) -> ProcessId { ProcessId { pid, start_ticks: pid } }

// Each pair is a pid and its parent's.
fn machine(pairs: [(Pid, Int)]) -> Snapshot {
  processes = Map.of(pairs, ((pid, parent)) => {
    (
      Int(pid),
      Process { id: id(pid), parent, group: Group { id: 1, session: 1 }, state: :running, cpu: 0s },
    )
  })

  Snapshot { uptime: 1h, busy: 0s, cores: 1, processes }
}

fn pids(family: [Process]) -> List<Int> { family.map(process => Int(process.id.pid)) }

test "a family has every descendant, parents first, and no other job's" {
  snapshot = machine([(13, 11), (5, 1), (10, 5), (11, 10), (12, 10), (14, 12), (20, 5)])
  expect pids(snapshot.family(id(10), [])) == [10, 11, 12, 13, 14]
  expect pids(snapshot.family(id(10), [id(10), id(12)])) == [10, 11, 13]
}

test "a reused pid isn't the job, and doesn't adopt an older process" {
  snapshot = machine([(10, 7), (7, 10)])
  expect snapshot.family(ProcessId { pid: 10, start_ticks: 3 }, []).is_empty()
  expect pids(snapshot.family(id(10), [])) == [10]
}

test "in every tree of five processes, each belongs to the nearest job above it" {
  pairs: [(Pid, Int)] = [(2, 1), (3, each(1..3)), (4, each(1..4)), (5, each(1..5)), (6, each(1..6))]
  other = each(3..=6)
  expected = [2, 3, 4, 5, 6].filter(pid => {
    var above = pid
    while above > 2 and above != other { above = pairs[above - 2].1 }
    above == 2
  })

  expect pids(machine(pairs.reversed()).family(id(2), [id(2), id(other)])).sorted() == expected
}

test "process 1 can be the shell that makes a script an anchor" {
  var snapshot = machine([(10, 1), (11, 10)])
  for _, edit process in snapshot.processes { process.group = Group { id: 10, session: 1 } }
  expect snapshot.anchors_tied_to(id(11)).is_empty()
  snapshot.init_group = Group { id: 1, session: 1 }
  expect pids(snapshot.anchors_tied_to(id(11))) == [10]
  snapshot.processes[10].state = :ended
  expect snapshot.anchors_tied_to(id(11)).is_empty()
}

test "the oldest anchor comes first, even if pids have wrapped round" {
  var snapshot = machine([(5, 1), (10, 5), (90, 5), (91, 90)])
  for pid in [10, 90, 91] { snapshot.processes[pid].group = Group { id: 90, session: 1 } }
  snapshot.processes[10].id.start_ticks = 100
  expect pids(snapshot.anchors_tied_to(id(91))) == [90, 10]
}
