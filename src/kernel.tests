fn id(pid: Pid) -> ProcessId { ProcessId { pid, start_ticks: pid } }

// Each pair is a pid and its parent's.
fn machine(pairs: [(Pid, Int)]) -> Snapshot {
  processes = Map.of(pairs, ((pid, parent)) => {
    (Int(pid), Process { id: id(pid), parent, state: :running, cpu: 0s })
  })

  Snapshot { uptime: 1h, busy: 0s, cores: 1, processes }
}

fn pids(family: [Process]) -> List<Int> { family.map(process => Int(process.id.pid)) }

test "a family has every descendant, parents first, and no other job's" {
  snapshot = machine([(13, 11), (5, 1), (10, 5), (11, 10), (12, 10), (14, 12), (20, 5)])
  expect pids(snapshot.family(id(10), [])) == [10, 11, 12, 13, 14]
  expect pids(snapshot.family(id(10), [id(10), id(12)])) == [10, 11, 13]
}

test "a reused pid isn't the job, and doesn't adopt an older process" {
  snapshot = machine([(10, 7), (7, 10)])
  expect snapshot.family(ProcessId { pid: 10, start_ticks: 3 }, []).is_empty()
  expect pids(snapshot.family(id(10), [])) == [10]
}

test "in every tree of five processes, each belongs to the nearest job above it" {
  pairs: [(Pid, Int)] = [(2, 1), (3, each(1..3)), (4, each(1..4)), (5, each(1..5)), (6, each(1..6))]
  other = each(3..=6)
  expected = [2, 3, 4, 5, 6].filter(pid => {
    var above = pid
    while above > 2 and above != other { above = pairs[above - 2].1 }
    above == 2
  })

  expect pids(machine(pairs.reversed()).family(id(2), [id(2), id(other)])).sorted() == expected
}
