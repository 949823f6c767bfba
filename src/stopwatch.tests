fn thread(ran: Span, queued: Span) -> Thread { Thread { id: 1, ran, queued } }

// How much of a minute on four cores was lost.
fn lost(cpu: Span, threads: [Thread]) -> Span { time_queued(Work { time: 1m, cpu }, threads, 4) }

test "a job that sleeps or waits for the disk loses only the time that it queued" {
  expect lost(5s, [thread(5s, 10s)]) == 10s
  expect lost(5s, [thread(5s, 0s)]) == 0s and lost(5s, []) == 0s
}

test "threads that queue side by side lose that time only once" {
  expect lost(40s, List.filled(4, thread(10s, 20s))) == 20s
  expect lost(21s, [thread(1s, 2s), thread(20s, 40s)]) == 40s
}

test "a helper that's starved of a core doesn't make a job look quick" {
  expect lost(1m, [thread(1s, 59s), thread(59s, 1s)]) == 1s
}

test "a job whose own threads crowd the cores loses nothing" {
  expect lost(4m, List.filled(8, thread(30s, 30s))) == 0s
}

test "a loop's children that have ended are taken to have queued as the latest has" {
  expect lost(20s, [thread(0s, 0s), thread(1s, 2s)]) == 40s
  expect lost(5s, [thread(0s, 0s), thread(1s, 2s)]) == 10s

  // However unlucky that one is, their processor time took time.
  expect lost(20s, [thread(1ms, 1s)]) == 40s
}

test "the rounding of processor time isn't taken for a child that has ended" {
  expect lost(20ms, [thread(50us, 3ms)]) == 3ms
}

test "queueing is forgiven by the share that the other jobs had of the rest of the machine" {
  lap = Lap { work: Work { time: 60s, cpu: 20s }, queued: 40s }
  expect [0s, 55s, 220s, 221s].map(pausable => lap.without_rivals(pausable, 220s).time)
    == [60s, 50s, 20s, 20s]
}

test "a new thread with an old id is counted from its start" {
  expect since(thread(5s, 5s), thread(6s, 7s)) == thread(1s, 2s)
  expect since(thread(5s, 5s), thread(1s, 7s)) == thread(1s, 7s)
}
