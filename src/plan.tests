fn job(processor: Int, upkeep: Int = 0, crowding: Int = 0, needs: [Size] = []) -> Candidate {
  Candidate { worth: 1, needs, outlook: :can_run(Cost { processor, upkeep, crowding }) }
}

// The cost of adding these jobs in turn, or none if one is refused.
fn cost_of_adding(jobs: [Size], candidates: [Candidate], spare: Int) -> Int? {
  var plan = Plan.empty(Problem { candidates, spare })
  for each_job in jobs { plan = try plan.adding(each_job) }
  plan.cost()
}

test "a plan may use the last spare unit, and no more" {
  expect cost_of_adding([0, 1], [job(4), job(6)], 10) == 10
  expect cost_of_adding([0, 1], [job(4), job(7)], 10) is none
}

test "even a free job is refused once the battery is into the reserve" {
  expect cost_of_adding([0], [job(0)], 0) == 0
  expect cost_of_adding([0], [job(0)], -1) is none
}

test "jobs share the idle draw, until they crowd the cores" {
  jobs = [job(1, 10, 4), job(1, 8, 4), job(1, 8, 4)]
  expect cost_of_adding([0, 1], jobs, 99) == 2 + 10
  expect cost_of_adding([0, 1, 2], jobs, 99) == 3 + 12
}

test "a job needs each of its unfinished needs to be chosen" {
  jobs = [job(1), Candidate { ..job(1), outlook: :finished }, job(1, needs: [0, 1])]
  expect cost_of_adding([2], jobs, 99) is none
  expect cost_of_adding([0, 2], jobs, 99) == 2
}

test "a blocked job isn't chosen, and no job is chosen twice" {
  expect cost_of_adding([0], [Candidate { ..job(1), outlook: :blocked }], 99) is none
  expect cost_of_adding([0, 0], [job(1)], 99) is none
}

pub fn kept(candidate: Candidate) -> Candidate { Candidate { ..candidate, is_kept: true } }

test "a job has to fit alongside a kept one, which counts once and only if it's chosen" {
  jobs = [kept(job(4)), job(6)]
  expect cost_of_adding([1], jobs, 10) == 6
  expect cost_of_adding([1], jobs, 9) is none
  expect cost_of_adding(each([0, 1], [1, 0]), jobs, 10) == 10
}

test "a kept job outside the plan shares the idle draw, and crowds the cores" {
  jobs = [kept(job(1, 10, 4)), job(1, 8, 4), job(1, 8, 4)]
  expect cost_of_adding([1], jobs, 2 + 10) == 1 + 8
  expect cost_of_adding([1], jobs, 2 + 9) is none
  expect cost_of_adding([1, 2], jobs, 3 + 12) == 2 + 8
  expect cost_of_adding([1, 2], jobs, 3 + 11) is none
}

test "being kept doesn't get a job past the reserve or its needs" {
  expect cost_of_adding([0], [kept(job(11))], 10) is none
  expect cost_of_adding([1], [job(1), kept(job(1, needs: [0]))], 10) is none
}
