import random
import ./energy { Cost }
import ./plan { kept }

fn job(worth: Int, processor: Int, needs: [Size] = []) -> Candidate {
  Candidate { worth, needs, outlook: :can_run(Cost { processor, upkeep: 0, crowding: 0 }) }
}

fn chosen(candidates: [Candidate], spare: Int) -> List<Size> {
  choose(Problem { candidates, spare }).plan.chosen.sorted()
}

test "two fair jobs beat the best bargain" {
  expect chosen([job(7, 6), job(5, 5), job(5, 5)], 10) == [1, 2]
}

test "a worthless job runs only for the sake of one that needs it" {
  jobs = [job(0, 5), job(9, 5, [0]), job(2, 3)]
  expect chosen(jobs, 10) == [0, 1]
  expect chosen(jobs, 9) == [2]
}

test "of two plans that are worth the same, it takes the cheaper" {
  expect chosen([job(1, 4), job(1, 4), job(2, 7)], 8) == [2]
}

test "with no jobs or no energy, nothing is chosen" {
  expect chosen([], 10).is_empty()
  expect chosen([job(1, 0)], -1).is_empty()
}

test "a kept job goes first whatever its worth, and brings its needs" {
  expect chosen([job(9, 6), kept(job(0, 5)), job(1, 5)], 10) == [1, 2]
  expect chosen([job(9, 6), kept(job(0, 3)), kept(job(0, 2, [1]))], 10) == [1, 2]
}

test "if the kept jobs don't fit, nothing fits alongside" {
  expect chosen([kept(job(1, 6)), kept(job(1, 5)), job(9, 1)], 10).is_empty()
}

test "a kept job whose needs don't fit brings none of them" {
  expect chosen([kept(job(0, 1)), kept(job(0, 9)), kept(job(1, 4, [0, 1]))], 10).is_empty()
}

test "a kept job whose need can't be chosen still takes up room" {
  blocked = Candidate { worth: 0, needs: [], outlook: :blocked }
  expect chosen([kept(blocked), kept(job(1, 4, [0])), job(9, 7), job(1, 6)], 10) == [3]
}

test "a kept job with no price holds back only those that need it" {
  jobs = [kept(Candidate { worth: 1, needs: [], outlook: :blocked }), job(9, 1, [0]), job(1, 10)]
  expect chosen(jobs, 10) == [2]
}

// What those of these jobs that have a price would cost together.
fn price(problem: Problem, set: [Size]) -> Int {
  var processor = 0, upkeep = 0, crowding = 0
  for member in set {
    :can_run(cost) = problem.candidates[member].outlook else continue
    processor += cost.processor
    upkeep = max(upkeep, cost.upkeep)
    crowding += cost.crowding
  }

  processor + max(upkeep, crowding)
}

// The worth and cost of a set of jobs, from the rules alone, or none if it isn't allowed.
fn judge(problem: Problem, set: [Size]) -> (Int, Int)? {
  var worth = 0, running = copy set
  for member in set {
    candidate = problem.candidates[member]
    if candidate.outlook is not :can_run(_) { return none }
    for need in candidate.needs {
      if not set.has(need) and problem.candidates[need].outlook != :finished { return none }
    }

    worth += candidate.worth
  }

  for index, candidate in problem.candidates {
    if candidate.is_kept { running.push_unique(index) }
  }

  if price(problem, running) > problem.spare and not set.is_empty() { return none }
  (worth, price(problem, set))
}

fn random_problem(seed: Int, count: Size) -> Problem {
  var rng = random.new(seed), candidates = List<Candidate>()
  for index in 0..count {
    cost = Cost { processor: rng.below(12), upkeep: rng.below(30), crowding: rng.below(8) }
    candidates.push(Candidate {
      worth: rng.below(6),
      needs: List.filled_by(if index == 0 { 0 } else { rng.below(5) / 2 }, _ => rng.below(index)),
      outlook: match rng.below(12) {
        0 => :finished
        1 => :blocked
        else => :can_run(cost)
      },
    })
  }

  Problem { candidates, spare: rng.below(8 * count + 20) - 2 }
}

fn sets_of(count: Size) -> List<List<Size>> {
  List.filled_by(1 << count, bits => {
    List.filled_by(count, index => Size(index)).filter(index => ((bits >> index) & 1) == 1)
  })
}

// About this many jobs in ten are kept, and so is all that they need.
fn compare_with_every_set(seed: Size, kept_in_ten: Int) {
  count = seed % 10
  var problem = random_problem(seed, count), rng = random.new(seed + 1)
  for edit candidate in problem.candidates { candidate.is_kept = rng.below(10) < kept_in_ten }
  for index in reverse 0..count {
    if not problem.candidates[index].is_kept { continue }
    for need in copy problem.candidates[index].needs { problem.candidates[need].is_kept = true }
  }

  // Each kept job in turn has to be in the plan, if any set that's left has it.
  var allowed = sets_of(count).filter(set => judge(problem, set) is not none)
  for index, candidate in problem.candidates {
    if candidate.is_kept and allowed.any(set => set.has(index)) {
      allowed.retain(set => set.has(index))
    }
  }

  best = allowed.filter_map(set => judge(problem, set)).max_by(((worth, cost)) => (worth, -cost))
  choice = choose(problem)
  expect choice.is_best and (choice.worth, choice.plan.cost()) == best
  expect judge(problem, choice.plan.chosen) == best and allowed.has(choice.plan.chosen.sorted())
}

test "it agrees with trying every set" {
  kept_in_ten = each(0, 2, 6)
  for seed in 0..600 { compare_with_every_set(seed, kept_in_ten) }
}

test "it agrees on generated problems too" (seed: u32) {
  for kept_in_ten in [0, 3] { compare_with_every_set(seed, kept_in_ten) }
}

test "it settles 18 jobs, even where the bound never helps" {
  alike = Cost { processor: 1, upkeep: 100, crowding: 0 }
  candidates = List.filled(18, Candidate { worth: 1, needs: [], outlook: :can_run(alike) })
  choice = choose(Problem { candidates, spare: 116 })
  expect choice.is_best and choice.worth == 16
}

test "a search that's cut short says so, and still has a plan that's allowed" {
  problem = random_problem(1, 200)
  choice = choose(problem, effort: 0)
  expect not choice.is_best and choice.worth > 0
  expect judge(problem, choice.plan.chosen) == (choice.worth, choice.plan.cost())
}
