import random
import ./energy { Cost }

fn job(worth: Int, processor: Int, needs: [Size] = []) -> Candidate {
  Candidate { worth, needs, outlook: :can_run(Cost { processor, upkeep: 0, crowding: 0 }) }
}

fn chosen(candidates: [Candidate], spare: Int) -> List<Size> {
  choose(Problem { candidates, spare }).plan.chosen.sorted()
}

test "two fair jobs beat the best bargain" {
  expect chosen([job(7, 6), job(5, 5), job(5, 5)], 10) == [1, 2]
}

test "a worthless job runs only for the sake of one that needs it" {
  jobs = [job(0, 5), job(9, 5, [0]), job(2, 3)]
  expect chosen(jobs, 10) == [0, 1]
  expect chosen(jobs, 9) == [2]
}

test "of two plans that are worth the same, it takes the cheaper" {
  expect chosen([job(1, 4), job(1, 4), job(2, 7)], 8) == [2]
}

test "with no jobs or no energy, nothing is chosen" {
  expect chosen([], 10).is_empty()
  expect chosen([job(1, 0)], -1).is_empty()
}

// The worth and cost of a set of jobs, from the rules alone, or none if it isn't allowed.
fn judge(problem: Problem, set: [Size]) -> (Int, Int)? {
  var worth = 0, processor = 0, upkeep = 0, crowding = 0
  for member in set {
    candidate = problem.candidates[member]
    :can_run(cost) = candidate.outlook else return none
    for need in candidate.needs {
      if not set.has(need) and problem.candidates[need].outlook != :finished { return none }
    }

    worth += candidate.worth
    processor += cost.processor
    upkeep = max(upkeep, cost.upkeep)
    crowding += cost.crowding
  }

  total = processor + max(upkeep, crowding)
  if total > problem.spare and not set.is_empty() { none } else { (worth, total) }
}

fn random_problem(seed: Int, count: Size) -> Problem {
  var rng = random.new(seed), candidates = List<Candidate>()
  for index in 0..count {
    cost = Cost { processor: rng.below(12), upkeep: rng.below(30), crowding: rng.below(8) }
    candidates.push(Candidate {
      worth: rng.below(6),
      needs: List.filled_by(if index == 0 { 0 } else { rng.below(5) / 2 }, _ => rng.below(index)),
      outlook: match rng.below(12) {
        0 => :finished
        1 => :blocked
        else => :can_run(cost)
      },
    })
  }

  Problem { candidates, spare: rng.below(8 * count + 20) - 2 }
}

fn compare_with_every_set(seed: Size) {
  count = seed % 10
  problem = random_problem(seed, count)
  var best = (0, 0)
  for bits in 0..(1 << count) {
    var set = List<Size>()
    for index in 0..count {
      if ((bits >> index) & 1) == 1 { set.push(index) }
    }

    if judge(problem, set) is some((worth, cost)) and (worth, -cost) > (best.0, -best.1) {
      best = (worth, cost)
    }
  }

  choice = choose(problem)
  expect choice.is_best and (choice.worth, choice.plan.cost()) == best
  expect judge(problem, choice.plan.chosen) == best
}

test "it agrees with trying every set" {
  for seed in 0..600 { compare_with_every_set(seed) }
}

test "it agrees on generated problems too" (seed: u32) { compare_with_every_set(seed) }

test "it settles 18 jobs, even where the bound never helps" {
  alike = Cost { processor: 1, upkeep: 100, crowding: 0 }
  candidates = List.filled(18, Candidate { worth: 1, needs: [], outlook: :can_run(alike) })
  choice = choose(Problem { candidates, spare: 116 })
  expect choice.is_best and choice.worth == 16
}

test "a search that's cut short says so, and still has a plan that's allowed" {
  problem = random_problem(1, 200)
  choice = choose(problem, effort: 0)
  expect not choice.is_best and choice.worth > 0
  expect judge(problem, choice.plan.chosen) == (choice.worth, choice.plan.cost())
}
