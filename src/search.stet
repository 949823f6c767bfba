// Looks for the most valuable plan, by branch and bound.
import ./plan { Candidate, Plan, Problem }

// The search runs on the battery too, so it stops after looking at a job this many times. That's
// enough to try every set of 18 jobs.
const usual_effort = 5_000_000

pub data Choice {
  plan: Plan,
  worth: Int,
  is_best: Bool,  // false if the search ran out of effort, so that a better plan may exist
}

// Puts the kept jobs in first. Of the plans that go on from there, returns the one that's worth
// most, and the cheapest of those.
pub fn choose(problem: Problem, effort: Size = usual_effort) -> Choice {
  require problem.candidates.all(candidate => candidate.needs.all(need => {
    need < problem.candidates.size
  }))

  // `exemptions.kept` and `jobs.parse` claim these two things of a kept job's needs.
  require every job, candidate in problem.candidates {
    if candidate.is_kept {
      candidate.needs.all(need => need < job and problem.candidates[need].is_kept)
    }
  }

  claim result.plan.problem == problem

  base = plan_for_kept(problem)
  worth = base.chosen.sum(job => problem.candidates[job].worth)
  order = promising_first(problem.candidates).filter(job => not base.chosen.has(job))
  var search = Search {
    items: items_by_value(problem.candidates, order),
    order,
    // However little the effort, it makes one greedy pass.
    tries_left: max(effort / max(order.size, 1), order.size),
    best: Choice { plan: base, worth, is_best: true },
  }

  search.explore(base, worth, 0)
  search.best
}

// Takes each kept job in turn, unless the rules don't allow that. Its needs have had their turn.
fn plan_for_kept(problem: Problem) -> Plan {
  claim result.problem == problem

  var plan = Plan.empty(problem)
  for job, candidate in problem.candidates {
    if candidate.is_kept and plan.adding(job) is some(larger) { plan = larger }
  }

  plan
}

// A job's place in the search's order, its worth, and the part of its cost that no job shares.
data Item { place: Size, worth: Int, weight: Int }

type Search { order: List<Size>, items: List<Item>, tries_left: Int, best: Choice }

// Tries each way to extend a plan with the jobs from `order[from]` on.
fn Search.explore(edit self, base: Plan, worth: Int, from: Size) {
  claim if old @best.plan.problem == base.problem { @best.plan.problem == base.problem }

  if @would_improve(worth, base.cost()) { @best = Choice { ..@best, plan: base, worth } }
  for place in from..@order.size {
    if not @would_improve(worth + @most_to_gain(base, place), base.cost()) { return }
    if @tries_left == 0 {
      @best.is_best = false
      return
    }

    @tries_left -= 1
    job = @order[place]
    if base.adding(job) is some(larger) {
      @explore(larger, worth + base.problem.candidates[job].worth, place + 1)
    }
  }
}

fn Search.would_improve(self, worth: Int, cost: Int) -> Bool {
  worth > @best.worth or (worth == @best.worth and cost < @best.plan.cost())
}

// An upper bound on the worth that the jobs from `order[from]` on could add: what they would give
// if they had no needs, and part of a job earned part of its worth.
fn Search.most_to_gain(self, base: Plan, from: Size) -> Int {
  var room = base.problem.spare - base.unshared_cost(), gain = 0
  if room < 0 { return 0 }
  for item in @items {
    if item.place < from { continue }
    if item.weight > room {
      return gain + (item.worth.mul_div(room, item.weight, :floor) else never)
    }

    room -= item.weight
    gain += item.worth
  }

  gain
}

// The bound relies on this order, so it compares exactly and not by floats.
fn items_by_value(candidates: [Candidate], order: [Size]) -> List<Item> {
  var items = List<Item>()
  for place, job in order {
    worth = candidates[job].worth
    if worth > 0 and candidates[job].outlook is :can_run(cost) {
      items.push(Item { place, worth, weight: cost.processor + cost.crowding })
    }
  }

  items.sort_with((a, b) => i128(a.worth) * b.weight > i128(b.worth) * a.weight)
  items
}

// A job, after all the unfinished jobs that it needs, directly or not.
fn with_needs(candidates: [Candidate], job: Size) -> List<Size> {
  var bundle = List<Size>(), seen = Set<Size>()
  add_with_needs(candidates, job, edit seen, edit bundle)
  bundle
}

fn add_with_needs(candidates: [Candidate], job: Size, edit seen: Set<Size>, edit out: List<Size>) {
  if candidates[job].outlook is :finished or not seen.add(job) { return }
  for need in candidates[job].needs { add_with_needs(candidates, need, edit seen, edit out) }
  out.push(job)
}

// Roughly what a job and its needs are worth for their cost, or none if there's no point in them.
fn promise(candidates: [Candidate], job: Size) -> F64? {
  if candidates[job].worth == 0 { return none }
  var worth = 0.0, processor = 0.0, upkeep = 0.0
  for member in with_needs(candidates, job) {
    :can_run(cost) = candidates[member].outlook else return none
    worth += F64(candidates[member].worth)
    processor += F64(cost.processor)
    upkeep = max(upkeep, F64(cost.upkeep))
  }

  worth / (1.0 + processor + upkeep)
}

// The jobs that are worth trying, each after its needs. The best bargains come first, so that a
// search that's cut short still has a good plan.
fn promising_first(candidates: [Candidate]) -> List<Size> {
  var ranked = List<(F64, Size)>()
  for job in 0..candidates.size {
    if promise(candidates, job) is some(value) { ranked.push((value, job)) }
  }

  ranked.sort_by(((value, _)) => -value)
  var order = List<Size>(), seen = Set<Size>()
  for (_, job) in ranked { add_with_needs(candidates, job, edit seen, edit order) }
  order
}
