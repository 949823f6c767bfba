// A set of jobs that can be finished on the battery. `Plan.adding` is the only way to grow one, so
// a search can be as clever as it likes, and still can't break the rules on `Plan`.
import ./energy { Cost }

pub type Worth = Int where 0 <= it <= 1_000_000_000

pub type Outlook =
  | finished
  | can_run(Cost)
  | blocked  // It's unfinished, and can't be chosen at any price.

// A job, as the planner sees it. Jobs are known by their positions in the list of candidates.
pub data Candidate {
  worth: Worth,
  needs: List<Size>,
  outlook: Outlook,
  // A kept job (see exemptions.stet) draws on the battery even if it isn't chosen.
  is_kept: Bool = false,
}

// `spare` is the energy that's left above the owner's reserve, which may be negative.
pub data Problem { candidates: List<Candidate>, spare: Int }

spec fn cost_of(candidates: [Candidate], job: Size) -> Cost {
  if candidates.get(job)?.outlook is some(:can_run(cost)) {
    cost
  } else {
    Cost { processor: 0, upkeep: 0, crowding: 0 }
  }
}

// A kept job that has a price. Until it's chosen, it runs alongside the plan.
data KeptJob { job: Size, cost: Cost }

pub type Plan {
  pub readonly problem: Frozen<Problem>,
  pub readonly chosen: List<Size>,
  processor: Size,
  upkeep: Size,
  crowding: Size,
  alongside: List<KeptJob>,
}
  // Only jobs that can run are chosen.
  claim every job in @chosen {
    job < @problem.candidates.size and @problem.candidates[job].outlook is :can_run(_)
  }
  // A job is never chosen without the unfinished jobs that it needs.
  claim every job in @chosen {
    job < @problem.candidates.size and every need in @problem.candidates[job].needs {
      @chosen.has(need) or @problem.candidates.get(need)?.outlook is some(:finished)
    }
  }
  // The totals leave out no chosen job's cost.
  claim @processor == @chosen.sum(job => cost_of(@problem.candidates, job).processor)
  claim @crowding == @chosen.sum(job => cost_of(@problem.candidates, job).crowding)
  claim every job in @chosen { cost_of(@problem.candidates, job).upkeep <= @upkeep }
  // The cost never eats into the reserve, and nothing is chosen if the battery is already into it.
  claim @processor + max(@upkeep, @crowding) <= max(@problem.spare, 0)
  claim if @problem.spare < 0 { @chosen.is_empty() }
  // Those in `alongside` are just the kept jobs that have a price and aren't chosen.
  claim every job, candidate in @problem.candidates {
    if candidate.is_kept and candidate.outlook is :can_run(cost) and not @chosen.has(job) {
      any kept in @alongside { kept.job == job and kept.cost == cost }
    }
  }
  claim every kept in @alongside {
    kept.job < @problem.candidates.size
      and @problem.candidates[kept.job].is_kept
      and not @chosen.has(kept.job)
  }
  // Nothing is chosen that would eat into the reserve with them running alongside.
  claim @chosen.is_empty() or covers(@problem.spare, @processor, @upkeep, @crowding, @alongside)

// Whether this much energy is enough for these totals and the jobs `alongside` together.
spec fn covers(
  energy: Int,
  processor: Int,
  upkeep: Int,
  crowding: Int,
  alongside: [KeptJob],
) -> Bool {
  for_idling = energy - processor - alongside.sum(kept => kept.cost.processor)
  upkeep <= for_idling
    and crowding + alongside.sum(kept => kept.cost.crowding) <= for_idling
    and every kept in alongside { kept.cost.upkeep <= for_idling }
}

pub fn Plan.empty(take problem: Problem) -> Plan {
  claim result.problem == old problem and result.chosen.is_empty() and result.cost() == 0

  var alongside = List<KeptJob>()
  for job, candidate in problem.candidates {
    if candidate.is_kept and candidate.outlook is :can_run(cost) {
      alongside.push(KeptJob { job, cost })
    }
  }

  Plan { problem: Frozen.of(problem), chosen: [], processor: 0, upkeep: 0, crowding: 0, alongside }
}

// The jobs' own draw, and the computer's until the last of them ends.
pub fn Plan.cost(self) -> Int {
  claim result <= max(@problem.spare, 0)

  // It covers every job's cores, and the computer's draw however the jobs overlap.
  spec cores = @chosen.sum(job => cost_of(@problem.candidates, job).processor)
  claim result >= cores + @chosen.sum(job => cost_of(@problem.candidates, job).crowding)
  claim every job in @chosen { result >= cores + cost_of(@problem.candidates, job).upkeep }

  @processor + max(@upkeep, @crowding)
}

// The part of the cost that only adds up, however the jobs overlap.
pub fn Plan.unshared_cost(self) -> Int { @processor + @crowding }

// What the plan would cost with one more job in it, and with the kept jobs running alongside.
pub fn Plan.cost_with(self, job: Size, cost: Cost) -> Int {
  claim covers(
    result,
    @processor + cost.processor,
    max(@upkeep, cost.upkeep),
    @crowding + cost.crowding,
    @alongside.filter(kept => kept.job != job),
  )

  // With no kept job, it's just the plan's own cost.
  claim if not @problem.candidates.any(candidate => candidate.is_kept) {
    result
      == @processor + cost.processor + max(max(@upkeep, cost.upkeep), @crowding + cost.crowding)
  }

  var processor = @processor + cost.processor, crowding = @crowding + cost.crowding
  var upkeep = max(@upkeep, cost.upkeep)
  for kept in @alongside {
    if kept.job == job { continue }
    processor += kept.cost.processor
    crowding += kept.cost.crowding
    upkeep = max(upkeep, kept.cost.upkeep)
  }

  processor + max(upkeep, crowding)
}

// Whether a job that needs this one can count on it.
pub fn Plan.provides(self, need: Size) -> Bool {
  @chosen.has(need) or @problem.candidates[need].outlook is :finished
}

// Returns the plan with this job added, or none if the rules don't allow that.
pub fn Plan.adding(self, job: Size) -> Plan? {
  require job < @problem.candidates.size
  claim if result is some(larger) {
    larger.problem == @problem and larger.chosen == @chosen + [job]
  }

  // A job is refused only for a reason.
  claim (result is not none)
    == (@problem.candidates[job].outlook is :can_run(cost)
      and not @chosen.has(job)
      and @cost_with(job, cost) <= @problem.spare
      and @problem.candidates[job].needs.all(need => @provides(need)))

  candidate = @problem.candidates[job]
  :can_run(cost) = candidate.outlook else return none
  if @cost_with(job, cost) > @problem.spare or @chosen.has(job) { return none }
  if not candidate.needs.all(need => @provides(need)) { return none }

  Plan {
    problem: @problem,
    chosen: (copy @chosen) + [job],
    processor: @processor + cost.processor,
    upkeep: max(@upkeep, cost.upkeep),
    crowding: @crowding + cost.crowding,
    alongside: @alongside.filter(kept => kept.job != job),
  }
}
