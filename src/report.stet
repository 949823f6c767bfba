// Words what has been decided, for the owner.
import io
import printf
import unicode
import ./energy { Span }
import ./exemptions
import ./kernel { Snapshot }
import ./ledger { Pause }
import ./plan { Plan }
import ./progress { Basis, Source }
import ./search { Choice }
import ./tracked { Tracked }
import ./watch { Watch }

type WattHours = Decimal(3)

fn watt_hours(energy: Int) -> Text { "{WattHours.units(energy)} Wh" }

fn rough_time(time: Span) -> Text {
  if time >= progress.endless { return "no end in sight" }
  seconds = time.micros().ceil_div(1_000_000)
  if seconds < 60 { return "{seconds}s" }
  if seconds < 3600 { return "{seconds / 60}m {(seconds % 60).zero_pad(2)}s" }
  "{seconds / 3600}h {(seconds / 60 % 60).zero_pad(2)}m"
}

pub table Verdict | word: Str {
  run             | "run"
  unplanned       | "run"  // It's exempt from pausing, and isn't in the plan.
  wait            | "wait"
  finished        | "finished"
  killed          | "killed"
}

pub fn verdicts(watch: Watch, plan: Plan) -> List<Verdict> {
  exempt = exemptions.exempt(watch.jobs)
  List.filled_by(watch.jobs.size, index => match watch.jobs[index].status {
    :finished => :finished
    :killed => :killed
    :stopped_by_another => :wait
    :unmeasured | :measured(_) if plan.chosen.has(index) => :run
    :unmeasured | :measured(_) if exempt.has(index) and not is_stuck(watch, index) => :unplanned
    :unmeasured | :measured(_) => :wait
  })
}

// Whether it's a script that can't be resumed yet (rule 7), and that `fg` hasn't resumed either.
fn is_stuck(watch: Watch, job: Size) -> Bool {
  not watch.jobs[job].is_in_foreground() and watch.held_by(job) is not none
}

// The warnings about jobs that are exempt from pausing. `latest` may be newer than the last look.
pub fn left_running(watch: Watch, plan: Plan, latest: Snapshot) -> List<Text> {
  in_foreground(watch, latest) + unplanned(watch, plan)
}

// Warns of each job that's running though the plan doesn't cover it.
fn unplanned(watch: Watch, plan: Plan) -> List<Text> {
  var warnings = List<Text>()
  for index, verdict in verdicts(watch, plan) {
    if verdict is not :unplanned { continue }
    name = printf.replace_control_chars(watch.jobs[index].job.name)
    warnings.push("job {name} runs outside the plan, and may take the battery into the reserve")
  }

  warnings
}

// Warns of each job that isn't kept, but was in the foreground at the last look or is in `latest`.
fn in_foreground(watch: Watch, latest: Snapshot) -> List<Text> {
  kept = exemptions.kept(watch.jobs)
  var warnings = List<Text>()
  for index, tracked in watch.jobs {
    root = tracked.root() else continue
    if kept.has(index) or not (tracked.is_in_foreground() or latest.is_in_foreground(root)) {
      continue
    }

    name = printf.replace_control_chars(tracked.job.name)
    warnings.push("job {name} is left running, since it's in the foreground of a terminal")
  }

  warnings
}

// The battery, a row for each job, and the plan's totals.
pub fn describe(watch: Watch, choice: Choice) -> Text {
  var rows: List<List<Text>> = [["JOB", "PLAN", "WORTH", "TIME LEFT", "NOTE"]]
  decided = verdicts(watch, choice.plan)
  for index, verdict in decided {
    tracked = watch.jobs[index]
    time_left = if tracked.status is :measured(estimate) {
      rough_time(estimate.left.time)
    } else {
      ""
    }

    is_marked = tracked.job.keep_running and verdict is not :finished | :killed
    rows.push([
      tracked.job.name,
      verdict.word,
      "{tracked.job.worth}",
      time_left,
      (if is_marked { "never paused, " } else { "" }) + note(watch, choice.plan, index),
    ])
  }

  battery_line(watch)
    + unicode.format_table(rows, [:left, :left, :right, :right, :left])
    + totals_line(choice, decided)
}

fn battery_line(watch: Watch) -> Text {
  reserve = watt_hours(watch.supply.reserve)
  spare = watch.spare()
  state = if spare < 0 {
    "{watt_hours(-spare)} into the reserve of {reserve}"
  } else {
    "{watt_hours(spare)} above the reserve of {reserve}"
  }

  "After {rough_time(watch.elapsed)}, the battery is about {state}.\n"
}

fn totals_line(choice: Choice, decided: [Verdict]) -> Text {
  if choice.plan.chosen.is_empty() {
    return "There's nothing {if decided.has(:unplanned) { "else " } else { "" }}to run.\n"
  }

  caveat = if choice.is_best {
    ""
  } else {
    " There are too many jobs to be sure that it's the best."
  }

  "The plan is worth {choice.worth}, and costs about {watt_hours(choice.plan.cost())}.{caveat}\n"
}

fn note(watch: Watch, plan: Plan, index: Size) -> Text {
  match watch.jobs[index].status {
    :finished if watch.jobs[index].was_found => ""
    :finished => "no process has pid {watch.jobs[index].job.pid}"
    :killed => "it ended while it was stopped"
    :stopped_by_another => "someone else stopped it, so it won't be resumed"
    :unmeasured => why_unmeasured(watch.jobs[index])
    :measured(estimate) if plan.chosen.has(index) => describe_basis(estimate.basis)
    :measured(_) => why_left_out(watch, plan, index)
  }
}

fn why_unmeasured(tracked: Tracked) -> Text {
  if not tracked.job.reads.is_empty() and tracked.gauge.doubt() is some(doubt) {
    return match doubt {
      :no_total => "there's no total to go by: check its reads, or give it minutes_left"
      :too_early => "it has read less than 1 MiB: give it minutes_left"
      :past_total =>
        "it has already read as much as is listed: check its reads, or give it minutes_left"
    }
  }

  if tracked.job.input is some(input) and not tracked.is_reading() {
    return "it isn't partway through {input}: check its input, or give it minutes_left"
  }

  "no input position to go by: give it minutes_left"
}

fn describe_basis(basis: Basis) -> Text {
  match basis {
    :place(place) => "{i128(place.position) * 100 / place.size}% through {name_of(place.source)}"
    :last_estimate => "by its last estimate"
    :guess => "by a guess"
  }
}

fn name_of(source: Source) -> Text {
  match source {
    :file(path) => path
    :listed(1) => "1 file"
    :listed(files) => "{files} files"
  }
}

fn why_left_out(watch: Watch, plan: Plan, index: Size) -> Text {
  if watch.held_by(index) is some(tie) {
    return "{tie.job} is paused and tied to it: list that as one of its needs"
  }

  candidate = plan.problem.candidates[index]
  missing = candidate.needs.filter(need => not plan.provides(need))
  if not missing.is_empty() {
    return "needs {missing.map(need => watch.jobs[need].job.name).join(", ")}"
  }

  :can_run(cost) = candidate.outlook else panic("a measured job has a cost")
  shortfall = plan.cost_with(index, cost) - plan.problem.spare
  if shortfall > 0 { "short by {watt_hours(shortfall)}" } else { "no job in the plan needs it" }
}

// What the owner should know about the estimates. Each is given only once.
pub fn cautions(watch: Watch) -> List<Text> {
  watch.jobs.filter_map(caution).map(line => printf.replace_control_chars(line))
}

fn caution(tracked: Tracked) -> Text? {
  if tracked.gauge.gap is some(gap) {
    return "job {tracked.job.name} has no total: {gap.describe()}"
  }

  if tracked.job.input is not none or not tracked.gauge.has_changed_file { return none }
  """
    job {tracked.job.name} has gone on to another file, and its estimate covers only one file: list them all in its reads
    """
}

fn job_names(pauses: [Pause]) -> List<Text> {
  Set.of(pauses.map(pause => printf.replace_control_chars(pause.job))).keys()
}

pub fn left_paused(pauses: [Pause]) -> Text {
  if pauses.is_empty() { return "Nothing is paused.\n" }
  "Paused until `finish power-back`: {job_names(pauses).join(", ")}\n"
}

pub fn resumed(pauses: [Pause]) -> Text {
  if pauses.is_empty() {
    "Nothing was resumed.\n"
  } else {
    "Resumed: {job_names(pauses).join(", ")}\n"
  }
}

pub fn not_paused(refused: [Pause], tied: [Pause]) -> List<Text> {
  refusals("pause", refused)
    + job_names(tied).map(name => "job {name} is left running, since its script isn't stopped")
}

pub fn not_resumed(pauses: [Pause]) -> List<Text> {
  scripts = Set.of(pauses.filter_map(pause => pause.script))
  refusals("resume", pauses.filter(pause => not scripts.has(pause.id)))
    + job_names(pauses.filter(pause => scripts.has(pause.id)))
      .map(name => "job {name} is left paused, since a job that's tied to it still is")
}

pub fn untimed(cause: io.Error) -> Text {
  "the jobs' times can't be saved, so they may look slower in a later run: {cause}"
}

fn refusals(action: Str, pauses: [Pause]) -> List<Text> {
  job_names(pauses).map(name => "the system wouldn't {action} every process of job {name}")
}

test rough_time {
  0s               => "0s"
  59.1s            => "1m 00s"
  59m + 59s        => "59m 59s"
  26h + 5m         => "26h 05m"
  progress.endless => "no end in sight"
}
