// finish: chooses which running jobs can be completed during a power cut, and pauses the rest.
import cli
import io
import json
import settings
import unix { Process, ProcessControl }
import ./admission { Request }
import ./energy { Supply, Watts }
import ./jobs
import ./kernel { Kernel }
import ./linux { Linux }
import ./outage
import ./pricing
import ./search
import ./timesheet { Timesheet }
import ./watch { Watch }
import ./ledger { Ledger }

// The ledger's claims say which processes may be stopped and resumed. There's no way round it.
claim never uses Kernel.stop except [Ledger.pause]
claim never uses Kernel.resume except [Ledger.resume, Ledger.power_back]
claim never uses ProcessControl except [Linux.stop, Linux.resume]
claim never uses files except [files.read, Ledger.open, ledger.save, Timesheet.save]

// Nor is there one round `revise`, whose claims say that it follows the plan, or round
// `power-back`.
claim never uses Ledger.pause except [outage.revise]
claim never uses Ledger.resume except [outage.revise]
claim before Ledger.power_back(_) { cli.read<Command> returned :power_back }

// Every plan is made for the jobs in the owner's list, at the prices that `pricing.problem` claims.
claim before search.choose(problem, _) {
  last pricing.problem returned priced and priced == problem
}

claim before pricing.problem(watching) {
  last jobs.parse returned named and watching.follows(named)
}

// Every look tells its own pauses from others' by the saved list.
claim before Watch.begin(_, pauses, _) {
  any Ledger.open(_) returned opened { pauses == opened.pauses() }
}

claim before Watch.look(_, pauses, _) {
  any Ledger.open(_) returned opened { pauses == opened.pauses() }
}

// Finishes the most valuable jobs that the battery can cover in a power cut, and pauses the rest.
type Command =
  | plan(jobs: cli.File, Figures)  // show what would run and what must wait, and change nothing
  | run(jobs: cli.File, Figures)   // run the best jobs that fit, pause the rest, and keep watch
  | power_back                     // resume the jobs that were paused, and end the watch

Command is cli.Cli

type WattHours = Decimal(3)
type Interval = Duration where it >= 100ms
type Stored = WattHours where 0 <= it <= 1_000_000

data Figures {
  stored: Stored,        // the energy in the battery now, in watt-hours
  reserve: Stored,       // how much of that to leave alone
  idle_watts: Watts,     // what the computer draws when it's doing nothing
  core_watts: Watts,     // what each busy core adds
  every: Interval = 5s,  // how often `run` measures the jobs and chooses again
}

Figures is cli.Cli {
  stored as "--stored WH"
  reserve as "--reserve WH"
  idle_watts as "--idle-watts W"
  core_watts as "--core-watts W"
}

fn Figures.supply(self) -> Supply {
  Supply {
    stored: @stored.units,
    reserve: @reserve.units,
    idle: @idle_watts,
    per_core: @core_watts,
  }
}

fn state_folder() -> Path {
  settings.path("XDG_STATE_HOME/finish")
    else settings.path("HOME/.local/state/finish")
    else fail settings.invalid("HOME", "it isn't set")
}

fn read_request(list: Path, figures: Figures) -> Request {
  file = io.open(list)
  Request {
    supply: figures.supply(),
    jobs: jobs.parse(file.read_all()),
    list_age: Clock.now() - file.stat().modified.moment(),
    own_pid: Process.pid(),
  }
}

fn carry_out(command: Command) -> u8 {
  claim before Kernel.stop(_) { command is :run(_, _) }
  claim before Kernel.resume(_) { command is not :plan(_, _) }
  claim if succeeds and command is :power_back { Ledger.power_back returned _ }

  // The planner gets the owner's figures, in milliwatt-hours.
  claim before pricing.problem(watching) {
    command is :plan(_, figures) | :run(_, figures)
      and watching.supply.stored == figures.stored.units
      and watching.supply.reserve == figures.reserve.units
      and watching.supply.idle == figures.idle_watts
      and watching.supply.per_core == figures.core_watts
  }

  // A run revises as often as the owner asked, and takes charge under its own pid.
  claim before outage.run(request, _, interval) {
    command is :run(_, figures)
      and interval == figures.every
      and Process.pid returned request.own_pid
  }

  folder = state_folder()
  match command {
    :plan(list, figures) => outage.show_plan(read_request(list.path(), figures), folder)
    :run(list, figures) => outage.run(read_request(list.path(), figures), folder, figures.every)
    :power_back => if not outage.power_back(folder) { return 1 }
  }

  0
}

fn main() -> u8 {
  command = cli.read<Command>("finish") catch e { return cli.report(e) }
  with Kernel = Linux {} {
    carry_out(command) catch e {
      exit_code: u8 = match e {
        json.Error(_) | jobs.Mistake(_) | admission.Objection(_) | settings.Invalid(_) => 2
        io.Error(_) | ledger.Unreadable(_) => 1
      }

      io.report(exit_code, "finish: {e}")
    }
  }
}
