// What each command does.
import io
import tasks
import ./ledger { Ledger, Pause }
import ./report
import ./search
import ./watch { Request, Watch }

// A few quick looks before the first plan show the pace that the jobs are going at now.
const first_looks = 4
const first_look_gap = 500ms

fn warm_up(edit watch: Watch, pauses: [Pause]) {
  for _ in 0..first_looks {
    _ = tasks.sleep(first_look_gap)
    watch.look(pauses)
  }
}

// Prints what `run` would choose, and touches no job.
pub fn show_plan(request: Request, folder: Path) {
  pauses = copy Ledger.open(folder).pauses()
  var watch = Watch.begin(request, pauses)
  warm_up(edit watch, pauses)
  io.write_stdout(report.describe(watch, search.choose(watch.problem())))
}
