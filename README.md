# Finish Before the Battery

In a power cut, `finish` runs the most valuable jobs that your battery can see through, and pauses
the rest. It keeps measuring them, and changes its mind as their real costs show. It's for Linux.

Build it with `stet release -o out/finish`, and put out/ on your PATH.

## Using it

List the jobs that are running. Here two sleeps stand in for them:

    sleep 20 & backup=$!
    sleep 9000 & render=$!
    cat > jobs.json <<END
    [{"name": "backup", "pid": $backup, "worth": 3, "minutes_left": 0.5},
     {"name": "render", "pid": $render, "worth": 8, "minutes_left": 150, "needs": ["backup"]}]
    END

Give it rough figures for the battery, in watt-hours, and for the computer:

    finish plan jobs.json --stored 60 --reserve 15 --idle-watts 30 --core-watts 10
    finish run jobs.json --stored 60 --reserve 15 --idle-watts 30 --core-watts 10

`plan` only reports. `run` pauses the jobs that must wait, chooses again every 5 seconds (or
`--every 30s`), and reports each change:

    After 3s, the battery is about 44.983 Wh above the reserve of 15.000 Wh.
    JOB     PLAN  WORTH  TIME LEFT  NOTE
    backup  run       3        28s  by a guess
    render  wait      8     2h 30m  short by 55.251 Wh
    The plan is worth 3, and costs about 0.234 Wh.

`run` ends when there's nothing left to run, which is the time to hibernate. To correct the figures
or the list, start another `run`, which takes over. Paused jobs stay paused, even after Ctrl-C, until
you say, from any terminal with the same HOME and XDG_STATE_HOME:

    finish power-back

**Keep the terminal that started a paused job open.** Closing it can end the job, unless that was
started with `setsid`.

`plan` and `run` refuse a job that's in the foreground of a terminal, since your shell would take a
pause as its cue to run the rest of the command line. Mark the job `keep_running` (see below), or move
it to the background. **Ctrl-Z also lets the shell run the rest of the line.** A job that comes to the
foreground during a run is left running, with a warning.

A job that a script has started is *tied* to it for as long as the script runs, even under `nohup`.
Linux would kill the job if the script exited while it was paused, so `plan` and `run` refuse the
list and give the script's pid. (That's why the lines above have to be typed in.) You can:

- name the script instead, so that it's paused along with all that it started;
- list the script too, with the job in its `needs`; or
- start the job with `setsid`.

A job that a script starts under `timeout`, or after `set -m`, looks as if it had been typed. It's
accepted, and can still be lost, so use one of those three ways for it too.

| A job's field | |
|-|-|
| `name`, `pid` | The job is that process and its descendants, apart from any that you list as a job of its own. |
| `worth` | A whole number. Give 0 to a job that matters only because others need it. |
| `needs` | The names of the jobs that have to finish first. |
| `input` | The name or path of the file that it's reading through, such as `big.raw` or `../data/big.raw`. The default is the largest one, of 1 MiB or more, that it has partly read. A deleted file matches no `input`, but leaving `input` out still measures it. |
| `reads` | In place of `input`, the files and folders that it reads from start to end. Relative paths start from where you run the command. |
| `minutes_left` | Your guess, for a job that has no such file. With `input` or `reads` too, the guess is used only until the job can be measured. |
| `keep_running` | `true` for a job that mustn't be paused. |

Without `reads`, a job that goes through many files is estimated by its current one alone. For
`tar czf backup.tgz photos notes.db`, with pid 4242, write:

    {"name": "backup", "pid": 4242, "worth": 3, "reads": ["photos", "notes.db"]}

Their sizes are added up at the start, and the job's note is then like `50% through 3 files`. If any
part is missing, unreadable or on a network or FUSE mount, you get a warning, and the job goes by
its `minutes_left` or else waits. Linux counts all that a process reads, so **a job that reads other
things, reads twice, or deletes files as it goes looks further on than it is.**

Some jobs don't survive a pause. If the far end would hang up on an upload, with pid 4343, write:

    {"name": "upload", "pid": 4343, "worth": 1, "minutes_left": 60, "keep_running": true}

`run` never pauses a marked job, and resumes it if an earlier run did. It goes into the plan first,
whatever its worth, and the other jobs have to fit alongside. Its note is like
`never paused, by a guess`. If it doesn't fit, has no estimate, or needs a job that's outside the plan,
it runs on outside the plan and you get a warning. So **a marked job can take the battery into the
reserve.**

Until it ends, its unfinished `needs`, direct or not, are treated as marked too, even if they don't fit
or have no estimate. **Any other feeder, such as the job's script, has to be marked by hand,** or it
can be paused and leave the job with nothing to send.

The exit code is 2 for a mistake in the options or the list, and 1 for any other failure.

## How it estimates

A job's processor time and running time so far are scaled by how much of its input or `reads` is
left, at first over its whole life and later over the last dozen readings. If it can no longer be
measured, it goes `by its last estimate`, which runs down. A plan costs `--core-watts` for its jobs'
processor time, plus `--idle-watts` until the last of them ends. What the whole machine has used
since `run` began comes off `--stored`. The battery itself is never read, so leave a reserve that
allows for your figures being off.

A job is timed as if the other jobs were paused: the time that it has queued for a core behind them is
left out, but not time asleep, waiting for the disk, or queueing behind what `run` can't pause. A plan
with more busy jobs than cores is charged for as long as the cores would be full, though TIME LEFT
doesn't show that. There are limits:

- Linux doesn't say what a job queued behind before `plan` or `run` began, so all of that is left out.
  A job that other programs are slowing looks too quick until it has been seen to read a few times.
- A job goes by the queueing of its busiest thread, and any that have ended are taken to be like it.
- Crowded jobs also share the processor's caches, so their work takes more processor time (up to 70%
  more for xz). That can't be told from real work, so fewer jobs may be chosen than would fit.
- If a plan's jobs crowd the cores and other programs do too, it's charged for only the worse of the two.

Time that `finish` has kept a job paused isn't running time, in this power cut or a later one. But if
you resume a job by hand, the part of its pause that no `run` was watching does count.

Once a `run` has seen a job waiting for its `needs` before it has begun to read, its pace is taken from
when it begins, in later runs too. With `reads`, it has begun once it has read 1 MiB of anything.
**A wait that no run saw counts as running time,** as does one while the job had no way to be measured.
The job then looks too slow until it has been seen to read a few times, and may be paused before that.

## What's proved

The proofs take /proc's answers as true, and trust Linux to deliver a signal and to keep a file.
**They cover the signals that this program sends, and not what a pause does to other programs.** When
a marked job's script is paused, the job can lose its piped input.

The plan:

- No plan has a job without the unfinished jobs that it needs.
- A plan's estimated cost, in whole milliwatt-hours, fits in what's left above the reserve. It
  includes every chosen job, and turning time into energy never rounds in your favor.
- Each job is priced at what its estimate would draw, with its time counted after that of its needs.
  The estimate itself is only tested.
- Every plan is made from your figures, and from the jobs, worths, needs and marks in your list, in
  whatever order you wrote them. That the list is read from the file that you named is only tested.
- A job can't be chosen if it has no estimate, or if someone else is seen to have stopped part of it.
- A job doesn't count as finished while /proc shows its process alive, or if it ends during a run
  while it's known to be stopped. Nor does it begin a run as finished if an earlier run left it
  paused, or if its pid belongs to something that /proc doesn't list.

Jobs marked `keep_running`:

- All that a running marked job needs, directly or not, is treated as marked, and nothing else is.
- `run` never pauses the processes of a job that's marked or treated as marked, even if it pauses the
  job that started it. That leaves out a descendant that you list as a job of its own, so mark that too.
- No job is chosen unless the plan would still fit with the marked jobs running alongside. But no room
  is left for one that has no estimate, that someone else has partly stopped, or that's a script
  held up by a paused job that your list leaves out.
- If nothing is marked, no job is treated as marked, and no room is set aside. That the plan and report
  are then just as they were before there were marks is only tested.

A marked job also runs when it's outside the plan. Nothing then says that it stays out of the reserve.

Jobs with `reads`:

- The amount that a job is taken to have read never goes down during a run.
- Such a job is measured just when its files have been added up, and it has read at least 1 MiB but
  less than their total. It's never measured by a single file. That the total leaves nothing out,
  and that the right processes' reading is counted, are only tested.
- Adding up writes to no file. The program writes only to keep its record of paused processes,
  and their times.

Pausing and resuming:

- `run` pauses only the processes of listed jobs that are outside its plan. It resumes only those of
  jobs that are chosen, marked, treated as marked or in the foreground. `plan` does neither, and
  `power-back` pauses nothing.
- `run` never pauses a job whose named process was in the foreground when it last went through /proc,
  which it does just before it pauses. `plan` and `run` refuse a list that has one, unless it's marked
  or treated as marked. Telling that from /proc, and the warning, are only tested.
- Each time that `run` chooses, it tries to resume what it has paused of those jobs, and to pause the
  other jobs, unless it ends with an error or the rules on scripts forbid it. Those rules can keep even
  a marked script paused. That it finds all of a job's descendants is only tested.
- A `run` pauses nothing once another has taken over, or `power-back` has succeeded.
- Each signal names its process by pid and start time, so it can't reach a stranger with the same
  pid. A process that was just seen stopped isn't paused again.

Scripts:

- `plan` and `run` refuse a tied job, unless its script is part of a listed job that needs it.
- A tied job is paused only if its script was stopped when /proc was last read.
- A script isn't resumed until each paused process that's tied to it has been resumed or has gone.

Working out what's tied to which script, and recording that, are only tested.

The record of paused processes:

- Only processes in the record are resumed. `power-back` tries every one of them, except a script
  that has to wait as above. A record from before a reboot counts as empty.
- A process is recorded before it's paused. Unless there's an error, one that turns out not to have
  been paused is taken off again.
- A paused process stays in the record until Linux has said that it's resumed or gone. Unless there's
  an error, it's then taken off.
- The record reads back just as it was saved.

/proc doesn't say who stopped a process. So if you stop one that's in the record, it's resumed like
the rest. NOTES.md has more on that gap.

## What's only tested

- That marked jobs go into the plan first, and that it's then the most valuable one, and the cheapest
  of those. It's compared with trying every set. With more than 18 jobs the search may be cut short,
  and the report then says so.
- That `run` keeps watch over a job that's running outside the plan.
- Reading /proc, finding a job's input, each job's estimate, and the wording of the report.
- That pauses, waits for needs and queueing behind other jobs are left out of a job's pace. Estimates
  are compared with the true time left, over drawn pauses, waits and crowds on a simulated machine.
- That adding up stays out of network mounts, is charged to the battery and doesn't hold up
  `power-back`, and that a reader that's found late isn't taken for speed.
- Which other lists of jobs are accepted and refused, including an old one whose pids are now strangers'.
- That the record survives a kill or a failing disk, and that runs take turns at it.

The scripts in test/ try real processes, up to 1,000 jobs. Those in slow/ time real work, and are run by
hand, as slow/helpers.sh says.

## What's checked as it runs

Some indexes, sums and preconditions are guarded, and the program isn't proved never to panic. A
process is recorded before it's paused even in a run that goes on to panic.
