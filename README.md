# Finish Before the Battery

In a power cut, `finish` runs the most valuable jobs that your Linux computer's battery can see
through, and pauses the rest. It keeps measuring them, and changes its mind as their real costs show.

Build it with `stet release -o out/finish`, and put out/ on your PATH.

## Getting through a power cut

List the jobs that are running, and say what each is worth. Here two sleeps stand in for them.

```sh
backup=$(setsid sleep 10 > /dev/null 2>&1 & echo $!)
render=$(setsid sleep 300 > /dev/null 2>&1 & echo $!)
cat > jobs.json <<END
[{"name": "backup", "pid": $backup, "worth": 3, "minutes_left": 0.5},
 {"name": "render", "pid": $render, "worth": 8, "minutes_left": 150}]
END
```

Then give rough figures for the battery, in watt-hours, and for the computer's draw.

```sh
finish run jobs.json --stored 60 --reserve 15 --idle-watts 30 --core-watts 10
```

It pauses the jobs that must wait, chooses again every 5 seconds (or `--every 30s`), and reports each
change. To see the report without pausing anything, use `plan` in place of `run`.

    After 3s, the battery is about 44.982 Wh above the reserve of 15.000 Wh.
    JOB     PLAN  WORTH  TIME LEFT  NOTE
    backup  run       3        28s  by a guess
    render  wait      8     2h 29m  short by 30.002 Wh
    The plan is worth 3, and costs about 0.234 Wh.

`run` ends when there's nothing left to run, which is the time to hibernate. To correct the figures
or the list, start another `run`, which takes over. Paused jobs stay paused, even after Ctrl-C, until
you say that the power is back, from any terminal with the same HOME and XDG_STATE_HOME.

```sh
finish power-back
```

That prints `Resumed: render`.

**The battery itself is never read,** so leave a reserve that allows for your figures being off.

**Keep the terminal that started a paused job open.** Closing it can end the job, unless that was
started with `setsid`.

**Leave paused.json alone.** It's the record of paused processes, in $XDG_STATE_HOME/finish or
~/.local/state/finish. If it's damaged or deleted, the jobs stay stopped until you resume them by
hand, with `kill -CONT`.

## Describing a job

| Field | Meaning |
|-|-|
| `name`, `pid` | The job is that process and its descendants, apart from any that you list as a job of its own. |
| `worth` | This is a whole number. Give 0 to a job that matters only because others need it. |
| `needs` | These are the names of the jobs that have to finish first. |
| `input` | This is the file that it's reading through. The default is the largest partly read one of 1 MiB or more. A path that's written through a link doesn't match. |
| `reads` | In place of `input`, list the files and folders that it reads from start to end, as in `["photos", "notes.db"]`. |
| `minutes_left` | This is your guess. With `input` or `reads` too, it's used only until the job can be measured. |
| `keep_running` | Write `true` to *mark* a job that wouldn't survive a pause, such as an upload. |

A job's time so far is scaled by how much it has left to read. That estimate can be far out:

- **A job that reads far ahead looks nearly done.** `xz -6 -T4` was given 1 s and took 23 s.
- **A job with `reads` that reads other things, reads twice or deletes files as it goes looks further
  on than it is.** Without `reads`, a job is estimated by its current file alone.
- A job that other programs are slowing looks too quick at first. One that waited for its needs
  before any `run` saw it looks too slow, and may be paused.
- A wrapper, such as a script or `timeout`, can hide a job's reading, if the job holds each file open
  only briefly.

With more than 18 jobs the search for a plan may be cut short, and the report then says so. Such a
search can miss half of the worth.

## Special cases

### Marked jobs

`run` never pauses a marked job. It goes into the plan first, and the others have to fit alongside.
If it doesn't fit or has no estimate, it runs on with a warning, so **a marked job can take the
battery into the reserve.**

Until it ends, all that it `needs`, directly or not, is treated as marked too. **Mark any other
feeder by hand,** such as the job's script, or that can be paused and leave the job with nothing to
send. Also mark any descendant that you list as a job of its own.

### Jobs in the foreground

A job in the foreground of a terminal is refused, since your shell would take a pause as its cue to
run the rest of the command line. Mark the job, or move it to the background, but beware that
**Ctrl-Z also lets the shell run the rest of the line.** A job that comes to the foreground during a
run is left running with a warning, and no energy is set aside for it.

### Jobs that a script started

Such a job is *tied* to the script for as long as that runs, even under `nohup`. Linux would kill it
if the script exited while it was paused. So it's refused if it's listed alone, even if it's marked.
You can:

- name the script instead, so that it's paused along with all that it started;
- list the script too, with the job in its `needs`; or
- start the job with `setsid`.

**A job that a script starts under `timeout`, or after `set -m`, is accepted and can still be lost,**
so use one of those three ways for it too.

NOTES.md has the finer rules.

## What's proved

The proofs take /proc's answers as true, and trust Linux to deliver a signal and to keep a file.
They cover the signals that this program sends, and not what a pause does to other programs. They
don't rule out a panic. The proofs about jobs that are never paused also take it on trust that pids
are distinct and that the list has been sorted by its needs, though each of those is proved separately.

- No plan has a job without the unfinished jobs that it needs, or one that has no estimate or that
  someone else is seen to have stopped.
- Every plan is made from your figures and your list. Its estimated cost, in whole milliwatt-hours,
  fits in what's left above the reserve, and is never rounded in your favor.
- No job is chosen unless the plan would still fit with the marked jobs alongside. That leaves out a
  marked job that has no estimate, or that's seen to be held up by a stopped process.
- A job doesn't count as finished while its process is alive, or if it was known to be stopped when
  it ended.
- All that a running marked job needs is treated as marked, and nothing else is.
- `run` pauses only the processes of listed jobs that are outside its plan. It never pauses one
  that's marked, treated as marked or seen in the foreground. `plan` sends no signals.
- Each time that `run` chooses, it tries to resume the jobs that are to run and to pause the rest,
  unless there's an error or the rule on scripts forbids it.
- A tied job is paused only if its script was last seen stopped, and the script isn't resumed before
  it. Lists with a tied or foreground job are refused as described above.
- A process is recorded before it's paused, and stays in the record until it's resumed or gone. Only
  recorded processes are resumed, and `power-back` tries them all, except a script that has to wait.
- A run pauses nothing once another has taken over, or `power-back` has succeeded.
- No signal can reach a stranger that has been given an old pid.
- The amount that a job with `reads` is taken to have read never goes down during a run.
- The program writes no files but its record of paused processes and their times.

/proc doesn't say who stopped a process. So if you stop one that's in the record, it's resumed like
the rest.

## What's only tested

- Each job's estimate is only tested, as is leaving pauses, waits and crowded cores out of its pace.
- That marked jobs go in first, and that the plan is then the most valuable, is tested against trying
  every set.
- Reading the list's file and /proc is only tested. So is finding a job's descendants, its files and
  whether it's in the foreground, and finding and recording its script. The proofs rely on those.
- Tests check the report, the warnings and the other reasons to refuse a list.
- Simulations check that the record survives a kill or a failing disk, and that commands take turns.

`stet prove` checks the proofs, and `stet test --scripts` runs the tests. Those in src/stories/ use a
simulated machine, and those in test/ use real processes, up to 1,000 jobs. The scripts in slow/ time
real work, and are run by hand, as slow/helpers.sh says.
