# Finish Before the Battery

In a power cut, `finish` runs the most valuable jobs that your battery can see through, and pauses
the rest. It keeps measuring them, and changes its mind as their real costs show. It's for Linux.

Build it with `stet release -o out/finish`, and put out/ on your PATH.

## Using it

List the jobs that are running. Here two sleeps stand in for them:

    sleep 20 & backup=$!
    sleep 9000 & render=$!
    cat > jobs.json <<END
    [{"name": "backup", "pid": $backup, "worth": 3, "minutes_left": 0.5},
     {"name": "render", "pid": $render, "worth": 8, "minutes_left": 150, "needs": ["backup"]}]
    END

Give it rough figures for the battery, in watt-hours, and for the computer:

    finish plan jobs.json --stored 60 --reserve 15 --idle-watts 30 --core-watts 10
    finish run jobs.json --stored 60 --reserve 15 --idle-watts 30 --core-watts 10

`plan` only reports. `run` pauses the jobs that must wait, chooses again every 5 seconds (or
`--every 30s`), and reports each change:

    After 3s, the battery is about 44.983 Wh above the reserve of 15.000 Wh.
    JOB     PLAN  WORTH  TIME LEFT  NOTE
    backup  run       3        28s  by a guess
    render  wait      8     2h 30m  short by 55.251 Wh
    The plan is worth 3, and costs about 0.234 Wh.

`run` ends when there's nothing left to run, which is the time to hibernate. To correct the figures
or the list, start another `run`, which takes over. Paused jobs stay paused, even after Ctrl-C, until
you say, from any terminal with the same HOME and XDG_STATE_HOME:

    finish power-back

**Keep the terminal that started a paused job open.** Closing it can end the job, unless that was
started with `setsid`. A job that was in the foreground comes back in the background.

A job that a script has started is *tied* to it for as long as the script runs, even under `nohup`.
Linux would kill the job if the script exited while it was paused, so `plan` and `run` refuse the
list and give the script's pid. (That's why the lines above have to be typed in.) You can:

- name the script instead, so that it's paused along with all that it started;
- list the script too, with the job in its `needs`; or
- start the job with `setsid`.

A job that a script starts under `timeout`, or after `set -m`, looks as if it had been typed. It's
accepted, and can still be lost, so use one of those three ways for it too.

| A job's field | |
|-|-|
| `name`, `pid` | The job is that process and all of its descendants. |
| `worth` | A whole number. Give 0 to a job that matters only because others need it. |
| `needs` | The names of the jobs that have to finish first. |
| `input` | The name or path of the file that it's reading through, such as `big.raw` or `../data/big.raw`. The default is the largest one, of 1 MiB or more, that it has partly read. A deleted file matches no `input`, but leaving `input` out still measures it. |
| `reads` | In place of `input`, the files and folders that it reads from start to end. Relative paths start from where you run the command. |
| `minutes_left` | Your guess, for a job that has no such file. With `input` or `reads` too, the guess is used only until the job can be measured. |
| `keep_running` | `true` for a job that mustn't be paused. |

Without `reads`, a job that goes through many files is estimated by its current one alone. For
`tar czf backup.tgz photos notes.db`, with pid 4242, write:

    {"name": "backup", "pid": 4242, "worth": 3, "reads": ["photos", "notes.db"]}

Their sizes are added up at the start, and the job's note is then like `50% through 3 files`. If any
part is missing, unreadable or on a network or FUSE mount, you get a warning, and the job goes by
its `minutes_left` or else waits. Linux counts all that a process reads, so **a job that reads other
things, reads twice, or deletes files as it goes looks further on than it is.**

Some jobs don't survive a pause. If the far end would hang up on an upload, with pid 4343, write:

    {"name": "upload", "pid": 4343, "worth": 1, "minutes_left": 60, "keep_running": true}

`run` never pauses a marked job, and resumes it if an earlier run did. It goes into the plan first,
whatever its worth, along with its needs, and the other jobs have to fit alongside. Its note is like
`never paused, by a guess`. If it doesn't fit, has no estimate, or needs a job that can't run, it runs
on outside the plan and you get a warning. So **a marked job can take the battery into the reserve.**
Its needs can still be paused then, so mark any that feed it through a pipe. A job that's tied to a
marked script is treated as marked too.

The exit code is 2 for a mistake in the options or the list, and 1 for any other failure.

## How it estimates

A job's processor time and running time so far are scaled by how much of its input or `reads` is
left, at first over its whole life and later over the last dozen readings. If it can no longer be
measured, it goes `by its last estimate`, which runs down. A plan costs `--core-watts` for its jobs'
processor time, plus `--idle-watts` until the last of them ends. What the whole machine has used
since `run` began comes off `--stored`. The battery itself is never read, so leave a reserve that
allows for your figures being off.

## What's proved

The plan:

- No plan has a job without the unfinished jobs that it needs. Every plan is made from your figures
  and from the jobs, worths, needs and marks in your list, in whatever order you wrote them. That the list
  is read from the file that you named is only tested.
- A job doesn't count as finished while /proc shows its process alive, or if it ends during a run
  while it's known to be stopped. Nor does it begin a run as finished if its pid is on the list of
  paused ones, or is in use by something that /proc doesn't list.
- A job can't be chosen if it has no estimate, or if the latest look found one of its processes
  stopped and not on the list of paused ones.
- Each job is priced at what its estimate would draw, with its time counted after that of its needs.
  The estimate itself is only tested.
- A plan's estimated cost, in whole milliwatt-hours, fits in what's left above the reserve. It
  includes every chosen job, and turning time into energy never rounds in your favor.

Jobs marked `keep_running`:

- No process of a marked job is paused, even if that job descends from one that is.
- No job is chosen unless the plan would fit above the reserve with every marked job that has a price
  running alongside. One has no price if it has no estimate, if someone else has stopped part of it,
  or if it's a script that has to stay paused.
- If nothing is marked, every job outside the plan is up for pausing, and no room is set aside. That
  the plan and report are then just as they were before there were marks is only tested.

Jobs with `reads`:

- A job's position never goes back during a run.
- A look measures such a job just when it has a total, and its position is at least 1 MiB and under
  that total. It never measures one by a single file. That the total leaves nothing out, and that
  the position counts the right processes, are only tested.
- Adding up writes to no file: the program writes only to keep its list of paused processes.

Pausing and resuming:

- `run` pauses only the processes of named jobs that are outside its plan. It resumes only those of
  jobs that are in it, or are marked or treated as marked. `plan` does neither, and `power-back`
  pauses nothing.
- Unless it fails, a revision tries to resume every listed process that it found for a job that's
  chosen, marked or treated as marked, and to pause every running one that it found for the rest,
  except as scripts require (below). That it finds all of a job's descendants is only tested.
- A revision pauses nothing unless the list says that its run is still in charge, which a
  `power-back` that succeeds has cleared.
- Each signal names its process by pid and start time, and no stop is sent to one that was just seen
  stopped.

Scripts:

- `plan` and `run` don't go ahead with a tied job unless its script belongs to a listed job that
  needs it. Which processes are a group's anchors is only tested.
- No stop is sent to a tied job's process unless the latest look at /proc showed its script stopped.
- No script is resumed while the list of paused processes has one tied to it that Linux hasn't said
  is resumed or gone. That the list has the right ties is only tested.

The list of paused processes:

- Only processes on the list are resumed, and `power-back` tries every one of them, except a script
  that has to wait as above. A list from another boot counts as empty.
- A process is saved on the list before it's paused. Once a pause has gone through without an
  error, the list has gained only the processes that it really stopped.
- Neither pausing nor resuming ever saves a list without a process that was paused, until Linux has
  said that it's resumed or gone. Once resuming has gone through without an error, those are off the
  saved list.
- The bytes that are saved decode to the same list.

The proofs stop at the system. They take /proc's answers as true, and trust Linux to deliver a signal
and to keep a file. NOTES.md has the gap that's left in "only what it paused is resumed".

## What's only tested

- That marked jobs go into the plan first, and that it's then the most valuable one, and the cheapest
  of those. It's compared with trying every set. With more than 18 jobs the search may be cut short,
  and the report then says so.
- That every job that's tied to a marked script is treated as marked, and that `run` keeps watch over
  a marked job that's outside the plan.
- Reading /proc, finding a job's input, each job's estimate, and the wording of the report.
- That adding up stays out of network mounts, is charged to the battery and doesn't hold up
  `power-back`, and that a reader that's found late isn't taken for speed.
- Which other lists of jobs are accepted and refused, including an old one whose pids are now strangers'.
- That the list survives a kill or a failing disk, and that runs take turns at it.

The scripts in test/ try real processes, up to 1,000 jobs.

## What's checked as it runs

Some indexes, sums and preconditions are guarded, and the program isn't proved never to panic. A
process is on the list before it's paused even in a run that goes on to panic.
