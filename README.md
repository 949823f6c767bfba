# Finish Before the Battery

In a power cut, `finish` runs the most valuable jobs that your battery can see through, and pauses
the rest. It keeps measuring them, and changes its mind as their real costs show. It's for Linux.

Build it with `stet release -o out/finish`, and put out/ on your PATH.

## Using it

List the jobs that are running. Here two sleeps stand in for them:

    sleep 20 & backup=$!
    sleep 9000 & render=$!
    cat > jobs.json <<END
    [{"name": "backup", "pid": $backup, "worth": 3, "minutes_left": 0.5},
     {"name": "render", "pid": $render, "worth": 8, "minutes_left": 150, "needs": ["backup"]}]
    END

Give it rough figures for the battery, in watt-hours, and for the computer:

    finish plan jobs.json --stored 60 --reserve 15 --idle-watts 30 --core-watts 10
    finish run jobs.json --stored 60 --reserve 15 --idle-watts 30 --core-watts 10

`plan` only reports. `run` pauses the jobs that must wait, chooses again every 5 seconds (or
`--every 30s`), and reports each change:

    After 3s, the battery is about 44.983 Wh above the reserve of 15.000 Wh.
    JOB     PLAN  WORTH  TIME LEFT  NOTE
    backup  run       3        28s  by a guess
    render  wait      8     2h 30m  short by 55.251 Wh
    The plan is worth 3, and costs about 0.234 Wh.

`run` ends when there's nothing left to run, which is the time to hibernate. To correct the figures
or the list, start another `run`, which takes over. Paused jobs stay paused, even after Ctrl-C, until
you say, from any terminal:

    finish power-back

Keep a paused job's own terminal open. If it was in the foreground, it comes back in the background.

| A job's field | |
|-|-|
| `name`, `pid` | The job is that process and all of its descendants. |
| `worth` | A whole number. Give 0 to a job that matters only because others need it. |
| `needs` | The names of the jobs that have to finish first. |
| `input` | The name of the file that it's reading through. The default is the largest one, of 1 MiB or more, that it has partly read. |
| `minutes_left` | Your guess, for a job that has no such file, or goes through many. With `input` too, the guess is used only until that file can be measured. |

The exit code is 2 for a mistake in the options or the list, and 1 for any other failure.

## How it estimates

A job's processor time and running time so far are scaled by how much of its input is left, at
first over its whole life and later over the last dozen readings. A plan costs `--core-watts` for
its jobs' processor time, plus `--idle-watts` until the last of them ends. What the whole machine
has used since `run` began comes off `--stored`. The battery itself is never read, so leave a
reserve that allows for your figures being off.

## What's proved

- No plan has a job without the unfinished jobs that it needs.
- A plan's estimated cost, in whole milliwatt-hours, fits in what's left above the reserve. It
  includes every chosen job, and turning time into energy never rounds in your favor.
- Only processes on the list of paused ones are resumed, and `power-back` tries every one of them.
- A process is saved on that list before it's paused. Once a pause has gone through without an
  error, the list has gained only the processes that it really stopped.
- A revision pauses nothing unless the list says that its run is still in charge, which
  `power-back` clears.

## What's only tested

- That the plan is the most valuable one, and the cheapest of those. It's compared with trying every
  set. With more than 18 jobs the search may be cut short, and the report then says so.
- The figures that a plan is made from: each job's estimate, its needs as read from the file, whether
  it has finished, and what the machine has used so far.
- That the jobs outside the plan, and no others, are paused, and that signals reach the right process.
- That the list reads back as it was saved, even after a kill or on a failing disk, and that runs
  take turns at it.

The scripts in test/ try real processes, up to 1,000 jobs.
