# Notes

## Rules that must always hold
1. No job is chosen without the unfinished jobs that it needs.
2. The plan's estimated cost, in whole milliwatt-hours, never eats into my reserve.
3. Only what this program paused is resumed: never a job that I stopped myself, or a stranger that
   has been given an old pid.
4. Whatever it paused can be resumed, even if the program was killed halfway.
5. Once I've said that the power is back, nothing more is paused.
6. Only the jobs that I named, and the processes that they started, are ever paused. That leaves
   out a script that I didn't list.
7. A job is never paused while the script that it's tied to is free to exit, even in the middle of
   pausing, of a revision or of `power-back`. A script that I resume by hand is my own affair.
8. A job is never measured against a total that leaves out anything I listed.
9. While a run watches a job that has `reads`, its position never goes back.
10. Adding up a folder never changes it, and never holds up `power-back`.
11. The program starts no other program.
12. A run never pauses a job that its list marks `keep_running`, one that such a job needs, directly
    or not, or one that it sees in the foreground of a terminal.
13. Time that this program has kept a job paused never counts as its running time.

Rule 3 has a gap, since /proc doesn't say who stopped a process. If someone else stops one while it's
on the list of paused ones, that's taken for the program's own pause. A process is listed just before
it's paused and unlisted just after it's resumed, so a kill or a failed save in between leaves it
listed though it isn't paused, at most until a `power-back` succeeds.

Rule 5 holds once `power-back` has saved the list. If it's killed first, or its save fails, say it
again. A `run` pauses nothing for as long as it can't save the list either.

Rule 13 has two gaps. If I resume a job by hand, its pause is known only up to the last revision that
saw it. And the pauses are forgotten if times.json can't be saved, or is damaged or deleted.

Rule 10 leaves out the time that a folder was last read, which Linux may update on any listing.

## Other rules

### Commands and their files
- The exit code is 2 for a mistake in the options or the list, and 1 for any other failure.
- `plan` and `run` watch the jobs for two seconds before they choose.
- The list of paused processes, paused.json, is ignored if it's from before a reboot. If it can't be
  read or saved, `run` ends and pauses no more. If it's deleted, `run` takes the power to be back.
- How long each process has been paused or seen to wait is kept beside that list, in times.json, until
  the first `run` or `power-back` after the process has ended. One that's damaged or from before a
  reboot is ignored. If it can't be saved, there's a warning, and the command goes on.
- Commands take turns at that list. A `plan` or `run` that's stopped during its turn, as by Ctrl-Z,
  holds up `power-back` until it's continued or ended.
- A list of jobs is refused if a job's process is newer than the file, is another user's, or is an
  ancestor of this program, and if names or pids repeat or needs go round in a circle. It's also
  refused if a pid is a thread's or a hidden process's, or if the file names a living process and is
  dated more than two seconds ahead. A refusal signals nothing, and leaves an earlier run in charge.

### Jobs and the plan
- A job ends when its named process does, even if some of its descendants live on. A descendant whose
  parent has exited, such as a daemon, is no longer part of the job.
- A job's exit status isn't read. One that ends while it's free to run counts as finished, even if
  it failed, or was sent a plain `kill` while paused, which acts only once it's resumed. So does one
  whose pid is free at the start, unless an earlier run left it paused. One that ends while it's
  stopped was killed, and the jobs that need it wait.
- A plan costs `--core-watts` for its jobs' processor time, plus `--idle-watts` until the last of them
  ends. With more busy jobs than cores, it's charged for as long as the cores would be full, though
  TIME LEFT doesn't show that. If other programs crowd the cores too, only the worse of the two counts.
- Of two plans that are worth the same, the cheaper is chosen.
- What the whole machine has used since the command began comes off `--stored`. The reserve limits
  only the plan, and nothing stops the computer from idling into it afterward.
- A chosen job isn't held until its needs have finished, since it may be reading their output
  through a pipe. Its time is still counted as coming after theirs. Pipes aren't looked for, so a
  job that's chosen without its reader stalls.
- If someone else has stopped any of a job's processes, the rest are paused, unless rule 12 forbids
  it. `run` doesn't wait for such a job, so it may end between a Ctrl-Z and a `bg`. A job under strace
  often looks stopped too.
- If I resume a paused job by hand and later stop it, that's still taken for the program's pause,
  unless a `power-back` came in between, or a run saw it in the foreground.
- If the system won't pause one of a job's processes, `run` warns and goes on.

### Jobs that are never paused
- `run` resumes all that it has paused of a job that rule 12 covers. If such a job is outside the plan,
  it isn't in the plan's totals, but its row still says `run`, its note says why it's outside, and
  there's a warning. `run` keeps watch for as long as it runs.
- A marked job's note begins `never paused`. A job that's treated as marked follows all the other
  rules for a marked one, even if it doesn't fit or has no estimate.
- Once a marked job has ended, its needs go back to being chosen by their worth.
- A chain of needs goes on through a job that has ended. If a marked upload needs zip, which has
  finished, and zip needs dump, which hasn't, then dump is treated as marked.
- Marked jobs go into the plan in the order of the report, each if it fits and its needs are in. If
  those that have a price don't fit together, no job is chosen.
- A marked job's row says `wait` if someone else has stopped any of its processes (rule 3), or if
  it's a script that has to stay paused for a job that the list leaves out (rule 7). Its other
  processes run, but `run` doesn't wait for it.
- A job is *in the foreground* when its named process's group is the foreground one of its terminal.
  Its other processes don't count. A list that has one is refused for that ahead of any tie, unless
  the job is marked or treated as marked.
- A job that comes to the foreground gets its warning even if it's in the plan. Back in the
  background, it can be paused.

### Scripts
- A process group's *anchors* are its living members whose parent is in the same session but in
  another group. A job is *tied to a script* if its named process's group has anchors, and that
  process isn't one of them. The script is the oldest anchor, and a refusal gives its pid.
- A tied job is accepted only if one of those anchors is a process of another listed job that names
  the tied job in its own `needs`. The oldest such anchor then counts as its script.
- `run` waits about two seconds to see a script stopped. If it won't stop, or the job has come to be
  tied to one that isn't listed, `run` warns and leaves the job running.
- If the system won't resume a tied job, its script stays paused too, with a warning.
- A script can't be chosen while a paused process that's tied to it is neither part of its job nor
  of one that it needs, as when a later list leaves that job out. Its note names the job.

### Measuring by one file
- A job with a guess and no `input` isn't measured by a file.
- `input` is matched against the end of the file's real path. First its empty and `.` parts are
  dropped, and everything up to and including its last `..` part. One that begins with `/` and has
  no `..` has to be the whole path.
- A deleted file matches no `input`, and counts as closed if it was being measured. A job with no
  `input` can still be measured by it, and the note then gives its link in /proc.
- If a job has no estimate, and its `input` matches nothing, its note gives that `input` as I wrote
  it and says that the job isn't partway through it.
- A file on a network or FUSE mount isn't measured, since asking a server that has lost its power
  would hang. A local disk with a FUSE driver (fuseblk) is measured.
- A job with no `input`, `reads` or guess gets one warning, in each `plan` or `run`, if the file
  that it's measured by gives way to another. Renaming or deleting the file doesn't count.

### Measuring by `reads`
- `reads` is refused if it's empty, has a blank entry, or comes with `input`. Its relative paths start
  from where I run the command.
- The *total* of `reads` is the size of the regular files that are listed or below a listed folder.
  A link is followed only in a path that I wrote. A file counts once however many entries reach it,
  and two hard links are two files.
- A pipe or a device that I write in `reads` leaves no total. One that's merely below a listed folder
  is passed over.
- Totals are added up once, for the jobs that haven't ended, and the battery is charged for that
  time. A `run` has taken charge by then, and pauses nothing until it's done. If I say `power-back`
  meanwhile, it ends once it has added them up.
- There's no total if any part is missing or can't be examined, even one that vanishes between
  being listed and being sized. A network or FUSE mount is such a part, as is an automount point
  that isn't mounted, and neither is touched. One warning names the job and the first such path.
- A job's *readers* are its named process, any of its processes that has been seen reading a file at
  or below a listed path, and that one's ancestors in the job. Its *position* is the highest that
  the living ones' counts (`rchar` in /proc/PID/io) have added up to. A count that Linux won't show,
  such as a setuid program's, is left out.
- A process that only writes to a listed file isn't a reader.
- What a process had read before it was found to be a reader, or before a reader waited for it,
  moves the position but isn't part of the recent pace.
- A job with `reads` is measured only while it has a total, and its position is at least 1 MiB and
  under that total. Otherwise it goes by its last estimate, or else my guess, or else it waits.
  While it's measured, its note is like `50% through 3 files`.

### Pace and guesses
- A job's pace is taken at first from its whole life, and later from the last dozen readings.
- A job is *waiting* from when a look finds it with an unfinished need and yet to read, until it begins
  to read. All of its life before that is taken for waiting too. Of the interval in which it begins,
  as much counts as my guess suggests, and at least as much as its busiest thread ran. With `reads`, it
  has begun once it has read 1 MiB of anything.
- A wait is left out of a job's pace in later runs too. One that no run saw counts as running time, as
  does one while the job had no way to be measured.
- A guess counts from the start of each `run`, and runs down only while the job is running and its
  needs have been seen to finish. Until then the job is charged for the cores that it's seen to use,
  and at least one.
- When a job can no longer be measured, its last estimate runs down as a guess does, with the note
  `by its last estimate`. A job that overruns either is expected to take as long again as it has
  overrun by.
- Of the time that a job queues for a core between two looks, the share that's left out is the share
  that other jobs had of the rest of the machine's processor time. Jobs that are never paused don't
  count as other jobs. A guess doesn't run down for that time either.
- Time asleep or waiting for the disk always counts. All queueing from before the command began is left
  out, since Linux doesn't say what it was behind.
- A job goes by the queueing of its busiest thread, and any that have ended are taken to be like it.
- Crowded jobs share the processor's caches, so their work takes more processor time (up to 70% more
  for xz). That can't be told from real work, so fewer jobs may be chosen than would fit.
- Queueing is read from /proc/PID/task/TID/schedstat. On a kernel without that, none is left out.
