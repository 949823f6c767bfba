# Notes

## Rules that must always hold
1. No job is chosen without the unfinished jobs that it needs.
2. The plan's estimated cost, in whole milliwatt-hours, never eats into my reserve.
3. Only what this program paused is resumed: never a job that I stopped myself, or a stranger that
   has been given an old pid.
4. Whatever it paused can be resumed, even if the program was killed halfway.
5. Once I've said that the power is back, nothing more is paused.
6. Only the jobs that I named, and the processes that they started, are ever paused. That leaves
   out a script that I didn't list.
7. A job is never paused while the script that it's tied to is free to exit, even in the middle of
   pausing, of a revision or of `power-back`. A script that I resume by hand is my own affair.
8. A job is never measured against a total that leaves out anything I listed.
9. While a run watches a job that has `reads`, its position never goes back.
10. Adding up a folder never changes it, and never holds up `power-back`.
11. The program starts no other program.
12. A run never pauses a job that its list marks `keep_running`, one that such a job needs, directly
    or not, or one that it sees in the foreground of a terminal.
13. Time that this program has kept a job paused never counts as its running time.

Rule 3 has a gap, since /proc doesn't say who stopped a process. If someone else stops one while it's
on the list of paused ones, that's taken for the program's own pause. A process is listed just before
it's paused and unlisted just after it's resumed, so a kill or a failed save in between leaves it
listed though it isn't paused, at most until a `power-back` succeeds.

Rule 5 holds once `power-back` has saved the list. If it's killed first, or its save fails, say it
again. A `run` pauses nothing for as long as it can't save the list either.

Rule 13 has two gaps. If I resume a job by hand, its pause is known only up to the last revision that
saw it. And the pauses are forgotten if times.json can't be saved, or is damaged or deleted.

Rule 10 leaves out the time that a folder was last read, which Linux may update on any listing.

## Other rules
- The list of paused processes is paused.json, in $XDG_STATE_HOME/finish or ~/.local/state/finish.
  One from before a reboot is ignored. If it can't be read or saved, `run` ends and pauses no more.
- How long each process has been paused or seen to wait is kept beside that list, in times.json, until the first `run`
  or `power-back` after the process has ended. One that's damaged or from before a reboot is ignored.
  If it can't be saved, there's a warning, and the command goes on.
- Commands take turns at that list. A `plan` or `run` that's stopped during its turn, as by Ctrl-Z,
  holds up `power-back` until it's continued or ended.
- `plan` and `run` watch the jobs for two seconds before they choose.
- A list of jobs is refused if a job's process is newer than the file, is another user's, or is an
  ancestor of this program, and if names or pids repeat or needs go round in a circle. It's also
  refused if a pid is a thread's or a hidden process's, or if the file names a living process and is
  dated more than two seconds ahead.
- A process group's *anchors* are its living members whose parent is in the same session but in
  another group. A job is *tied to a script* if its named process's group has anchors, and that
  process isn't one of them. The script is the oldest anchor.
- A job that has a group of its own inside a script, as under `timeout` or after `set -m`, is an
  anchor. So it's accepted, though Linux kills it if the script exits while it's paused.
- A list with a tied job is refused, unless one of those anchors is a process of another listed job
  that names the tied job in its own `needs`. The oldest such anchor then counts as its script. Like
  any refusal, this signals nothing and leaves an earlier run in charge.
- A tied job is paused only once its script has been seen stopped, which `run` waits about two
  seconds for. If the script won't stop, or the job has come to be tied to one that isn't listed,
  `run` warns and leaves the job running.
- A script is resumed only after the jobs that are tied to it. If the system won't resume one of
  those, the script stays paused too, with a warning.
- A script can't be chosen while a paused process that's tied to it is neither part of its job nor
  of one that it needs, as when a later list leaves that job out. Its note names the job.
- A job is *in the foreground* when its named process's group is the foreground one of its terminal.
  Its other processes don't count. A list that has one is refused for that ahead of any tie.
- A job that comes to the foreground during a run has all of its processes resumed, and there's a
  warning even if it's in the plan. If it isn't, its row still says `run`, and `run` keeps watch over
  it. What it uses is counted as spent, but isn't foreseen. Back in the background, it can be paused.
- A job ends when its named process does, even if some of its descendants live on.
- A job's exit status isn't read. One that ends while it's free to run counts as finished, even if
  it failed, or was sent a plain `kill` while paused, which acts only once it's resumed. So does one
  whose pid is free at the start. One that ends while it's stopped was killed, and the jobs that
  need it wait.
- Marked jobs, and those that are treated as marked, go into the plan in the order of the report, each
  if it fits and its needs are in. No job is chosen unless it fits alongside all of them that have a
  price. So if they don't fit, every other job is paused, and they can take the battery into the reserve.
- A marked job that has no estimate holds no other job back. What it uses is counted as spent, but
  isn't foreseen.
- A marked job that's running outside the plan isn't in the plan's totals. Its row still says `run`,
  its note says why it's outside, and there's a warning. `run` keeps watch for as long as it runs.
- A marked job's row says `wait` if someone else has stopped any of its processes (rule 3), or if
  it's a script that has to stay paused for a job that the list leaves out (rule 7). Its other
  processes run, but what they use isn't foreseen, and `run` doesn't wait for it.
- Once a marked job has ended, its needs go back to being chosen by their worth.
- A chain of needs goes on through a job that has ended. If a marked upload needs zip, which has
  finished, and zip needs dump, which hasn't, then dump is treated as marked.
- A job that's treated as marked follows the rules for a marked one, except that its note doesn't say
  `never paused`.
- A chosen job isn't held until its needs have finished, since it may be reading their output
  through a pipe. Its time is still counted as coming after theirs. Pipes aren't looked for, so a
  job that's chosen without its reader stalls.
- The reserve limits only the plan. Nothing stops the computer from idling into it afterward.
- `run` doesn't wait for a job that someone else has stopped. It ends as soon as there's nothing to
  run, even between a Ctrl-Z and a `bg`. A job under strace often looks stopped too.
- If I resume a paused job by hand and later stop it, that's still taken for the program's pause,
  unless a `power-back` came in between, or a run saw it in the foreground.
- A descendant whose parent has exited, such as a daemon, is no longer part of the job.
- A named job that descends from another is a job of its own. It isn't paused with that one, and
  doesn't share its mark.
- A job can't be chosen while someone else has stopped any of its processes, or if it has neither
  an input position nor a guess. The rest of it is paused, unless it's marked, treated as marked or
  in the foreground.
- If the system won't pause one of a job's processes, `run` warns and goes on. What that process
  uses is counted as spent, but isn't foreseen.
- `input` is matched against the end of the file's real path, with links resolved. First its empty
  and `.` parts are dropped, and everything up to and including its last `..` part. One that begins
  with `/` and has no `..` has to be the whole path.
- A deleted file matches no `input`, and counts as closed if it was being measured. A job with no
  `input` can still be measured by it, and the note then gives its link in /proc.
- If a job has no estimate, and its `input` matches nothing, its note gives that `input` as I wrote
  it and says that the job isn't partway through it.
- A file on a network or FUSE mount isn't measured, since asking a server that has lost its power
  would hang. A local disk with a FUSE driver (fuseblk) is measured.
- A job with no `input`, `reads` or guess gets one warning, in each `plan` or `run`, if the file
  that it's measured by gives way to another. Renaming or deleting the file doesn't count.
- `reads` is refused if it's empty, has a blank entry, or comes with `input`.
- The *total* of `reads` is the size of the regular files that are listed or below a listed folder.
  A link is followed only in a path that I wrote. A file counts once however many entries reach it,
  and two hard links are two files.
- A pipe or a device that I write in `reads` leaves no total. One that's merely below a listed folder
  is passed over.
- Totals are added up once, for the jobs that haven't ended, and the battery is charged for that
  time. A `run` has taken charge by then, and pauses nothing until it's done. If I say `power-back`
  meanwhile, it ends once it has added them up.
- There's no total if any part is missing or can't be examined, even one that vanishes between
  being listed and being sized. A network or FUSE mount is such a part, as is an automount point
  that isn't mounted, and neither is touched. One warning names the job and the first such path.
- A job's *readers* are its named process, any of its processes that has been seen reading a file at
  or below a listed path, and that one's ancestors in the job. Its *position* is the highest that
  the living ones' counts (`rchar` in /proc/PID/io) have added up to. A count that Linux won't show,
  such as a setuid program's, is left out.
- A process that only writes to a listed file isn't a reader.
- What a process had read before it was found to be a reader, or before a reader waited for it,
  moves the position but isn't part of the recent pace.
- A job with `reads` is measured only while it has a total, and its position is at least 1 MiB and
  under that total. Otherwise it goes by its last estimate, or else my guess, or else it waits.
- A job is *waiting* from when a look finds it with an unfinished need and yet to read, until it begins
  to read. All of its life before that is taken for waiting too. Of the interval in which it begins,
  as much counts as my guess suggests, and at least as much as its busiest thread ran.
- A guess counts from the start of each `run`, and runs down only while the job is running and its
  needs have been seen to finish. Until then the job is charged for the cores that it's seen to use,
  and at least one.
- When a job can no longer be measured, its last estimate runs down as a guess does, with the note
  `by its last estimate`. A job that overruns either is expected to take as long again as it has
  overrun by.
- Of the time that a job queues for a core between two looks, the share that's left out is the share
  that other jobs had of the rest of the machine's processor time. Jobs that are never paused don't
  count as other jobs. A guess doesn't run down for that time either.
- Queueing is read from /proc/PID/task/TID/schedstat. On a kernel without that, none is left out.
