# Reviews

## 2027-01-08, after `keep_running` (3d0fb3c)
I ran the built program on real processes, with `--stored 60 --reserve 15 --idle-watts 30
--core-watts 10`. "Typed" means typed at an interactive bash, on a terminal of its own.

These all gave the right answer:
- The ticket's cases 2, 3, 6 and 7, and nine bad ways to write the field, including `null` and twice.
- 400 random lists with marks, needs, ended jobs and missing estimates, against trying every set
  (with `--stored 62`).
- 1,000 jobs with ties, a chain of 500 needs and up to all of them marked. `plan` took 2.6 s.
- Real gzip and tar jobs, odd names, and a file name that isn't UTF-8.
- A list that's empty, cut short, piped in or behind a link, and a state folder behind a link.
- Jobs that fork all the time, and two runs racing `power-back` and `kill -9` over 200 jobs.

I didn't try another user's job, a network mount or hibernation.

### Bugs, worst first
**1. Pausing a foreground job runs the rest of its command line, which can lose data.**
- Input: with 40 files of 10 MiB of random bytes in photos/, type
  `tar czf backup.tgz photos; rm -r photos`. From another terminal, `run` the list
  `[{"name": "backup", "pid": TAR, "worth": 1, "minutes_left": 150}]`, and then `power-back`.
- Right answer: a whole backup, only later, or else a refusal or a warning before the pause. README.md
  accepts foreground jobs, and says only that one "comes back in the background".
- What it did: it paused tar with no warning, and bash ran `rm -r photos` at once. `power-back` said
  `Resumed: backup`. The archive had 10 of the 40 files, and the other 30 were gone.
- Likewise, after `sleep 6 && touch second`, the `touch` never ran. In a typed `for` loop, the next
  round began while the paused one was unfinished.

**2. Pausing a foreground script can stop its marked job, and `power-back` leaves that stopped.**
- Input: type `sh s.sh`, where s.sh has the lines `python3 up.py` and `true`. up.py watches the
  keyboard as it works:

      import os, select
      for _ in range(300):
          if select.select([0], [], [], 0.1)[0]: os.read(0, 1)

  `run` this list, which has the script as the refusal of a tied job advises. After its first report,
  type `echo hi` in the script's terminal.

      [{"name": "upload", "pid": PYTHON, "worth": 1, "minutes_left": 5, "keep_running": true},
       {"name": "script", "pid": SH, "worth": 0, "minutes_left": 1, "needs": ["upload"]}]

- Right answer: the upload keeps running, as it does after the same typing with no `run`. It's marked
  and in the plan, and nobody asked to stop it. At the least, it's running after `power-back`.
- What it did: it paused the script, which put both in the background, and the upload was then
  stopped at the next line typed. The report said `never paused, someone else stopped it, so it won't
  be resumed`, and `run` ended. `power-back` said `Resumed: script` and exited with 0, with the upload
  still stopped.

**3. A marked script can stay paused while its row says `run`.**
- Input: type `sh s.sh &`. s.sh has the lines `sh inner` and `true`, and inner has
  `timeout 100 sleep 100` and `true`. `run` the first list, which pauses both jobs, and then the second.

      [{"name": "inner", "pid": INNER, "worth": 1, "minutes_left": 600},
       {"name": "script", "pid": SH, "worth": 1, "minutes_left": 5, "needs": ["inner"]}]

      [{"name": "render", "pid": TIMEOUT, "worth": 1, "minutes_left": 600},
       {"name": "script", "pid": SH, "worth": 1, "minutes_left": 5, "needs": ["render"],
        "keep_running": true}]

- Right answer: the script is resumed, as the ticket says. Or, if it has to stay paused for render,
  its row says `wait` and `run` doesn't wait for it, as NOTES.md has for such a script.
- What it did: the script stayed stopped, but its row was `run`, `never paused, needs render`. It
  warned that the script `runs outside the plan`, and that `the system wouldn't resume` it, though
  `power-back` then did. `run` kept watch with no job able to get on, so it didn't end to say that it
  was time to hibernate.

### Known gaps that could hurt, for the owner to decide
I saw each of these. README.md or NOTES.md allows or names them.
- **A marked upload can be starved with no warning, even in the plan.** A script runs
  `feed | upload`. With the list in bug 2, the script is paused, and `feed` with it, though 42 Wh are
  to spare. The upload's row says `run`, but it gets no more bytes, so the far end would hang up.
- **A marked job can't be listed alone if a script started it.** It's refused because the script's
  exit "would kill it if it were paused", which it never would be. Listing the script, as that message
  suggests, leads to the gap above and to bug 2.
- **A marked job with no estimate loses its needs.** Its one-minute need of worth 0 waits, with 42 Wh
  to spare and the note `no job in the plan needs it`.
- **A marked job with a long need shuts out every other job.** With a 5-minute upload that needs a
  10-hour job, an unrelated 5-minute job of worth 8 is `short by 258 Wh`, though the long job is
  paused. A marked job that doesn't fit shuts them out too, and runs on into the reserve.
- **A marked job's cost is ignored if you've stopped any of its children.** In the ticket's case 2,
  stop an idle child of upload. Both busy jobs then run, for about 50 Wh of the 45, and the plan says
  40 Wh. There's no warning about the reserve, and upload's row says `wait`.
- **A marked job's child is paused if you list it as a job too.** The parent's row still says
  `never paused`.
- **If paused.json is damaged, `power-back` resumes nothing.** It exits with 1 and names the file, but
  not the jobs that are still stopped. I cut the file short by hand.
