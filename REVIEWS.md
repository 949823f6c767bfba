# Reviews

Bugs 1 to 8 below have since been fixed, and so has the gap in which a marked job with no estimate
loses its needs. A marked job's long need now runs too. The other gaps stand.

## 2027-01-08, after `keep_running` (3d0fb3c)
I ran the built program on real processes, with `--stored 60 --reserve 15 --idle-watts 30
--core-watts 10`. "Typed" means typed at an interactive bash, on a terminal of its own.

These all gave the right answer:
- The ticket's cases 2, 3, 6 and 7, and nine bad ways to write the field, including `null` and twice.
- 400 random lists with marks, needs, ended jobs and missing estimates, against trying every set
  (with `--stored 62`).
- 1,000 jobs with ties, a chain of 500 needs and up to all of them marked. `plan` took 2.6 s.
- Real gzip and tar jobs, odd names, and a file name that isn't UTF-8.
- A list that's empty, cut short, piped in or behind a link, and a state folder behind a link.
- Jobs that fork all the time, and two runs racing `power-back` and `kill -9` over 200 jobs.

I didn't try another user's job, a network mount or hibernation.

### Bugs, worst first
**1. Pausing a foreground job runs the rest of its command line, which can lose data.**
- Input: with 40 files of 10 MiB of random bytes in photos/, type
  `tar czf backup.tgz photos; rm -r photos`. From another terminal, `run` the list
  `[{"name": "backup", "pid": TAR, "worth": 1, "minutes_left": 150}]`, and then `power-back`.
- Right answer: a whole backup, only later, or else a refusal or a warning before the pause. README.md
  accepts foreground jobs, and says only that one "comes back in the background".
- What it did: it paused tar with no warning, and bash ran `rm -r photos` at once. `power-back` said
  `Resumed: backup`. The archive had 10 of the 40 files, and the other 30 were gone.
- Likewise, after `sleep 6 && touch second`, the `touch` never ran. In a typed `for` loop, the next
  round began while the paused one was unfinished.

**2. Pausing a foreground script can stop its marked job, and `power-back` leaves that stopped.**
- Input: type `sh s.sh`, where s.sh has the lines `python3 up.py` and `true`. up.py watches the
  keyboard as it works:

      import os, select
      for _ in range(300):
          if select.select([0], [], [], 0.1)[0]: os.read(0, 1)

  `run` this list, which has the script as the refusal of a tied job advises. After its first report,
  type `echo hi` in the script's terminal.

      [{"name": "upload", "pid": PYTHON, "worth": 1, "minutes_left": 5, "keep_running": true},
       {"name": "script", "pid": SH, "worth": 0, "minutes_left": 1, "needs": ["upload"]}]

- Right answer: the upload keeps running, as it does after the same typing with no `run`. It's marked
  and in the plan, and nobody asked to stop it. At the least, it's running after `power-back`.
- What it did: it paused the script, which put both in the background, and the upload was then
  stopped at the next line typed. The report said `never paused, someone else stopped it, so it won't
  be resumed`, and `run` ended. `power-back` said `Resumed: script` and exited with 0, with the upload
  still stopped.

**3. A marked script can stay paused while its row says `run`.**
- Input: type `sh s.sh &`. s.sh has the lines `sh inner` and `true`, and inner has
  `timeout 100 sleep 100` and `true`. `run` the first list, which pauses both jobs, and then the second.

      [{"name": "inner", "pid": INNER, "worth": 1, "minutes_left": 600},
       {"name": "script", "pid": SH, "worth": 1, "minutes_left": 5, "needs": ["inner"]}]

      [{"name": "render", "pid": TIMEOUT, "worth": 1, "minutes_left": 600},
       {"name": "script", "pid": SH, "worth": 1, "minutes_left": 5, "needs": ["render"],
        "keep_running": true}]

- Right answer: the script is resumed, as the ticket says. Or, if it has to stay paused for render,
  its row says `wait` and `run` doesn't wait for it, as NOTES.md has for such a script.
- What it did: the script stayed stopped, but its row was `run`, `never paused, needs render`. It
  warned that the script `runs outside the plan`, and that `the system wouldn't resume` it, though
  `power-back` then did. `run` kept watch with no job able to get on, so it didn't end to say that it
  was time to hibernate.

### Known gaps that could hurt, for the owner to decide
I saw each of these. README.md or NOTES.md allows or names them.
- **A marked upload can be starved with no warning, even in the plan.** A script runs
  `feed | upload`. With the list in bug 2, the script is paused, and `feed` with it, though 42 Wh are
  to spare. The upload's row says `run`, but it gets no more bytes, so the far end would hang up.
- **A marked job can't be listed alone if a script started it.** It's refused because the script's
  exit "would kill it if it were paused", which it never would be. Listing the script, as that message
  suggests, leads to the gap above and to bug 2.
- **A marked job with no estimate loses its needs.** Its one-minute need of worth 0 waits, with 42 Wh
  to spare and the note `no job in the plan needs it`.
- **A marked job with a long need shuts out every other job.** With a 5-minute upload that needs a
  10-hour job, an unrelated 5-minute job of worth 8 is `short by 258 Wh`, though the long job is
  paused. A marked job that doesn't fit shuts them out too, and runs on into the reserve.
- **A marked job's cost is ignored if you've stopped any of its children.** In the ticket's case 2,
  stop an idle child of upload. Both busy jobs then run, for about 50 Wh of the 45, and the plan says
  40 Wh. There's no warning about the reserve, and upload's row says `wait`.
- **A marked job's child is paused if you list it as a job too.** The parent's row still says
  `never paused`.
- **If paused.json is damaged, `power-back` resumes nothing.** It exits with 1 and names the file, but
  not the jobs that are still stopped. I cut the file short by hand.

## 2027-01-08, a second look (3ee8f2d)
The code hasn't changed, so all of the above still stands. I looked at what it left out: estimates
against how long real jobs then took, and jobs whose parent isn't a shell. The figures are as above,
on four cores, unless I give `--stored`. big.raw is 120 MiB of random bytes, and `xz -1 -T1 -c big.raw`
takes about a minute alone.

These all gave the right answer:
- `reads` with `tar | xz`, `find | xargs`, zip and a shell loop, and with six odd paths.
- `reads` of 300,000 files or 20,000 entries, a job with 10,000 open files, and one with 2,000
  processes. None took more than 5 s.
- 17 random lists of 20 to 200 jobs, against the exact best worth.
- Ctrl-C, `kill` and a hang-up before the first plan, the largest figures, a huge `--every`, and a
  chain of 12 jobs with no end in sight.

I didn't try another user's job, sudo, a network mount, a full disk or hibernation.

### Bugs, worst first
**4. A job that tmux started is reported as paused, but runs on and drains the battery.**
- Input: `tmux new -d 'sha256sum /dev/zero'`, and then `run` the list
  `[{"name": "render", "pid": SHA256SUM, "worth": 8, "minutes_left": 150}]`.
- Right answer: the job stays paused, or there's a warning, as NOTES.md has for one that the system
  won't pause.
- What it did: it said ``Paused until `finish power-back`: render`` and exited with 0, with no warning.
  The job was running, and used 3.0 s of processor time in the next 3 s. With a second job to keep
  `run` watching, render's row said `wait` while it used a whole core for all 22 s.
- It's the same for `tmux new -d 'sh job.sh'`. A job that's typed at a prompt inside tmux does pause.

**5. A job with `needs` and `reads` is dropped just as its turn comes.**
- Input: with 120 files of 1 MiB of random bytes in photos/, start these, and `run` the list with
  `--stored 20`.

      sleep 90 & render=$!
      setsid sh -c "tail -s .1 --pid=$render -f /dev/null; tar cf - photos | xz -1 -T1 > backup.txz; true"

      [{"name": "render", "pid": SLEEP, "worth": 1, "minutes_left": 1.5},
       {"name": "backup", "pid": SH, "worth": 8, "needs": ["render"], "minutes_left": 1.25,
        "reads": ["photos"]}]

- Right answer: backup runs to its end. It had 66 s left, or about 0.8 Wh of the 4.2 Wh to spare.
  With `reads` left out of the same list, it did finish, with 3.4 Wh still to spare.
- What it did: both were in the plan until render finished. That same revision gave backup `41m 58s`,
  `short by 16.919 Wh`, and paused it. `run` ended with `There's nothing to run`.

**6. When jobs crowd the cores, it can pause them all, though several would fit.**
- Input: start 12 of `xz -1 -T1 -c big.raw`, and wait 5 s. List each with worth 1 and no guess, and
  `run` with `--stored 16.52`, which leaves about 1.5 Wh to spare.
- Right answer: four of them run and the rest wait. When I resumed four by hand, they finished in 61 s,
  for 1.18 Wh by the same figures. Choosing some so that they can finish is what SPEC.md asks for.
- What it did: it gave each about `3m 35s`, `short by` about 0.5 Wh, paused all 12, and ended after 2 s
  with `There's nothing to run`. A second `run`, with the machine now idle, did the same.

**7. After a job has been paused twice, the first pause is taken for running time.**
- Input: start `xz -1 -T1 -c big.raw`, wait 2 s, and list it with no guess. `run` with `--stored 15`,
  which pauses it. Wait a minute, and say `power-back`. A second later, `run` with `--stored 15` again,
  as in a second power cut. Then correct the figure: `run` with `--stored 17`.
- Right answer: it's resumed, with about a minute left, for 0.6 Wh of the 2. README.md says that the
  estimate goes by running time. That's what happened to a job that had been paused only once.
- What it did: the second run said `59s`. The third said `8m 48s`, `short by 2.571 Wh`, and left it
  paused, though nothing about the job had changed. It really had 56 s left.

**8. A job under `script` hangs after `power-back`.**
- Input: type `script -c 'python3 w.py' log < /dev/null > /dev/null &`, where w.py takes 15 s:

      import time
      for i in range(1500): print(i, "x" * 70); time.sleep(.01)

  `run` the list `[{"name": "render", "pid": PYTHON, "worth": 8, "minutes_left": 150}]`, and then say
  `power-back`.
- Right answer: the job goes on to its end, or else there's a refusal or a warning.
- What it did: the pause left `script` stopped too, though it isn't listed. `power-back` said
  `Resumed: render` and exited with 0. After 30 s, `script` was still stopped and the job was blocked.
  It finished only after I sent `script` a `kill -CONT`.

### Known gaps that could hurt, for the owner to decide
I saw each of these. README.md or NOTES.md allows or names most of them.
- **A wrapper can hide all of a job's reading.** A Python job reads each of 200 listed files whole,
  closes it and then compresses it. Named itself, it's `16% through 200 files` and runs. Named by its
  `sh job.sh` or `timeout`, it's paused with the note `it has read less than 1 MiB`, when it has read
  over 25 MiB. Naming the script is what the refusal of a tied job advises.
- **A job that reads ahead looks nearly done.** `xz -6 -T4` on big.raw was given 2 s and took 26 s.
  `zstd -19` was given 5 s and took 43 s. README.md gives no warning of this.
- **A search that's cut short can lose half of the worth.** List 25 one-minute jobs of worth 2 and a
  66-minute one of worth 100, each priced at a core (I used sleeps that an earlier run had paused).
  The plan is worth 50 and leaves out the big job. With only 17 of the small ones, it's worth 110. The
  report does say that it isn't sure.
- **An `input` that goes through a link never matches.** For `xz -c data/big.raw`, where data is a
  link, `"input": "data/big.raw"` gets `it isn't partway through data/big.raw`. With `minutes_left`
  too, the guess is used with no warning. Only NOTES.md says to give the real path.
- **`power-back` says `Nothing was resumed`, and exits with 0, when it can't find the record.** The
  jobs stay stopped. I saw that with a relative XDG_STATE_HOME from another folder, and after deleting
  the state folder, which also made the watching `run` say `The power is back.`
