# Notes

## Open questions
- **Did a job that has ended succeed?** Linux tells only a process's parent. So a job that ends
  while it's free to run counts as finished, and so does one whose pid is gone at the start. One
  that ends while it's stopped was killed, and the jobs that need it wait.
- **Should a chosen job be held until the jobs that it needs have finished?** It isn't, since it
  may be reading their output through a pipe, and holding it would stall them too. Its time is
  still counted as coming after theirs.

## Rules that must always hold
1. No job is chosen without the unfinished jobs that it needs.
2. The plan's estimated cost, in whole milliwatt-hours, never eats into my reserve.
3. Only what this program paused is resumed: never a job that I stopped myself, or a stranger that
   has been given an old pid.
4. Whatever it paused can be resumed, even if the program was killed halfway.
5. Once I've said that the power is back, nothing more is paused.
6. Only the jobs that I named, and the processes that they started, are ever paused.
