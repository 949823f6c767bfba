// The owner's list of jobs, which is read from a JSON file.
import json { Json }
import ./energy { Span }
import ./plan { Worth }

// Process 1 can't be paused, and Linux has no pid above this.
pub type Pid = Int where 2 <= it <= 4_194_304

type Minutes = Decimal(2)
type MinutesLeft = Minutes where 0 < it <= 1_000_000
type Name = Text where not it.is_blank(), "can't be blank"
type Paths = List<Name> where not it.is_empty(), "can't be empty"

data Entry {
  name: Name,
  pid: Pid,
  worth: Worth,
  needs: List<Text> = [],
  input: Name? = none,
  reads: Paths? = none,
  minutes_left: MinutesLeft? = none,
  keep_running: Bool = false,
} where input is none or reads is none, "can't have both input and reads"

Entry is Json

pub data Job {
  name: Text,
  pid: Pid,
  worth: Worth,
  needs: List<Size> = [],      // positions in the list, which are all before this job's
  input: Text? = none,         // the end of the path of the file that it's working through
  reads: List<Text> = [],      // or the files and folders that it reads from start to end
  guess: Span? = none,         // how long the owner thinks that it has left
  keep_running: Bool = false,  // whether the owner has marked it as one that mustn't be paused
}

pub type Mistake =
  | same_name(Text)
  | same_pid(Pid)
  | unknown_need(job: Text, need: Text)
  | circular_needs(job: Text)

pub Mistake is Shown {
  fn text(self) -> LogLine {
    match self {
      :same_name(name) => "two jobs are named {name}"
      :same_pid(pid) => "two jobs have pid {pid}"
      :unknown_need(job, need) => "job {job} needs {need}, which isn't in the list"
      :circular_needs(job) => "job {job} can never finish, since its needs go round in a circle"
    }
  }
}

// Whether this job, one of `jobs`, is what the owner wrote. Its needs are the jobs that were named.
spec fn is_as_written(job: Job, entry: Entry, jobs: [Job]) -> Bool {
  job.name == entry.name
    and job.pid == entry.pid
    and job.worth == entry.worth
    and job.keep_running == entry.keep_running
    and job.input == entry.input
    and job.reads == (entry.reads else [])
    and job.guess?.ms() == entry.minutes_left.map(minutes => minutes.units * 60_000 / 100)
    and job.needs.size == entry.needs.size
    and every at, need in job.needs { need < jobs.size and jobs[need].name == entry.needs[at] }
}

// Whether the jobs are the owner's entries in some order, with none lost, made up or repeated.
spec fn are_as_written(jobs: [Job], entries: [Entry]) -> Bool {
  (every job in jobs {
    any entry in entries { is_as_written(job, entry, jobs) }
  })
    and (every entry in entries {
      any job in jobs { is_as_written(job, entry, jobs) }
    })
    and every later in 0..jobs.size {
      every earlier in 0..later {
        jobs[earlier].name != jobs[later].name and jobs[earlier].pid != jobs[later].pid
      }
    }
}

spec fn needs_come_first(jobs: [Job]) -> Bool {
  every index, job in jobs {
    every need in job.needs { need < index }
  }
}

// Returns the jobs in the file's order, except that each comes after those that it needs.
pub fn parse(source: [u8]) -> List<Job> {
  claim if succeeds {
    are_as_written(result, json.decode_strict<List<Entry>>(source))
  }

  claim if succeeds { needs_come_first(result) }

  put_in_order(json.decode_strict<List<Entry>>(source))
}

fn put_in_order(entries: [Entry]) -> List<Job> {
  claim if succeeds { are_as_written(result, entries) and needs_come_first(result) }

  check_names(entries)

  var jobs = List<Job>(), places = Map<Text, Size>()
  while entries.first_where(entry => not places.has(entry.name)) is some(unplaced) {
    invariant every name, place in places { place < jobs.size and jobs[place].name == name }
    invariant every index, job in jobs { places.get(job.name) == index }
    invariant every job in jobs {
      any entry in entries { is_as_written(job, entry, jobs) }
    }

    next = entries.first_where(entry => {
      not places.has(entry.name) and entry.needs.all(need => places.has(need))
    }) else fail Mistake.circular_needs(unplaced.name)

    needs = next.needs.map(need => places.get(need) else panic("its needs have been placed"))
    guess = next.minutes_left.map(minutes => Span(600ms * minutes.units))
    places[next.name] = jobs.size
    jobs.push(Job {
      name: next.name,
      pid: next.pid,
      worth: next.worth,
      needs,
      input: next.input,
      reads: next.reads else [],
      guess,
      keep_running: next.keep_running,
    })
  }

  jobs
}

fn check_names(entries: [Entry]) {
  claim if succeeds {
    every later in 0..entries.size {
      every earlier in 0..later {
        entries[earlier].name != entries[later].name and entries[earlier].pid != entries[later].pid
      }
    }
  }

  var names = Set<Text>(), pids = Set<Int>()
  for entry in entries {
    if not names.add(entry.name) { fail Mistake.same_name(entry.name) }
    if not pids.add(entry.pid) { fail Mistake.same_pid(entry.pid) }
  }

  for entry in entries {
    if entry.needs.first_where(need => not names.has(need)) is some(need) {
      fail Mistake.unknown_need(entry.name, need)
    }
  }
}
