import ./kernel { FileId }

fn input_at(position: Size, size: Size = 1000, path: Str = "/data/in") -> Input {
  Input { id: FileId { device: 1, inode: 1 }, path, position, size }
}

fn at(position: Size, size: Size = 1000, path: Str = "/data/in") -> Place {
  Place.in_file(input_at(position, size, path))
}

fn work(time: Span, cpu: Span) -> Work { Work { time, cpu } }
fn Progress.left(self) -> Work? { @estimate()?.left }
fn Progress.run(edit self, done: Work, place: Place?) { @advance(Step { work: done, place }) }

test "at first, the rest of the file is expected to go as the job's whole life has" {
  expect Progress.new(work(100s, 50s), at(250), none).left() == work(300s, 150s)
}

test "a new pace is taken up after three moves, and a new processor cost after twelve" {
  var progress = Progress.new(work(100s, 100s), at(100), none)
  for move in 1..=2 { progress.run(work(5s, 1s), at(100 + 10 * move)) }
  expect progress.left()?.time == 806_666_667us
  progress.run(work(5s, 1s), at(130))
  expect progress.left() == work(435s, 689_307_693us)
  for move in 4..=12 { progress.run(work(5s, 1s), at(100 + 10 * move)) }
  expect progress.left() == work(390s, 78s)
  for move in 13..=24 { progress.run(work(10s, 2s), at(100 + 10 * move)) }
  expect progress.left() == work(660s, 132s)
}

test "a job that stalls grows dearer, and one that's paused doesn't" {
  var progress = Progress.new(work(100s, 100s), at(500), none)
  progress.run(work(0s, 0s), at(500))
  expect progress.left() == work(100s, 100s)
  progress.run(work(60s, 0s), at(500))
  expect progress.left() == work(160s, 100s)
}

test "with no position and no guess, there's no estimate" {
  expect Progress.new(work(100s, 100s), none, none).estimate() is none
}

test "a guess runs down only once the job's needs are met, and grows again if it's overrun" {
  var progress = Progress.new(work(1h, 0s), none, 60s)
  progress.advance(Step { work: work(30s, 0s), place: none, had_unmet_needs: true })
  expect progress.left() == work(60s, 60s)
  progress.run(work(20s, 5s), none)
  expect progress.left() == work(40s, 10s)
  progress.run(work(60s, 15s), none)
  expect progress.left() == work(20s, 5s)
}

test "a job that keeps three cores busy while it waits for its needs is charged for three" {
  var progress = Progress.new(work(1h, 0s), none, 60s)
  progress.advance(Step { work: work(2s, 6s), place: none, had_unmet_needs: true })
  expect progress.left() == work(60s, 180s)
}

test "a steady job is never charged for fewer cores than it has been seen to use" {
  cores = each(1, 3, 16)
  var progress = Progress.new(work(100s, 100s * cores), each(none, at(100)), 1h)
  for look in 1..=4 {
    place = each(none, at(100 + 5 * look))
    progress.advance(Step { work: work(5s, 5s * cores), place, had_unmet_needs: each(true, false) })
    expect progress.left() is some(left) and left.cpu >= left.time * cores
  }
}

test "when the input is closed, the last estimate runs down" {
  var progress = Progress.new(work(90s, 90s), at(900), each(none, 1h))
  progress.run(work(4s, 4s), none)
  expect progress.estimate() == Estimate { left: work(6s, 6s), basis: :last_estimate }
}

test "another file, or another pass, is measured afresh" {
  path = each("/data/in", "/data/next")
  var progress = Progress.new(work(90s, 90s), at(900), none)
  progress.run(work(5s, 5s), at(1, path: path))
  expect progress.left() == work(5s, 5s)
  for position in [100, 200, 334] { progress.run(work(1s, 1s), at(position, path: path)) }
  expect progress.left() == work(6s, 6s)
}

test "a job that has hardly begun a vast file doesn't overflow" {
  expect Progress.new(work(24h, 24h), at(1, 1 << 50), none).left() == work(endless, endless)
}

fn in_listed(position: Size, found_late: Int = 0) -> Place {
  Place { source: :listed(3), position, size: 1000, found_late }
}

test "listed files are estimated as one file is, even if they're measured only from a later look" {
  var one = Progress.new(work(100s, 50s), at(100), none)
  var many = Progress.new(work(95s, 45s), none, each(none, 1h))
  many.run(work(5s, 5s), in_listed(100))
  for move in 1..=20 {
    expect many.left() == one.left()
    one.run(work(5s, 1s), at(100 + move * move))
    many.run(work(5s, 1s), in_listed(100 + move * move))
  }
}

test "what's found late leaves less to do, at the same pace" {
  var progress = Progress.new(work(100s, 100s), in_listed(100), none)
  for move in 1..=12 { progress.run(work(5s, 1s), in_listed(100 + 10 * move)) }
  expect progress.left() == work(390s, 78s)
  progress.run(work(5s, 1s), in_listed(630, found_late: 400))
  expect progress.left() == work(185s, 37s)
}

test "what's found late isn't a move, but is part of what the job has done in its life" {
  var progress = Progress.new(work(96s, 96s), in_listed(100), none)
  for find in 1..=4 {
    progress.run(work(1s, 1s), in_listed(100 + 100 * find, 100 * find))
  }

  expect progress.left() == work(100s, 100s)
}

test "the input is the one that's named, or else the largest that's partly read" {
  job = Job { name: "a", pid: 2, worth: 1 }
  script = input_at(5, 90, "/bin/job.sh")
  film = input_at(5, 1 << 30, "/data/film.mov")
  open = [script, input_at(5, 1 << 20), film, input_at(0, 1 << 40), input_at(1 << 35, 1 << 35)]
  expect main_input(job, open) == film
  expect main_input(job, [script]) is none
  expect main_input(Job { ..job, input: each("job.sh", "/bin/job.sh") }, open) == script
  expect main_input(Job { ..job, input: "ob.sh" }, open) is none
  expect main_input(Job { ..job, guess: 1m }, open) is none
}

test "a deleted file matches no input, but measures a job that names none" {
  job = Job { name: "a", pid: 2, worth: 1 }
  deleted = Input { ..input_at(5, 1 << 30, "/proc/2/fd/3"), is_deleted: true }
  expect main_input(job, [deleted]) == deleted
  expect main_input(Job { ..job, input: each("3", "/proc/2/fd/3") }, [deleted]) is none
}

data Look { time: u16, cpu: u16, position: u8?, size: u8, had_unmet_needs: Bool }

test "once there's an estimate there always is, however the position and size jump" (
  looks: List<Look>,
) {
  job = Job { name: "a", pid: 2, worth: 1, input: "in" }
  var progress = Progress.new(work(1s, 1s), at(1, 2), none)
  for look in looks {
    input = main_input(job, [input_at(look.position else 0, look.size)])
    progress.advance(Step {
      work: work(1ms * look.time, 1ms * look.cpu),
      place: input.map(Place.in_file),
      had_unmet_needs: look.had_unmet_needs,
    })

    expect progress.estimate() is not none
  }
}

type Part = data | big | doubled | dot | up
data Spelling { is_rooted: Bool, parts: List<Part> }

table word(part: Part) -> Str {
  :data    => "data"
  :big     => "big.raw"
  :doubled => ""
  :dot     => "."
  :up      => ".."
}

test "a path measures a file just when the names after its last .. are the end of the file's" (
  spelling: Spelling,
) {
  written = (if spelling.is_rooted { "/" } else { "" }) + spelling.parts.map(word).join("/")
  var names = List<Part>()
  for part in spelling.parts {
    if part is :up { names.clear() }
    if part is :data | :big { names.push(part) }
  }

  is_absolute = written.starts_with("/") and not spelling.parts.has(:up)
  job = Job { name: "a", pid: 2, worth: 1, input: written }
  files: [List<Part>] = [[:big], [:data], [:data, :big], [:data, :data, :big]]
  for real in files {
    file = input_at(5, path: "/" + real.map(word).join("/"))
    is_meant = if is_absolute {
      real == names
    } else {
      not names.is_empty() and real.last_items(names.size) == names
    }

    expect (main_input(job, [file]) == file) == is_meant
  }
}
