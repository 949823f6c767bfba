fn problem_with(source: Str) -> Text {
  _ = parse(source) catch e { return "{e}" }
  "none"
}

test "every field is read, and a job comes after its needs" {
  source = `
    [
      {"name": "upload", "pid": 11, "worth": 9, "needs": ["render"], "minutes_left": 1.5, "reads": ["a", "b/"]},
      {"name": "render", "pid": 12, "worth": 0, "input": "film.mov", "keep_running": true}
    ]
    `
  expect parse(source) == [
    Job { name: "render", pid: 12, worth: 0, input: "film.mov", keep_running: true },
    Job { name: "upload", pid: 11, worth: 9, needs: [0], reads: ["a", "b/"], guess: 90s },
  ]
}

test "a keep_running of false is the same as none" {
  expect parse(`[{"name":"a","pid":2,"worth":1,"keep_running":false}]`)
    == parse(`[{"name":"a","pid":2,"worth":1}]`)
}

test "the list may be empty" { expect parse("[]").is_empty() }

test problem_with {
  `[{"name":"a","pid":2,"worth":1},{"name":"a","pid":3,"worth":1}]` => "two jobs are named a"
  `[{"name":"a","pid":2,"worth":1},{"name":"b","pid":2,"worth":1}]` => "two jobs have pid 2"
  `[{"name":"a","pid":2,"worth":1,"needs":["b"]}]`                  => "job a needs b, which isn't in the list"
  `[{"name":"a","pid":2,"worth":1,"needs":["a"]}]`                  => "job a can never finish, since its needs go round in a circle"
}

test "a longer circle is refused too" {
  source = `
    [
      {"name": "a", "pid": 2, "worth": 1},
      {"name": "b", "pid": 3, "worth": 1, "needs": ["a", "c"]},
      {"name": "c", "pid": 4, "worth": 1, "needs": ["b"]}
    ]
    `
  expect parse(source) fails Mistake.circular_needs("b")
}

test "a misspelled field or a number out of range is refused" {
  fields = each(
    `"pid":2,"worth":1,"need":["b"]`,
    `"pid":1,"worth":1`,
    `"pid":-5,"worth":1`,
    `"pid":2,"worth":-1`,
    `"pid":2,"worth":1,"minutes_left":0`,
  )
  expect parse("[\{\"name\":\"a\",{fields}}]") fails json.Error { .. }
}

test "of all the ways that three jobs can need each other, just the circles are refused" {
  names: List<Text> = ["a", "b", "c"]
  var accepted = 0
  for links in 0..512 {
    entries = List.filled_by(3, index => {
      needs = [0, 1, 2].filter(need => ((links >> (3 * index + need)) & 1) == 1)
      Entry { name: names[index], pid: 10 + index, worth: 1, needs: needs.map(need => names[need]) }
    })

    jobs = put_in_order(entries) catch :circular_needs(_) { continue }
    accepted += 1
    expect jobs.map(job => job.name).sorted() == names
    for index, job in jobs {
      expect job.needs.map(need => jobs[need].name) == entries[job.pid - 10].needs
      expect job.needs.all(need => need < index)
    }
  }

  expect accepted == 25  // That's how many acyclic graphs there are on three labeled nodes.
}
