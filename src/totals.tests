import system { FakeDisk }

with Fs, Disk, FileInfo, FileControl = FakeDisk.new()

fn link(at: Str, to: Str) {
  file_details.make_symlink(system.any_path(to), system.any_path(at))
}

// Each size is a power of two, so a total says which files it has.
fn make_data() {
  for path, size in Map.of_pairs([
    ("data/a", 1),
    ("data/sub/b", 2),
    ("data/sub/c", 4),
    ("/nas/big", 8),
  ]) {
    Fs.write_file(path, List.filled(size, u8(0)))
  }

  link("data/elsewhere", to: "/nas/big")
  link("data/sub/up", to: "..")
  link("shortcut", to: "data")
  link("deep", to: "/here/shortcut/sub")
  link("circle", to: "circle")
  file_details.make_pipe("data/pipe", 0o600)
}

fn outcome(paths: [Text], remote: [Text] = []) -> Text {
  total = add_up(paths, Set.of(remote)) catch gap { return gap.describe() }
  "{total.size} in {total.files}"
}

fn outcome_in_data(paths: [Text]) -> Text {
  make_data()
  outcome(paths)
}

test outcome_in_data {
  ["data"]                   => "7 in 3"
  ["./data/", "data/sub"]    => "7 in 3"
  ["data/sub/c", "data", "shortcut", "/here/data"] => "7 in 3"
  ["shortcut"]               => "7 in 3"
  ["deep/.."]                => "7 in 3"
  ["data/sub/c", "deep/c"]   => "4 in 1"
  ["data", "data/elsewhere"] => "15 in 4"
  ["/"]                      => "15 in 4"
  ["data", "gone"]           => "gone: no such file or folder"
  ["gone/../data"]           => "gone/../data: no such file or folder"
  ["data/a/"]                => "data/a/: it isn't a folder"
  ["circle"]                 => "circle: the path or the operation is invalid"
  ["data", "data/pipe"]      => "data/pipe: it's a pipe, a socket or a device that can't be used here"
}

test "two hard links are two files" {
  make_data()
  file_details.make_hard_link("data/sub/c", "data/sub/d")
  expect outcome(["data"]) == "11 in 4" and outcome(["deep/c", "deep/d"]) == "8 in 2"
}

test "a folder that can't be listed or searched leaves no total" {
  make_data()
  file_details.chmod("data/sub", each(0o000, 0o300, 0o600))
  written = each("data", "shortcut/")
  expect outcome([written]).starts_with("{written.trim_suffix("/")}/sub")
}

test "a remote mount leaves no total, and isn't touched however it's reached" {
  make_data()
  why = "it's on a network, FUSE or automatic mount"
  Fs.denied = ["/nas", "/nas/big"]
  for path in ["/nas", "/nas/big", "/nas/../here/data", "data/elsewhere"] {
    expect outcome([path], remote: ["/nas"]) == "{path}: {why}"
  }

  expect outcome(["/"], remote: ["/nas"]) == "/nas: {why}"
  expect outcome(["shortcut"], remote: ["/here/data/sub"]) == "shortcut/sub: {why}"
  expect outcome(["data"], remote: [each("", "/here")]) == "data: {why}"
  expect outcome(["data"], remote: ["/nas", "/here/dat"]) == "7 in 3"
}

test "whatever fails, the total is whole or there's none, and nothing is changed" {
  make_data()
  changes = Fs.changes_tried
  simulate(() => {
    total = add_up(["shortcut", "data/elsewhere"], Set()) catch _ { return }
    expect total.size == 15 and total.files == 4
  })

  expect Fs.changes_tried == changes
}

test "a name that's listed but then can't be found leaves no total" {
  make_data()
  Fs.list.answer_next(:ok(["b", "c", "lost"]))
  expect outcome(["data/sub"]) == "data/sub/lost: no such file or folder"
}

table Step  | word: Str {
  data      | "data"
  sub       | "sub"
  a         | "a"
  c         | "c"
  elsewhere | "elsewhere"
  shortcut  | "shortcut"
  deep      | "deep"
  up        | "up"
  dot       | "."
  dots      | ".."
}

test "any two paths add up to the files at or below where the system says that they lead" {
  make_data()
  files: [(Text, Int)] = [
    ("/here/data/a", 1),
    ("/here/data/sub/b", 2),
    ("/here/data/sub/c", 4),
    ("/nas/big", 8),
  ]
  other = each("data/a", "deep")
  for first in Step.all {
    for second in Step.all {
      for third in Step.all {
        paths: List<Text> = ["{first.word}/{second.word}/{third.word}", other]
        reals = paths.filter_map(path => io.real_path(system.any_path(path)) catch _ { none })
        reached = files.filter(((file, _)) => {
          reals.any(real => file == real or file.starts_with("{real.trim_suffix("/")}/"))
        })

        total = add_up(paths, Set()) catch gap {
          expect reals.size == 1 and gap.path == paths[0]
          continue
        }

        expect reals.size == 2 and total.files == reached.size
        expect total.size == reached.sum(file => file.1)
        expect files.filter(file => total.covers(file.0)) == reached
      }
    }
  }
}
