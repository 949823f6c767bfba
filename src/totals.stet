// Adds up the files and folders that a job reads. Real paths here have no final slash, so that of
// the root is empty.
import file_details
import io
import system { FsError }

pub data Total {
  size: Size = 0,
  files: Size = 0,
  listed: Set<Text>,  // the real path of each entry
}

// Whether this real path is a listed one, or is below one.
pub fn Total.covers(self, path: Str) -> Bool {
  var rest = path
  while not @listed.has(rest) {
    (above, some(_)) = rest.cut_last('/') else return false
    rest = above
  }

  true
}

pub type Obstacle = remote | failed(FsError)

// What kept the total from being added up. Its path begins as the owner wrote it.
pub data Gap { path: Text, obstacle: Obstacle }

pub fn Gap.describe(self) -> Text {
  match @obstacle {
    :remote => "{@path}: it's on a network, FUSE or automatic mount"
    :failed(reason) => "{@path}: {reason}"
  }
}

data Spot { real: Text, shown: Text }

fn Spot.below(self, name: Str) -> Spot {
  Spot { real: "{@real}/{name}", shown: "{@shown.trim_suffix("/")}/{name}" }
}

fn Spot.gap(self, reason: FsError) -> Gap { Gap { path: @shown, obstacle: :failed(reason) } }
fn Spot.relative(self) -> Str { @real.trim_prefix("/") }

// Every path is reached one name at a time, and a Folder follows no link. So nothing is ever asked
// of the mounts at `remote`.
type Tree { top: io.Folder, remote: Set<Text> }

// Fails with a Gap unless it can examine all that's listed. `remote` are mount points to stay out
// of.
pub fn add_up(paths: [Text], remote: Set<Text>) -> Total {
  top = io.Folder.open_to_read("/") catch e { fail Gap { path: "/", obstacle: :failed(e.reason) } }
  tree = Tree { top, remote }
  var total = Total { listed: Set() }, folders = List<Spot>(), files = List<(Spot, io.Stat)>()
  for written in paths {
    spot = tree.locate(written)
    stat = tree.examine(spot)
    if stat.kind is not :file | :folder { fail spot.gap(:not_file) }
    if not total.listed.add(spot.real) { continue }
    if stat.kind is :file { files.push((spot, stat)) } else { folders.push(spot) }
  }

  // A file is a name in a folder, and a bind mount can give one folder two real paths.
  var counted = Set<(Int, Int)>()
  while folders.pop() is some(spot) {
    is_new = counted.add(tree.id_of(spot))
    tree.each_entry(spot, (entry, stat) => {
      if stat.kind is :file and is_new { total.add_file(entry, stat) }
      if stat.kind is :folder and not total.listed.has(entry.real) { folders.push(entry) }
    })
  }

  var singles = Set<((Int, Int), Text)>()
  for (spot, stat) in files {
    (above, name) = spot.real.cut_last('/')
    folder = tree.id_of(Spot { ..spot, real: above })
    if not counted.has(folder) and singles.add((folder, name else "")) {
      total.add_file(spot, stat)
    }
  }

  total
}

fn Total.add_file(edit self, spot: Spot, stat: io.Stat) {
  @size = Size.of(i128(@size) + stat.size) else fail spot.gap(:too_large)
  @files += 1
}

fn Tree.examine(self, spot: Spot) -> io.Stat {
  @keep_out_of_remote(spot)
  stat = @top.stat(spot.relative()) catch e { fail spot.gap(e.reason) }
  stat else fail spot.gap(:missing)
}

fn Tree.keep_out_of_remote(self, spot: Spot) {
  if @remote.has(spot.real) { fail Gap { path: spot.shown, obstacle: :remote } }
}

fn Tree.id_of(self, spot: Spot) -> (Int, Int) {
  stat = @examine(spot)
  (stat.device, stat.inode)
}

fn Tree.open(self, spot: Spot) -> io.Folder {
  if spot.real == "" { io.Folder.open_to_read("/") } else { @top.subfolder(spot.relative()) }
}

// std's walks pass over an entry that can't be found, which would leave it out of the total.
fn Tree.each_entry(self, spot: Spot, visit: fn(Spot, io.Stat) fails Gap) {
  folder = @open(spot) catch e { fail spot.gap(e.reason) }
  names = folder.list_names() catch e { fail spot.gap(e.reason) }
  for name in names {
    entry = spot.below(name)
    @keep_out_of_remote(entry)
    stat = folder.stat(name) catch e { fail entry.gap(e.reason) }
    visit(entry, stat else fail entry.gap(:missing))
  }
}

// Linux gives up on a path after this many.
const most_links = 40

// Follows a path as Linux would, but stops short of any remote mount.
fn Tree.locate(self, written: Str) -> Spot {
  var spot = Spot { real: "", shown: written }, links = 0
  start = if written.starts_with("/") {
    ""
  } else {
    io.real_path(".") catch e { fail spot.gap(e.reason) }
  }

  var names = names_from_last("{start}/{written}")
  var kind = @examine(spot).kind
  while names.pop() is some(name) {
    if kind is not :folder { fail spot.gap(:not_folder) }
    if name is "" | "." { continue }
    next = Spot {
      ..spot,
      real: if name == ".." { spot.real.cut_last('/').0 } else { "{spot.real}/{name}" },
    }

    found = @examine(next)
    if found.kind is :link {
      links += 1
      if links > most_links { fail spot.gap(:invalid) }
      target = file_details.link_target_in(@top, next.relative()) catch e {
        fail spot.gap(e.reason)
      }

      if target.starts_with("/") { spot.real = "" }
      names.append(names_from_last(system.decode_file_name(target)))
    } else {
      spot = next
      kind = found.kind
    }
  }

  spot
}

fn names_from_last(path: Str) -> List<Text> { path.split('/').map(name => "{name}").reversed() }
