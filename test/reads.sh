#!/bin/sh
# Measures real jobs that go through many files.
set -eu
. "$(dirname "$0")/helpers.sh"

mkdir -p data/sub
truncate -s 40M data/a data/sub/b
truncate -s 120M data/sub/c
truncate -s 9G large
ln -s ../large data/link
ln -s data shortcut

# Takes steps such as data/a:40, which copies 40 MiB of that file to its output and leaves it open
# until the next. It then notes its pid in the file $1, and holds still, as it does at a step `wait`
# until there's a file named `go`.
cat > reader.py <<'END'
import os, sys, time
file = None
for step in sys.argv[2:] + ["hold"]:
    if step in ("wait", "hold"):
        with open(sys.argv[1], "w") as note: note.write(str(os.getpid()))
        for _ in range(2400):
            if step == "wait" and os.path.exists("go"): break
            time.sleep(0.05)
    else:
        path, size = step.split(":")
        if file: file.close()
        file = sys.stdin.buffer if path == "-" else open(path, "rb", buffering=0)
        for _ in range(int(size)): os.write(1, file.read(1 << 20))
END
reader="python3 -I -S reader.py"
most="data/a:40 data/sub/b:40 data/sub/c:21"

# Types the command $1, and waits for the files that follow to be given their pids.
start_job() {
  rm -f ./*.pid go
  type_at_prompt "$1"
  shift
  for file in "$@"; do
    wait_until "$file" test -s "$file"
    started="$started $(cat "$file")"
  done
}

# Plans one job, whose pid is in the file $1, with the fields $2. It's run under $wrapper, if that's set.
plan_job() {
  echo "[{\"name\": \"tar\", \"pid\": $(cat "$1"), \"worth\": 1${2:+, $2}}]" > jobs.json
  ${wrapper:-} "$PROGRAM" plan jobs.json $figures > out 2> warnings || fail "$(cat warnings)"
}

# Checks the plan's verdict and note, and that there's just the one warning $3, or else none.
expect() {
  has_printed "^tar +$1 .*  $2" || fail "it should $1 with the note: $2"
  [ "$(wc -l < warnings)" = $(($# - 2)) ] || fail "wrong warnings: $(cat warnings)"
  [ $# = 2 ] || grep -q "job tar .*$3" warnings || fail "wrong warning: $(cat warnings)"
}

half='50% through 3 files$'

# One process.
start_job "$reader one.pid $most" one.pid
for reads in '"data"' '"./data/", "data/sub"' '"shortcut"'; do
  plan_job one.pid "\"reads\": [$reads]"
  expect run "$half"
done
plan_job one.pid '"reads": ["data/sub/c"]'
expect run '84% through 1 file$'

# It isn't measured against too small a total.
plan_job one.pid '"reads": ["data", "gone"]'
expect wait "there's no total" gone
plan_job one.pid '"reads": ["data", "gone"], "minutes_left": 1'
expect run 'by a guess$' gone
plan_job one.pid '"reads": ["data/a"]'
expect wait 'it has already read as much as is listed'

# Root can list any folder, unless it gives that up.
if [ "$(id -u)" = 0 ]; then wrapper="setpriv --bounding-set -dac_override,-dac_read_search"; fi
chmod 0 data/sub
plan_job one.pid '"reads": ["data"]'
chmod 755 data/sub
wrapper=""
expect wait "there's no total" data/sub

# A loop that has waited for two children, below an outer script. Three Pythons would read 1 MiB
# just to start.
cat > loop <<END
echo \$\$ > loop.pid
for file in data/a data/sub/b; do dd if=\$file bs=1M; done
$reader child.pid data/sub/c:21
true
END
echo 'echo $$ > outer.pid; setsid sh loop; true' > outer
start_job "sh outer" outer.pid loop.pid child.pid
for named in loop.pid outer.pid; do
  plan_job $named '"reads": ["data"]'
  expect run "$half"
done

# A pipeline, in a script and then typed.
pipeline="$reader first.pid $most | $reader second.pid -:101"
echo "echo \$\$ > script.pid; $pipeline" > script
start_job "sh script" script.pid first.pid second.pid
plan_job script.pid '"reads": ["data"]'
expect run "$half"
start_job "$pipeline" first.pid second.pid
plan_job second.pid '"reads": ["data"]'
expect run "$half"

# Writing into the folder doesn't make the second command a reader.
echo "echo \$\$ > script.pid; $pipeline 3> data/packed" > script
start_job "sh script" script.pid first.pid second.pid
plan_job script.pid '"reads": ["data"]'
expect run '50% through 4 files$'

# A job with no reads goes on to its second file while it's being watched. The state folder is made
# just before the first look.
start_job "$reader two.pid data/a:20 wait data/sub/b:10" two.pid
rm -r state
(wait_until "the first look" test -d state/finish && sleep 0.9 && touch go) &
plan_job two.pid
expect run 'by its last estimate$' reads

# A deleted file.
start_job "$reader one.pid $most" one.pid
rm data/sub/c
plan_job one.pid '"input": "sub/c"'
expect wait '.*sub/c'
plan_job one.pid
expect run '17% through '
