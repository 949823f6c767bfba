# Shared by the scripts here, which run the built program, $PROGRAM, in an empty folder.
export XDG_STATE_HOME="$PWD/state"
started=""
trap 'kill -KILL $started 2> /dev/null || true' EXIT

fail() {
  echo "$1"
  tail -n 40 out 2> /dev/null
  exit 1
}

# Starts a job that reads the file $1, 64 KiB every 50 ms, and sets $pid. It stops by itself.
start_reader() {
  timeout 120 python3 -c '
import os, time
while os.read(0, 65536): time.sleep(0.05)
' < "$1" > /dev/null 2>&1 &
  pid=$!
  wait_until "a reader to start" has_begun_reading "$pid"
  started="$started $pid $(children_of "$pid")"
}

children_of() { grep -l "^PPid:[[:space:]]*$1\$" /proc/[0-9]*/status 2> /dev/null | cut -d / -f 3; }
has_begun_reading() { grep -q '^pos:[[:space:]]*[1-9]' "/proc/$1/fdinfo/0"; }
is_stopped() { grep -q '^State:[[:space:]]*T' "/proc/$1/status"; }
is_running() { grep -q '^State:[[:space:]]*[RSD]' "/proc/$1/status"; }
has_printed() { grep -qE -- "$1" out; }

wait_until() {
  what=$1
  shift
  for _ in $(seq 600); do
    if "$@" 2> /dev/null; then return; fi
    sleep 0.05
  done
  fail "gave up waiting for $what"
}

has_ended() { ! grep -qs '^State:[[:space:]]*[^ZX[:space:]]' "/proc/$1/status"; }

# Starts the command $1 as if it were typed at a prompt: in a group of its own, under a shell that
# has job control and stays open.
type_at_prompt() {
  setsid bash -c "set -m; $1 & exec sleep 120" > /dev/null 2>&1 &
  started="$started $!"
}

# Writes ./script, which runs the command $1 and exits once there's a file named `go`. It also writes
# ./inner, which starts two sleeps by the command $2, if there is one, and notes their pids.
write_scripts() {
  rm -f go ./*.pid
  cat > inner <<END
${2:-} sleep 120 & echo \$! > render.pid
${2:-} sleep 120 & echo \$! > backup.pid
END
  cat > script <<END
#!/bin/sh
$1
echo \$\$ > script.pid
for _ in \$(seq 1200); do [ -e go ] && exit; sleep 0.1; done
END
  chmod +x script
}

# Sets $render, $backup and $script, once ./script has started the jobs.
find_pids() {
  wait_until "the script to start its jobs" test -s script.pid
  render=$(cat render.pid) backup=$(cat backup.pid) script=$(cat script.pid)
  started="$started $render $backup $script"
}

# Lists render, which doesn't fit, and backup, which does. $1 is a third job, if there is one.
list_jobs() {
  cat > jobs.json <<END
[{"name": "render", "pid": $render, "worth": 8, "minutes_left": 150},
 {"name": "backup", "pid": $backup, "worth": 3, "minutes_left": 1}${1:+, $1}]
END
}

script_needing() {
  echo "{\"name\": \"script\", \"pid\": $script, \"worth\": 0, \"minutes_left\": 1, \"needs\": $1}"
}

# The owner's figures, with $1 watt-hours stored. A script may change or add to $figures.
figures_storing() { echo "--stored $1 --reserve 15 --idle-watts 30 --core-watts 10"; }
figures=$(figures_storing 60)

# Starts a run in the background, and sets $watcher. It prints to a new `out`, since an earlier run
# may still have the old one open.
launch_run() {
  rm -f out
  : > out
  "$PROGRAM" run jobs.json $figures > out 2>&1 &
  watcher=$!
  started="$started $watcher"
}

# Starts a run, and waits for its first plan, which mustn't have any warnings.
start_run() {
  launch_run
  wait_until "the first plan" has_printed '^(The plan is|There.s nothing|finish:)'
  if has_printed '^finish:'; then fail "the run didn't go smoothly"; fi
}

# Checks that both commands refuse the list, with a message that matches $1.
expect_refusal() {
  for command in run plan; do
    code=0
    timeout 5 "$PROGRAM" $command jobs.json $figures > refusal 2>&1 || code=$?
    [ $code = 2 ] || fail "$command exited with $code, and should have said: $1"
    grep -qE -- "$1" refusal || fail "the refusal wasn't explained: $(cat refusal)"
  done
}

bring_power_back() {
  "$PROGRAM" power-back > out 2>&1 || fail "power-back failed"
  kill "$watcher" 2> /dev/null || true
}

let_script_exit() {
  touch go
  wait_until "the script to exit" has_ended "$script"
  sleep 0.2  # Any hang-up has arrived by now.
}
