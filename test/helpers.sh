# Shared by the scripts here, which run the built program, $PROGRAM, in an empty folder.
export XDG_STATE_HOME="$PWD/state"
started=""
trap 'kill -KILL $started 2> /dev/null || true' EXIT

fail() {
  echo "$1"
  tail -n 40 out 2> /dev/null
  exit 1
}

# Starts a job that reads the file $1, 64 KiB every 50 ms, and sets $pid. It stops by itself.
start_reader() {
  timeout 120 python3 -c '
import os, time
while os.read(0, 65536): time.sleep(0.05)
' < "$1" > /dev/null 2>&1 &
  pid=$!
  wait_until "a reader to start" has_begun_reading "$pid"
  started="$started $pid $(children_of "$pid")"
}

children_of() { grep -l "^PPid:[[:space:]]*$1\$" /proc/[0-9]*/status 2> /dev/null | cut -d / -f 3; }
has_begun_reading() { grep -q '^pos:[[:space:]]*[1-9]' "/proc/$1/fdinfo/0"; }
is_stopped() { grep -q '^State:[[:space:]]*T' "/proc/$1/status"; }
is_running() { grep -q '^State:[[:space:]]*[RSD]' "/proc/$1/status"; }
has_printed() { grep -qE -- "$1" out; }

wait_until() {
  what=$1
  shift
  for _ in $(seq 600); do
    if "$@" 2> /dev/null; then return; fi
    sleep 0.05
  done
  fail "gave up waiting for $what"
}
