#!/bin/sh
# Real jobs on real terminals: one that's in the foreground is never paused.
set -eu
. "$(dirname "$0")/helpers.sh"

figures="$figures --every 200ms"

# An interactive bash on a terminal of its own, which ends with this script.
mkfifo keys
HISTFILE=/dev/null timeout 120 script -qc 'bash --norc -i' /dev/null < keys > /dev/null 2>&1 &
exec 3> keys
type_line() { echo "$1" >&3; }

# A command that notes its pid in $1.pid, and then becomes the command $2.
noting_pid() { echo "sh -c 'echo \$\$ > $1.pid; exec $2'"; }

find_pid() {
  wait_until "$1 to start" test -s "$1.pid"
  pid=$(cat "$1.pid")
  rm "$1.pid"
  started="$started $pid"
}

# Lists the job $1, with the pid $2 and any more fields in $3. It's too long for the battery.
list_long_job() {
  echo "[{\"name\": \"$1\", \"pid\": $2, \"worth\": 1, \"minutes_left\": 150${3:+, $3}}]" > jobs.json
}

expect_foreground_refusal() { expect_refusal "job $1 .*foreground.*keep_running.*background.*Ctrl-Z"; }

# A job that's brought to the foreground after it was paused is left running.
type_line "$(noting_pid render 'sleep 120') &"
find_pid render && render=$pid
setsid sleep 120 &
backup=$!
started="$started $backup"
list_jobs
start_run
wait_until "render to be paused" is_stopped "$render"
type_line fg
wait_until "a warning" has_printed '^finish: job render .*foreground'
sleep 1
is_running "$render" && is_running "$backup" || fail "a job was paused after fg"
kill "$render"

# The shell would go on to rm if tar were paused.
mkdir photos
head -c 10M /dev/urandom > photo
for n in $(seq 40); do cp photo "photos/$n"; done
type_line "$(noting_pid tar 'tar czf backup.tgz photos'); rm -r photos"
find_pid tar
list_long_job backup "$pid"
expect_foreground_refusal backup
sleep 0.5
is_running "$watcher" || fail "the earlier run didn't stay in charge"
list_long_job backup "$pid" '"keep_running": true'
"$PROGRAM" run jobs.json $figures > out 2>&1
has_printed '^backup +finished' || fail "a marked job in the foreground wasn't seen to its end"
[ "$(tar tzf backup.tgz | grep -c 'photos/.')" = 40 ] || fail "photos were lost"

# tmux undoes any pause of a job that it started, but not of one that's typed inside it.
if ! command -v tmux > /dev/null; then echo "the last part needs tmux" > "$SKIP_FILE"; exit 0; fi
tmux -S socket -f /dev/null new -d "$(noting_pid render 'sha256sum /dev/zero')"
find_pid render
list_long_job render "$pid"
expect_foreground_refusal render
tmux -S socket new -d -s typed 'HISTFILE=/dev/null bash --norc -i'
started="$started $(tmux -S socket display -p '#{pid}')"
kill "$pid"
tmux -S socket send-keys -t typed "$(noting_pid render 'sha256sum /dev/zero') &" Enter
find_pid render
list_long_job render "$pid"
"$PROGRAM" run jobs.json $figures > out
sleep 1
is_stopped "$pid" || fail "a background job inside tmux didn't stay paused"
bring_power_back
is_running "$pid" || fail "a background job inside tmux wasn't resumed"
