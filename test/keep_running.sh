#!/bin/sh
# A marked job's real processes are never paused, and are resumed if an earlier run paused them.
set -eu
. "$(dirname "$0")/helpers.sh"

figures="$figures --every 200ms"
type_at_prompt "setsid sh -c 'sleep 120 & echo \$\$ \$! > upload.pid; wait'"
type_at_prompt "setsid sh -c 'echo \$\$ > render.pid; exec sleep 120'"
wait_until "the jobs to start" test -s upload.pid -a -s render.pid
read -r upload child < upload.pid
render=$(cat render.pid)
started="$started $upload $child $render"

# Lists the upload with the mark $1 and $2 minutes left. It's worth nothing, and render has $3.
list_upload() {
  cat > jobs.json <<END_OF_LIST
[{"name": "upload", "pid": $upload, "worth": 0, "keep_running": $1, "minutes_left": $2},
 {"name": "render", "pid": $render, "worth": 8, "minutes_left": $3}]
END_OF_LIST
}

upload_is_running() { is_running "$upload" && is_running "$child"; }

# Without the mark, it's paused.
list_upload false 60 60
start_run
wait_until "the upload to be paused" is_stopped "$upload"
wait_until "its child to be paused" is_stopped "$child"

# A plan shows the mark's effect, and touches nothing.
list_upload true 60 150
"$PROGRAM" plan jobs.json $figures > planned
grep -q '^upload  *run .*  never paused, by a guess$' planned || fail "$(cat planned)"
is_stopped "$upload" && is_running "$render" || fail "plan touched a job"

# A run takes over, and resumes it.
start_run
wait_until "render to be paused" is_stopped "$render"
upload_is_running || fail "the upload wasn't resumed"
bring_power_back
has_printed '^Resumed: render$' || fail "only render should have been paused"

# It runs on even if it doesn't fit, and once it has ended there's room for render.
list_upload true 150 60
launch_run
wait_until "the warning" has_printed '^finish: job upload runs outside the plan'
wait_until "render to be paused" is_stopped "$render"
upload_is_running || fail "the upload was paused"
kill "$child"
wait_until "render to be resumed" has_printed '^render +run +8 .*[ms]  by a guess$'
has_printed '^upload +finished +0$' && is_running "$render" || fail "the upload's end wasn't seen"
bring_power_back

# The job that feeds it runs on too, though the two don't fit.
mkfifo pipe
setsid timeout 120 sh -c 'while echo line; do sleep 0.1; done > pipe' &
tar=$!
setsid timeout 120 sh -c 'cat pipe > sent' &
upload=$!
started="$started -$tar -$upload"
wait_until "the upload to start" test -s sent
cat > jobs.json <<END_OF_LIST
[{"name": "tar", "pid": $tar, "worth": 0, "minutes_left": 50},
 {"name": "upload", "pid": $upload, "worth": 1, "minutes_left": 50, "needs": ["tar"], "keep_running": true},
 {"name": "save", "pid": $render, "worth": 9, "minutes_left": 1}]
END_OF_LIST
launch_run
wait_until "the warning" has_printed '^finish: job upload runs outside the plan'
has_printed '^tar +run' && has_printed '^upload +run' || fail "the upload's feeder should run"
has_sent() { [ "$(wc -l < sent)" -ge "$1" ]; }
wait_until "the upload to send more" has_sent $(($(wc -l < sent) + 10))
bring_power_back
has_printed '^Resumed: save$' || fail "only save should have been paused"
