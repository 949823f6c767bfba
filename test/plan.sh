#!/bin/sh
# Measures real processes through the real /proc.
set -eu
. "$(dirname "$0")/helpers.sh"

truncate -s 50M short deleted
truncate -s 500G long
start_reader short && short=$pid
start_reader long && long=$pid
start_reader deleted && deleted=$pid
rm deleted

cat > jobs.json <<END
[{"name": "short", "pid": $short, "worth": 1, "input": "short"},
 {"name": "long", "pid": $long, "worth": 9},
 {"name": "deleted", "pid": $deleted, "worth": 1}]
END

"$PROGRAM" plan jobs.json $figures > out
has_printed '^short +run .*% through /.*/short$' || fail "short should run"
has_printed '^long +wait .*short by' || fail "long should wait"
has_printed '^deleted +run .*% through /proc/' || fail "a deleted input should still be measured"
is_running "$long" || fail "plan paused a job"

touch -d '1 hour ago' jobs.json
if "$PROGRAM" plan jobs.json $figures > out 2>&1; then fail "an old list was trusted"; fi
has_printed 'is newer than the list' || fail "an old list wasn't explained"
