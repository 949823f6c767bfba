#!/bin/sh
# Far more jobs than a household has: 1,000, of which every third needs the one before it.
set -eu
. "$(dirname "$0")/helpers.sh"

separator="["
for n in $(seq 1000); do
  setsid sleep 120 &
  started="$started $!"
  needs=""
  if [ $((n % 3)) = 0 ]; then needs="\"j$((n - 1))\""; fi
  echo "$separator{\"name\": \"j$n\", \"pid\": $!, \"worth\": $((n * 37 % 101)),"
  echo " \"needs\": [$needs], \"minutes_left\": $((1 + n * 53 % 97))}"
  separator=","
done > jobs.json
echo "]" >> jobs.json
sleeps=$started

# Until a job has got as far as its setsid, it's tied to this script.
all_have_sessions() { for p in $sleeps; do echo "/proc/$p/stat"; done | xargs awk '$1 != $6 { exit 1 }'; }
wait_until "every job to start its session" all_have_sessions

count_stopped() { for p in $sleeps; do echo "/proc/$p/status"; done | xargs grep -h '^State:.T' | wc -l; }
all_waiting_are_stopped() { [ "$(count_stopped)" = "$(grep -cE '^j[0-9]+ +wait' out)" ]; }

figures="$(figures_storing 35) --every 1h"
launch_run
wait_until "the first plan" has_printed '^The plan is worth'
kill "$watcher"
has_printed '^j[0-9]+ +run' && has_printed '^j[0-9]+ +wait' || fail "some should run and some wait"
wait_until "the waiting jobs to stop" all_waiting_are_stopped
"$PROGRAM" power-back > /dev/null
[ "$(count_stopped)" = 0 ] || fail "some jobs were left paused"

# With every other one marked, which is more than fits.
sed -i -E '/"j[0-9]*[02468]", "pid"/s/$/ "keep_running": true,/' jobs.json
figures="$(figures_storing 55) --every 1h"
launch_run
wait_until "the plan with marks" has_printed '^(The plan is|There.s nothing)'
kill "$watcher"
[ "$(grep -cE '^j[0-9]*[02468] +run .* never paused, ' out)" = 500 ] || fail "500 should be marked"
wait_until "the unmarked jobs to stop" all_waiting_are_stopped
"$PROGRAM" power-back > /dev/null
[ "$(count_stopped)" = 0 ] || fail "some jobs were left paused"
