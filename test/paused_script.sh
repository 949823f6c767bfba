#!/bin/sh
# A script that's listed is paused along with its jobs, and they outlive it afterward.
set -eu
. "$(dirname "$0")/helpers.sh"

expect_jobs_to_survive() {
  touch go
  sleep 0.3
  is_stopped "$script" || fail "the script wasn't kept paused"
  bring_power_back
  let_script_exit
  is_running "$render" && is_running "$backup" || fail "a job was lost"
}

for start in ". ./inner" "sh inner"; do
  write_scripts "$start"
  type_at_prompt ./script
  find_pids
  list_jobs "$(script_needing '["render", "backup"]')"
  start_run
  wait_until "render to be paused" is_stopped "$render"
  is_running "$backup" || fail "backup should run"
  expect_jobs_to_survive
done

write_scripts ". ./inner"
type_at_prompt ./script
find_pids
echo "[{\"name\": \"script\", \"pid\": $script, \"worth\": 5, \"minutes_left\": 150}]" > jobs.json
start_run
for pid in $script $render $backup; do wait_until "all three to be paused" is_stopped "$pid"; done
expect_jobs_to_survive
