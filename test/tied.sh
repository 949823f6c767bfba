#!/bin/sh
# Which lists are refused because a job is tied to a script, with real process groups.
set -eu
. "$(dirname "$0")/helpers.sh"

expect_tied_refusal() {
  expect_refusal "job render .*pid $script\\b.*setsid"
  is_running "$render" && is_running "$script" || fail "a job that's tied to a script was paused"
}

expect_only_render_paused() {
  list_jobs
  start_run
  wait_until "render to be paused $1" is_stopped "$render"
  is_running "$backup" || fail "backup should run $1"
  bring_power_back
  is_running "$render" || fail "render wasn't resumed $1"
}

# A script has started both jobs, and isn't listed as needing render.
write_scripts ". ./inner"
type_at_prompt ./script
find_pids
list_jobs
expect_tied_refusal
list_jobs "$(script_needing '["backup"]')"
expect_tied_refusal
let_script_exit
is_running "$render" && is_running "$backup" || fail "the jobs didn't outlive the script"
expect_only_render_paused "once the script has exited"

# An inner script has started them and exited, which leaves them tied to the outer one.
write_scripts "sh inner"
type_at_prompt ./script
find_pids
list_jobs
expect_tied_refusal

write_scripts ". ./inner" nohup
type_at_prompt ./script
find_pids
list_jobs
expect_tied_refusal

write_scripts ". ./inner"
type_at_prompt "setsid ./script"
find_pids
expect_only_render_paused "under a script that has its own session"

write_scripts ". ./inner" setsid
type_at_prompt ./script
find_pids
expect_only_render_paused "in a session of its own"

rm ./*.pid
for job in render backup; do
  type_at_prompt "sleep 120 | sh -c 'echo \$\$ > $job.pid; exec sleep 120'"
  wait_until "a pipeline to start" test -s $job.pid
  started="$started -$(cut -d ' ' -f 5 "/proc/$(cat $job.pid)/stat")"
done
render=$(cat render.pid) backup=$(cat backup.pid)
expect_only_render_paused "at the end of a pipeline"
