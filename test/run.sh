#!/bin/sh
# Pauses and resumes real processes.
set -eu
. "$(dirname "$0")/helpers.sh"

figures="$figures --every 200ms"
truncate -s 8M short
truncate -s 500G long
start_reader long && long=$pid
long_child=$(children_of "$long")
start_reader long && mine=$pid
kill -STOP "$mine"
start_reader long && bystander=$pid
start_reader short && short=$pid

cat > jobs.json <<END
[{"name": "short", "pid": $short, "worth": 1},
 {"name": "long", "pid": $long, "worth": 9},
 {"name": "mine", "pid": $mine, "worth": 5}]
END

# The short job finishes, and the watch ends with the long one still paused.
"$PROGRAM" run jobs.json $figures > out
has_printed '^short +finished' || fail "short didn't finish"
is_stopped "$long" && is_stopped "$long_child" || fail "long wasn't paused"
is_running "$bystander" || fail "a process that isn't a job was paused"
"$PROGRAM" power-back > out
is_running "$long" && is_running "$long_child" || fail "long wasn't resumed"
is_stopped "$mine" || fail "a job that the owner stopped was resumed"

# This job starts children all the time, and each outlives the moment of the pause.
timeout 120 sh -c 'while :; do sleep 1 & sleep 0.005; done' &
forker=$!
started="$started -$forker"
cat > jobs.json <<END
[{"name": "forker", "pid": $forker, "worth": 1, "minutes_left": 9999},
 {"name": "keeper", "pid": $bystander, "worth": 1, "minutes_left": 10}]
END
forker_states() { cat /proc/[0-9]*/stat 2> /dev/null | awk -v g="$forker" '$5 == g { print $3 }'; }
forker_is_stopped() { forker_states | grep -q T && ! forker_states | grep -q '[RS]'; }

# What was paused can be resumed after the watch is killed.
launch_run
wait_until "the first plan" has_printed '^forker +wait'
kill -KILL "$watcher"
wait_until "every child to stop" forker_is_stopped
"$PROGRAM" power-back > out
if forker_states | grep -q T; then fail "a child was left paused"; fi

# Saying that the power is back ends a watch that's still going.
launch_run
wait_until "the first plan" has_printed '^forker +wait'
"$PROGRAM" power-back > /dev/null
wait "$watcher"
has_printed '^The power is back' || fail "the watch didn't end"
if forker_states | grep -q T; then fail "a child was paused again"; fi
[ "$(ls state/finish)" = times.json ] || fail "the ledger was left behind"

# The times go too, once the jobs that were paused have ended.
kill -KILL $started 2> /dev/null || true
sleep 1.5
"$PROGRAM" power-back > /dev/null
[ -z "$(ls state/finish)" ] || fail "the times were left behind"
