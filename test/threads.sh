#!/bin/sh
# Real processes that have several threads.
set -eu
. "$(dirname "$0")/helpers.sh"

# This job's first thread exits, and leaves the work to a second.
setsid python3 -c '
import ctypes, threading, time
threading.Thread(target=time.sleep, args=[120]).start()
ctypes.CDLL(None).pthread_exit(0)
' &
job=$!
started="$job"
wait_until "the first thread to exit" grep -q '^State:[[:space:]]*Z' "/proc/$job/status"
thread=$(ls "/proc/$job/task" | grep -vx "$job")

echo "[{\"name\": \"job\", \"pid\": $job, \"worth\": 1, \"minutes_left\": 9999}]" > jobs.json
"$PROGRAM" run jobs.json $figures > out
wait_until "the job to be paused" is_stopped "$thread"
"$PROGRAM" power-back > out
is_running "$thread" || fail "the job wasn't resumed"

kill -STOP "$job"
wait_until "the job to stop" is_stopped "$thread"
"$PROGRAM" run jobs.json $figures > out
"$PROGRAM" power-back >> out
is_stopped "$thread" || fail "a job that the owner stopped was resumed"

# top and htop can show a thread's id as if it were a pid.
echo "[{\"name\": \"job\", \"pid\": $thread, \"worth\": 1, \"minutes_left\": 9999}]" > jobs.json
if "$PROGRAM" plan jobs.json $figures > out 2>&1; then fail "a thread's id was taken for a pid"; fi
has_printed "is a thread" || fail "a thread's id wasn't explained"
