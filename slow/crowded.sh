#!/bin/sh
# Of twelve jobs that crowd four cores, a few are chosen and finish, even if all were paused first.
set -eu
. "$(dirname "$0")/helpers.sh"

for is_paused_first in false true; do
  start_packs 12
  sleep 5
  if $is_paused_first; then run_with 15; fi
  run_with 16.52
  chosen=$(sed '/^$/q' out | grep -c '^pack[0-9]* *run' || true)
  [ "$chosen" -ge 3 ] && [ "$chosen" -le 5 ] || fail "$chosen jobs were chosen"
  finished=$(grep '^pack[0-9]* *finished' out | sort -u | wc -l)
  [ "$finished" -ge 3 ] || fail "only $finished jobs finished"
  sed '/^$/q' out
  echo "$finished finished"
  kill -KILL $started 2> /dev/null || true
done
