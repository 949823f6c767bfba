#!/bin/sh
# A job's first pause isn't taken for running time after its second.
set -eu
. "$(dirname "$0")/helpers.sh"

start_packs 1
sleep 2
run_with 15
sleep 60
"$PROGRAM" power-back > out
sleep 1
run_with 15
run_with 17
has_printed '^pack1 +run +1 +([45].s|1m [012].s) ' || fail "it should have about a minute left"
has_printed '^pack1 +finished' || fail "it should have finished"
cat out
