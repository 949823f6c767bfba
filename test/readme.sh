#!/bin/sh
# README.md's example runs as shown.
set -eu
. "$(dirname "$0")/helpers.sh"

finish() { "$PROGRAM" "$@"; }
sed -n '/^```sh$/,/^```$/{/^```/!p}' "$(dirname "$0")/../README.md" > example
. ./example > out 2>&1
started="$backup $render"

has_printed '^backup +run +3 .* by a guess$' || fail "backup should run"
has_printed '^render +wait +8 .* short by' || fail "render should wait"
has_printed '^backup +finished' || fail "backup should finish"
has_printed '^Resumed: render$' && is_running "$render" || fail "render should be resumed"
