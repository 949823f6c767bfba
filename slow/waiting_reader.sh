#!/bin/sh
# A backup that has waited for its need isn't dropped just as its turn comes.
set -eu
. "$(dirname "$0")/helpers.sh"

mkdir photos
split -b 1M big.raw photos/
setsid sleep 90 &
render=$!
setsid sh -c "tail -s .1 --pid=$render -f /dev/null; tar cf - photos | xz -1 -T1 > backup.txz; true" &
started="$render -$!"
cat > jobs.json <<END
[{"name": "render", "pid": $render, "worth": 1, "minutes_left": 1.5},
 {"name": "backup", "pid": $!, "worth": 8, "minutes_left": 1.25, "needs": ["render"], "reads": ["photos"]}]
END

run_with 20
if has_printed ' wait '; then fail "neither job should be paused"; fi
has_printed '^render +finished' && has_printed '^backup +finished' || fail "both should finish"
cat out
