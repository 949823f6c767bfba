# Shared by the scripts here, which time real work on four cores. Each takes minutes and needs the
# machine to itself, so run them one at a time, as in `PROGRAM=$PWD/tmp/main slow/paused_twice.sh`.
. "$(dirname "$0")/../test/helpers.sh"

folder=$(mktemp -d)
cd "$folder"
export XDG_STATE_HOME="$folder/state"
trap 'kill -KILL $started 2> /dev/null || true; rm -rf "$folder"' EXIT

# big.raw is sized to take xz about a minute, going by one short timing. That needs a steady machine.
# Where xz's speed varies, as on a shared host or a laptop that throttles, the jobs can take much
# more or less than that, and a script can fail with nothing wrong in the program. With a twofold
# swing, crowded.sh has failed one run in three.
head -c 20M /dev/urandom > big.raw
began=$(date +%s%N)
xz -1 -T1 -c big.raw > /dev/null
mebibytes=$((20 * 60000000000 / ($(date +%s%N) - began)))
head -c "${mebibytes}M" /dev/urandom > big.raw

# Starts $1 jobs that pack big.raw, and lists them as pack1 and so on.
start_packs() {
  entries=""
  for n in $(seq "$1"); do
    setsid xz -1 -T1 -c big.raw > /dev/null &
    started="$started $!"
    entries="${entries:+$entries, }{\"name\": \"pack$n\", \"pid\": $!, \"worth\": 1}"
  done
  echo "[$entries]" > jobs.json
}

run_with() { timeout 300 "$PROGRAM" run jobs.json $(figures_storing "$1") > out; }
