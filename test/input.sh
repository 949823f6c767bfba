#!/bin/sh
# Finds a job's input by the name that the list gives it.
set -eu
. "$(dirname "$0")/helpers.sh"

mkdir data
truncate -s 50M data/big.raw

# Adds a job that's reading the file $1. Its name and its input are both $2.
add_job() {
  start_reader "$1"
  entries="${entries:+$entries, }{\"name\": \"$2\", \"pid\": $pid, \"worth\": 1, \"input\": \"$2\"}"
}

plan_jobs() {
  echo "[$entries]" > jobs.json
  entries=""
  "$PROGRAM" plan jobs.json $figures > out
}

is_measured() { has_printed "^$1 +run .*% through /.*/$2\$" || fail "$1 should be measured by $2"; }
is_unmeasured() { has_printed "^$1 +wait .*isn't partway through $1" || fail "$1 shouldn't match"; }

spellings="./big.raw ../data/big.raw data//big.raw data/./big.raw"
for input in $spellings ./ig.raw; do add_job data/big.raw "$input"; done
plan_jobs
for input in $spellings; do is_measured "$input" data/big.raw; done
is_unmeasured ./ig.raw

# An input is matched against the file's real path, so one that's written through a link isn't found.
mkdir real
truncate -s 50M real/big.raw
ln -s real link
for input in link/big.raw big.raw; do add_job link/big.raw "$input"; done
plan_jobs
is_unmeasured link/big.raw
is_measured big.raw real/big.raw

add_job data/big.raw big.raw
rm data/big.raw
plan_jobs
is_unmeasured big.raw

# However a file loses its path, it matches no input. Linux marks it with " (deleted)", which can
# also be part of a name.
mkdir folder
files="replaced folder/inside linked shadowed"
truncate -s 50M $files other "kept (deleted)" "twice (deleted)"
for file in $files "kept (deleted)" "twice (deleted)"; do add_job "$file" "$file"; done
add_job "kept (deleted)" kept
add_job "twice (deleted)" twice
add_job shadowed "shadowed (deleted)"
add_job linked 0  # That's the name of its link in /proc.
add_job linked "$(pwd -P)/linked"
mv other replaced
ln linked elsewhere
rm -r folder linked shadowed "twice (deleted)"
touch "linked (deleted)" "shadowed (deleted)"
plan_jobs
is_measured "kept .deleted." "kept .deleted."
for input in $files "twice .deleted." "shadowed .deleted." 0 "/.*/linked" kept twice; do
  is_unmeasured "$input"
done
