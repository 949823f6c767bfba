#!/bin/sh
# Finds a job's input by the name that the list gives it.
set -eu
. "$(dirname "$0")/helpers.sh"

mkdir data
truncate -s 50M data/big.raw

# Plans a job for each of these inputs, which are all reading the file $1. Each is named by its input.
plan_inputs() {
  file=$1 separator="["
  shift
  for input in "$@"; do
    start_reader "$file"
    echo "$separator{\"name\": \"$input\", \"pid\": $pid, \"worth\": 1, \"input\": \"$input\"}"
    separator=","
  done > list
  echo "]" | cat list - > jobs.json
  "$PROGRAM" plan jobs.json $battery > out
}

is_measured() { has_printed "^$1 +run .*% through /.*/$2\$" || fail "$1 should be measured by $2"; }

spellings="./big.raw ../data/big.raw data//big.raw data/./big.raw"
plan_inputs data/big.raw $spellings ./ig.raw
for input in $spellings; do is_measured "$input" data/big.raw; done
has_printed "^./ig.raw +wait .*isn't partway through ./ig.raw" || fail "part of a name shouldn't match"
