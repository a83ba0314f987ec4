#!/bin/sh
# Tests that a forecast takes time in proportion to its changes and builds, whatever the queue's
# shape. It runs the built program, $PROGRAM, in an empty folder.
set -eu

# This is about ten times what's needed, to allow for a slow computer.
max_micros_each=2

# A build has a quick stage and a slow one, whose times differ by this power of ten.
power=2

# These are the chances for the two stages.
failures='
  "fault_chance":0      "fault_chance":0
  "fault_chance":0.001  "fault_chance":0
  "fault_chance":0      "fault_chance":0.00001
  "fault_chance":0      "flake_chance":0.5
  "flake_chance":0.05   "fault_chance":0.05
'

# Compares the processor time between two prints of `times` with the work that the report counts.
judge='
  FILENAME != "report" && FNR == 2 {
    split($0, parts, /[ms]/)
    seconds[FILENAME] = (parts[1] + parts[3]) * 60 + parts[2] + parts[4]
  }
  FILENAME == "report" { gsub(/,/, "") }
  / changes in / { work = $1 }
  /rerunning$/ { extra_columns = 1 }
  /[0-9]\.[0-9]h$/ { work += $(NF - 6 - extra_columns) }
  END {
    micros = (seconds["after"] - seconds["before"]) * 1e6 / work
    printf "%.2f microseconds for each of %d changes and builds\n", micros, work
    exit !(work > 0 && micros <= limit)
  }
'

# All the changes arrive in the first hour. This tries them with each kind of failure.
check() {
  changes=$1 minutes=$2 machines=$3 options=$4 fields=${5-}
  echo "$failures" | while read -r quick slow; do
    [ -n "$quick" ] || continue
    cat > scenario.json <<END
{
  "arrivals": [{"hours": 1, "per_hour": $changes}, {"hours": 9999, "per_hour": 0}],
  "stages": [
    {"minutes": ${minutes}e-$power, $quick},
    {"minutes": $minutes, "spread_minutes": ${minutes}e-1, $slow}
  ],
  $fields
  "machines": [$machines]
}
END
    echo "$changes changes, $machines machines, $quick then $slow, $options $fields"
    times > before
    timeout 60 "$PROGRAM" scenario.json $options > report || { echo "no forecast"; exit 1; }
    times > after
    awk -v limit="$max_micros_each" "$judge" before after report || exit 1
  done
}

#     changes  minutes  machines  options
check 1000000  3        1         '--days 30'
check 1000000  3        32        '--days 30'
check 1000000  3        1         '--days 30 --batch-size 1000000'
check 1000000  3        32        '--days 30 --batch-size 1000'
check 1000000  3        32        '--days 30 --batch-size 1000000'
check 500000   30       3000      '--days 3'
check 100000   300      50000     '--days 1'

second_chances='"reruns": [0, 2], "resubmit_minutes": 5,'
check 200000   3        32        '--days 30 --batch-size 1000000' "$second_chances"
check 50000    300      50000     '--days 1' "$second_chances"

from_failure="$second_chances"' "resubmit_from": "failure",'
check 50000    300      50000     '--days 1' "$from_failure"

# Here a few changes come back millions of times.
failures='"flake_chance":1 "fault_chance":0.1'
check 1000     3        2         '--days 30' "$second_chances"
check 1000     3        2         '--days 30' "$from_failure"

# Here thousands of builds fail while one below them runs.
power=6 failures='"fault_chance":0.99995 "fault_chance":0'
check 1000000  30       4         '--days 1'
