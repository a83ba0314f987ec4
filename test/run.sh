#!/bin/sh
# Tests the output and exit codes of the built program, $PROGRAM. It runs in an empty folder.
set -eu

# Runs a command, saves what it prints in the files out and err, and checks its exit code.
expect_exit() {
  expected_code=$1
  shift
  code=0
  "$@" > out 2> err || code=$?
  if [ "$code" != "$expected_code" ]; then
    echo "$*: expected exit code $expected_code, but got $code: $(cat err)"
    exit 1
  fi
}

expect_text() {
  grep -qF -- "$2" "$1" || { echo "expected '$2' in $1, but got: $(cat "$1")"; exit 1; }
}

cat > team.json <<'END'
{
  "arrivals": [{"per_hour": 12}],
  "stages": [{"minutes": 30, "spread_minutes": 5, "fault_chance": 0.05, "flake_chance": 0.05}],
  "machines": [4, 64]
}
END

# Ten years of a busy team is about a million changes.
expect_exit 0 "$PROGRAM" team.json --days 3650
expect_text out 'changes in 3,650 days'
mv out first
expect_exit 0 "$PROGRAM" - --days 3650 < team.json
diff first out

# Ten million changes take a few seconds, even with thousands of builds running at once.
cat > many_machines.json <<'END'
{
  "arrivals": [{"per_hour": 5000}],
  "stages": [{"minutes": 30, "spread_minutes": 5}],
  "machines": [10000]
}
END
expect_exit 0 timeout 40 "$PROGRAM" many_machines.json
expect_text out '10,792,707 changes in 90 days'

# They also do when a batch takes a huge backlog.
cat > backlog.json <<'END'
{
  "arrivals": [{"per_hour": 100}],
  "stages": [{"minutes": 30, "spread_minutes": 5, "fault_chance": 0.05, "flake_chance": 0.05}],
  "machines": [32]
}
END
expect_exit 0 timeout 40 "$PROGRAM" backlog.json --days 3650 --batch-size 1000000
expect_text out '8,752,592 changes in 3,650 days'

expect_exit 2 "$PROGRAM" missing
expect_text err 'no such file or folder'

expect_exit 0 "$PROGRAM" --help
expect_text out usage
