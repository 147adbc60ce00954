#!/bin/sh
# Tests the output and exit codes of the built program, $PROGRAM. It runs in an empty folder.
set -eu

# Runs a command, saves what it prints in the files out and err, and checks its exit code.
expect_exit() {
  expected_code=$1
  shift
  code=0
  "$@" > out 2> err || code=$?
  if [ "$code" != "$expected_code" ]; then
    echo "$*: expected exit code $expected_code, but got $code: $(cat err)"
    exit 1
  fi
}

expect_text() {
  grep -qF -- "$2" "$1" || { echo "expected '$2' in $1, but got: $(cat "$1")"; exit 1; }
}

# Prints a profile with this many rows, under a roof of this height.
profile() {
  depths=$(awk -v rows="$1" 'BEGIN { while (--rows) printf "800, "; print 800 }')
  cat <<END
{"front": 5000, "row_depths": [$depths], "eye_height": 1200, "clearance": 90,
 "steps": [300, 450, 600, 750, 900, 1200], "roof": {"distance": 0, "height": $2},
 "high_ball": {"into_pitch": 0, "height": 15000}}
END
}

# The ball is straight above the touchline, and so is the roof edge.
profile 5 15000 > clear.json
expect_exit 0 "$PROGRAM" clear.json
expect_text out 'Every row is clear'

profile 5 14999 > blocked.json
expect_exit 1 "$PROGRAM" - < blocked.json
expect_text out "Row 5's line to the high ball is 1 mm above the roof edge."
expect_text out 'Blocked rows: 5 of 5.'

# This is far larger than any real stand. Row 2249 is the first to need more than the tallest step.
# The roof is above them all.
profile 10000 12000000 > huge.json
expect_exit 1 "$PROGRAM" huge.json
expect_text out 'Blocked rows: 7752 of 10000. No choice of these steps clears all of rows 1 to 2249.'
test "$(grep -c '  clear$' out)" = 2248

# Under a lower roof, every row from row 30 back has its eyes above it.
profile 10000 15000 > huge_low_roof.json
expect_exit 1 "$PROGRAM" huge_low_roof.json
expect_text out 'Blocked rows: 9971 of 10000. No choice of these steps clears all of rows 1 to 30.'
test "$(grep -c '  clear$' out)" = 29
test "$(grep -c 'eyes are [0-9]* mm above the roof\.$' out)" = 9971

# The ball is far below the back row's eyes, so the roof has to be as high as they are, though heads
# would still block the stand. Asking adds those three lines and a blank one, and nothing else.
mv out plain
eyes=$(awk '/^The back row/ { print $6 + 1200 }' plain)
expect_exit 1 "$PROGRAM" --roof-height huge_low_roof.json
expect_text out "For this stand, the roof has to be raised to $eyes mm."
expect_text out "That leaves only 1200 mm above the back row's floor."
expect_text out "No roof height clears every row, so don't build to this one."
awk '/^For this stand/ { getline; getline; getline; next } { print }' out | cmp - plain

# Each of 20 tall fences blocks both lines of every row, and is named each time.
fences=$(seq -f '{"name": "fence %g", "distance": 5000, "height": 99000000}' -s , 20)
sed "s/\"roof\"/\"railings\": [$fences], &/" huge.json > fenced.json
expect_exit 1 "$PROGRAM" fenced.json
test "$(grep -c 'below the top of the fence [0-9]*\.$' out)" = 400000

# Prints a profile with this many rows, a gangway, 100 step heights and a limit of 20 runs.
limited_profile() {
  depths=$(awk -v rows="$1" 'BEGIN { while (--rows) printf "800, "; print 800 }')
  cat <<END
{"front": 20000, "row_depths": [$depths], "eye_height": 1200, "clearance": 60,
 "steps": [$(seq -s , 100 10 1090)], "own_steps": [{"row": 150, "steps": [600, 750]}],
 "max_runs": 20, "roof": {"distance": 0, "height": $2},
 "high_ball": {"into_pitch": 0, "height": 0}}
END
}

# 300 rows have to take two seconds at most, whether or not they're clear.
limited_profile 300 12000000 > limited.json
expect_exit 0 timeout 2 "$PROGRAM" limited.json
floor=$(awk '$1 == 20 && NF == 2 { print $2 }' out)
expect_text out "The back row's floor is $floor mm above the pitch."

limited_profile 300 1199 > limited_low_roof.json
expect_exit 1 timeout 2 "$PROGRAM" limited_low_roof.json
test "$(grep -c 'blocked at row 1$' out)" = 21

# Finding the roof for a clear stand takes another search, in the same two seconds.
expect_exit 1 timeout 2 "$PROGRAM" --roof-height limited_low_roof.json
expect_text out "For a clear stand, the roof has to be raised to $((floor + 1200)) mm."

limited_profile 10000 12000000 > huge_limited.json
expect_exit 0 "$PROGRAM" huge_limited.json
test "$(awk '/^Run /, /^$/ { steps += $5 } END { print steps }' out)" = 9998

# A lost report mustn't pass for a verdict, whether it's short or too long for the output's buffer.
# Here standard output is open only for reading, so every write fails.
for file in clear.json blocked.json huge.json; do
  expect_exit 3 sh -c '"$PROGRAM" "$1" 1< /dev/null' sh "$file"
  expect_text err 'sightline: the output is incomplete'
done

expect_exit 2 "$PROGRAM" missing
expect_text err 'no such file or folder'

expect_exit 0 "$PROGRAM" --help
expect_text out usage
