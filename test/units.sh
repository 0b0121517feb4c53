#!/bin/sh
# Releases units from a million rundowns with the built program, $PROGRAM: killed part way, and
# several runs at once.
set -eu
. "$(dirname "$0")/helpers.sh"

count_units() {
  timeout 60 "$PROGRAM" units store > units
  grep -c "[0-9]: $1\$" units || true
}

# There are 10,000 units of 100 screws.
mkdir inbox late
awk 'BEGIN {
  for (unit = 0; unit < 10000; unit++) {
    file = sprintf("inbox/%02d.csv", unit / 1000)
    if (unit % 1000 == 0) print "screw,time,result,torque,angle" > file
    for (i = 0; i < 100; i++) print "VIN" unit "/door/" i ",2025-03-04T06:00:00Z,pass,12,90" > file
  }
}'
{ echo position,min_torque,max_torque; seq -f 'door/%g,11,13' 0 99; } > plan.csv
"$PROGRAM" ingest store inbox > acknowledged 2> err

timeout 60 "$PROGRAM" release store plan.csv $(seq -f 'VIN%g' 0 499) > answers
seq -f 'VIN%g: released' 0 499 | diff - answers
expect_equal 'released' "$(count_units released)" 500
expect_equal 'not released' "$(grep -c ': not released$' units)" 9500

# Runs that overlap take turns, and none loses another's releases.
runs=
for first in 500 600 700; do
  "$PROGRAM" release store plan.csv $(seq -f 'VIN%g' $first $((first + 99))) > "run$first" &
  runs="$runs $!"
done
for run in $runs; do wait "$run"; done
expect_equal 'released at once' "$(count_units released)" 800

# After a kill, the store has the releases that were printed, and at most one more.
: > answers
"$PROGRAM" release store plan.csv $(seq -f 'VIN%g' 800 9999) >> answers &
run=$!
while [ ! -s answers ] && kill -0 "$run"; do sleep 0.05; done
kill -KILL "$run"
wait "$run" 2> err || expect_equal 'the exit code of a killed run' $? 137
printed=$((800 + $(wc -l < answers)))
kept=$(count_units released)
[ "$kept" = "$printed" ] || expect_equal 'released after a kill' "$kept" $((printed + 1))

# A recall is by the plan that was kept, and not by its file.
printf 'screw,time,result,torque,angle\nVIN7/door/3,2025-03-04T07:00:00Z,pass,14.2,5\n' > late/1.csv
"$PROGRAM" ingest store late > acknowledged 2> err
mv plan.csv moved.csv
expect_equal 'recalled' "$(count_units recall)" 1
expect_equal 'its fault' "$(grep '^ ' units)" '  VIN7/door/3: torque 14.200 Nm'

expect_exit 1 "$PROGRAM" release store moved.csv VIN7
printf 'VIN7: held\n  VIN7/door/3: torque 14.200 Nm\n' | diff - out

# The option may even come before the store and the plan, which are all that the program may open.
{ cat moved.csv; seq -f 'tow/%g,80,90' 1 100; } > full.csv
timeout 60 "$PROGRAM" release $(seq -f '--without tow/%g' 1 100) store full.csv \
  $(seq -f 'VIN%g' 8 499) > answers
seq -f 'VIN%g: released' 8 499 | diff - answers
expect_equal 'recalled, with positions skipped' "$(count_units recall)" 1
