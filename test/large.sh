#!/bin/sh
# Runs the built program, $PROGRAM, on a lot of data: killed part way, and several runs at once.
set -eu
. "$(dirname "$0")/helpers.sh"

everything='--from 2025-01-01T00:00:00Z --to 2026-01-01T00:00:00Z'
batches=${BATCHES:-40}
rows=5000

count_held() {
  "$PROGRAM" export "$1" $everything > export.csv
  echo $(($(wc -l < export.csv) - 1))
}

# Each batch has 1,000 screws that were reworked, and 2,000 that were left rejected. Together
# they're enough for the journal to make checkpoints.
mkdir inbox idle
awk -v batches="$batches" 'BEGIN {
  for (batch = 0; batch < batches; batch++) {
    file = sprintf("inbox/%04d.csv", batch)
    print "screw,time,result,torque,angle" > file
    for (i = 0; i < 1000; i++) {
      name = "body-" batch "-" i
      print name "a,2025-03-04T06:02:00Z,pass,12,90" > file
      print name "a,2025-03-04T06:00:00Z,reject,8,41.5" > file
      print name "a,2025-03-04T06:01:00Z,loosen,,-360" > file
      print name "b,2025-03-04T06:03:00Z,reject,8,41.5" > file
      print name "c,2025-03-04T06:04:00Z,reject,8,41.5" > file
    }
    close(file)
  }
}'

# After a kill, the store has the acknowledged batches, and at most the whole of one more.
"$PROGRAM" ingest store idle
for delay in 0.02 0.05 0.1 0.2 0.3; do
  before=$(($(count_held store) / rows))
  code=0
  timeout --foreground -s KILL "$delay" "$PROGRAM" ingest store inbox > acknowledged || code=$?
  case $code in
    0 | 124 | 137) ;;  # It finished, or the time ran out.
    *) echo "ingest exited with $code"; exit 1 ;;
  esac

  printed=$(wc -l < acknowledged)
  least=$((printed > before ? printed : before))
  held=$(count_held store)
  [ "$held" = $((least * rows)) ] || expect_equal 'held after a kill' "$held" $(((printed + 1) * rows))
done

"$PROGRAM" ingest store inbox > acknowledged
expect_equal 'held in the end' "$(count_held store)" $((batches * rows))
expect_equal 'rejected' "$("$PROGRAM" rejected store | wc -l)" $((batches * 2000))
expect_equal 'verdict' "$("$PROGRAM" history store body-0-0a | sed -n 1p)" 'body-0-0a: passed'

# Runs that overlap take turns, and only one of them adds each rundown.
runs=
for run in 1 2 3 4; do
  "$PROGRAM" ingest shared inbox > "run$run" 2> "err$run" &
  runs="$runs $!"
done
for run in $runs; do wait "$run" || { cat err?; exit 1; }; done
expect_equal 'batches added' "$(cat run? | grep -c ": $rows new")" "$batches"

# One screw with a very long history, newest first, whose angles add up to more than 64 bits hold.
mkdir long
awk 'BEGIN {
  print "screw,time,result,torque,angle"
  for (i = 199999; i >= 0; i--) printf "X,2025-03-04T06:00:00.%06dZ,reject,1,90000000000000000\n", i
}' > long/1.csv
"$PROGRAM" ingest one long > acknowledged 2> err
expect_equal 'total' "$("$PROGRAM" history one X | tail -n 1)" 'total angle: 18000000000000000000000.00 deg'
expect_equal 'long history' "$(count_held one)" 200000

# That batch was large enough for one checkpoint, which moves the log to its other file. It's made
# ahead of the next batch that adds anything.
"$PROGRAM" ingest one long > acknowledged
[ "$(wc -c < one/rundowns.1)" -lt "$(wc -c < one/rundowns.0)" ] || { echo 'a repeat made a checkpoint'; exit 1; }
printf 'screw,time,result,torque,angle\nY,2025-03-04T06:00:00Z,pass,1,2\n' > long/2.csv
"$PROGRAM" ingest one long > acknowledged
[ "$(wc -c < one/rundowns.1)" -gt "$(wc -c < one/rundowns.0)" ] || { echo 'ingest made no checkpoint'; exit 1; }

# README.md's rescue works on a store of one large batch, whose log has lost its end.
mkdir whole
{ echo screw,time,result,torque,angle; seq -f 'V%.0f/a,2025-03-04T06:00:00Z,pass,12,90' 150000; } > whole/1.csv
for lost in 100 100000; do
  "$PROGRAM" ingest "cut$lost" whole > acknowledged 2> err

  # The file ends in padding, so the cut is measured from the last row's name.
  log="cut$lost/rundowns.0"
  last_row=$(grep -abo V150000/a "$log" | cut -d : -f 1)
  truncate -s $((last_row - lost)) "$log"
  expect_exit 2 "$PROGRAM" rejected "cut$lost"
  expect_text err 'it has 0 of its 150000 rundowns'

  echo 0 > "cut$lost/tally"
  "$PROGRAM" rejected "cut$lost"
  expect_exit 0 "$PROGRAM" ingest "cut$lost" whole
  expect_text out 'acknowledged 1.csv: 150000 new, 0 already held'
  rm "cut$lost/rundowns.torn"  # Recovery left it, and README.md says that it may go.
  expect_equal 'held after a rescue' "$(count_held "cut$lost")" 150000
done

# A cut that reaches into a checkpoint is refused, with what to do, and the store is left as it was.
truncate -s 100000 one/rundowns.1
echo 0 > one/tally
cp -R one found
for command in 'history one X' 'ingest one long'; do
  expect_exit 2 "$PROGRAM" $command
  grep -q 'damaged: .* restore a copy, or ingest the batches into a new store$' err || { cat err; exit 1; }
done
diff -r one found
