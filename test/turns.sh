#!/bin/sh
# Checks the order in which runs of the built program, $PROGRAM, get the store, with real locks.
set -eu

mkdir inbox late
printf 'screw,time,result,torque,angle\nV1/a,2025-03-04T06:00:00Z,pass,12,90\n' > inbox/1.csv
printf 'screw,time,result,torque,angle\nV1/a,2025-03-04T07:00:00Z,reject,8,40\n' > late/2.csv
printf 'position,min_torque,max_torque\na,11,13\n' > plan.csv
"$PROGRAM" ingest store inbox > acknowledged 2> err

# This stands in for a slow report.
exec 9< store
flock -s 9

# A command that's killed as it waits holds up nobody, and reports run side by side.
timeout --foreground -s KILL 1 "$PROGRAM" ingest store late > acknowledged || true
timeout 20 "$PROGRAM" history store V1/a > history
grep -qx 'V1/a: passed' history

# The ingest with the rejection is the second to wait, and the commands after it can't overtake it.
timeout 60 "$PROGRAM" ingest store inbox > repeated &
sleep 1
timeout 60 "$PROGRAM" ingest store late > acknowledged &
sleep 2
timeout 60 "$PROGRAM" release store plan.csv V1 > answers &
timeout 60 "$PROGRAM" rejected store > rejected &
sleep 1
flock -u 9
wait

echo 'acknowledged 2.csv: 1 new, 0 already held' | diff - acknowledged
printf 'V1: held\n  V1/a: rejected\n' | diff - answers
echo V1/a | diff - rejected
