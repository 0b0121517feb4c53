#!/bin/sh
# Tests the output and exit codes of the built program, $PROGRAM. It runs in an empty folder.
set -eu
. "$(dirname "$0")/helpers.sh"

mkdir inbox
cat > inbox/0600.csv <<END
screw,time,result,torque,angle
door-1,2025-03-04T06:00:00Z,reject,8.1,41.5
door-1,2025-03-04T06:02:00Z,pass,12,90.25
door-2,2025-03-04T06:00:30Z,reject,7.9,38
END
expect_exit 0 "$PROGRAM" ingest store inbox
expect_text out 'acknowledged 0600.csv: 3 new, 0 already held'

expect_exit 0 "$PROGRAM" rejected store
printf 'door-1\ndoor-2\n' | diff - out

cat > inbox/0605.csv <<END
screw,time,result,torque,angle
door-1,2025-03-04T06:01:00Z,loosen,,-360
END
expect_exit 0 "$PROGRAM" ingest store inbox
expect_exit 0 "$PROGRAM" history store door-1
expect_text out 'door-1: passed'
expect_text out 'total angle: -228.25 deg'
expect_exit 1 "$PROGRAM" history store door-3

expect_exit 0 "$PROGRAM" export store --from 2025-03-04T06:00:00Z --to 2025-03-04T14:00:00Z
expect_text out 'door-2,2025-03-04T06:00:30.000Z,reject,7.900,38.00,open,rejected'

# The real clock is the one that counts.
mkdir ahead
printf 'screw,time,result,torque,angle\ndoor-2,9999-03-04T06:00:00Z,pass,12,90\n' > ahead/1.csv
expect_exit 1 "$PROGRAM" ingest store ahead
expect_text err 'line 2: the time is more than ten minutes in the future'

# Neither a folder nor a pipe may stall the other batches.
mkdir inbox/folder.csv
mkfifo inbox/pipe.csv
expect_exit 1 timeout 20 "$PROGRAM" ingest store inbox
expect_text out 'acknowledged 0600.csv: 0 new, 3 already held'
expect_text err 'folder.csv was refused'
expect_text err 'pipe.csv was refused'
rm -r inbox/folder.csv inbox/pipe.csv

expect_exit 2 "$PROGRAM" ingest store missing
expect_text err 'no such file or folder'

expect_exit 0 "$PROGRAM" --help
expect_text out usage
