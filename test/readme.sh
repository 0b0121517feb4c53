#!/bin/sh
# Runs README.md's example with the built program, $PROGRAM, and compares what it prints.
set -eu
. "$(dirname "$0")/helpers.sh"

# Prints what's in each of README.md's blocks of that kind.
blocks() {
  awk -v opening="\`\`\`$1" '$0 == "```" { inside = 0 } inside; $0 == opening { inside = 1 }' \
    "$(dirname "$0")/../README.md"
}

blocks sh | sed 's|^out/rundown |"$PROGRAM" |' > example.sh
blocks text > shown
[ -s shown ] || { echo 'README.md shows no example'; exit 1; }

# It ends by holding a unit, for which the exit code is 1.
expect_exit 1 sh -c 'sh -e example.sh 2>&1'
diff shown out
