#!/bin/sh
# Tests the built program, $PROGRAM. It runs in an empty folder.
set -eu

"$PROGRAM" --help | grep -q usage
echo '{}' > WO-1.json
if "$PROGRAM" check WO-1.json 2> err; then echo "an empty order was accepted"; exit 1; fi
grep -q technician err
