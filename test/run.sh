#!/bin/sh
# Checks how the built program, $PROGRAM, starts and refuses to start.
set -eu

"$PROGRAM" --help | grep -q -- --patience
"$PROGRAM" --help | grep -q -- '--grace TIME'

code=0
"$PROGRAM" missing.json events 2> err || code=$?
[ "$code" = 2 ]
grep -q 'missing.json' err
