#!/bin/sh
# Tries the built program, $PROGRAM, in an empty folder.
set -eu

printf 'service s\nworkflow w on s\n' > script
"$PROGRAM" script | grep -qx '1 workflow'
