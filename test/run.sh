#!/bin/sh
# Runs the built program, $PROGRAM, in an empty folder.
set -eu

printf 'aba\nbCb\naba\n' > chart
"$PROGRAM" inspect chart | grep -qx 'Size: 3x3 knots'
