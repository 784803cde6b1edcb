#!/bin/sh
# Runs the built program, $PROGRAM, in an empty folder.
set -eu

"$PROGRAM" client Ann > /dev/null
"$PROGRAM" clients | grep -qx Ann
"$PROGRAM" --help | grep -q usage
