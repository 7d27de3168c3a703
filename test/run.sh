#!/bin/sh
set -e
# Runs the built program, $PROGRAM, in an empty folder.

[ "$("$PROGRAM")" = NOON ]
