#!/bin/sh
# Runs the built program, $PROGRAM, on a real disk.
set -eu

"$PROGRAM" db init
test -z "$("$PROGRAM" db list)"
