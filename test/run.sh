#!/bin/sh
# Tests the output and exit codes of the built program, $PROGRAM. It runs in an empty folder.
set -eu
examples=$(dirname "$0")/../examples

"$PROGRAM" "$examples/small.json" > printed
grep -q Hillside printed

"$PROGRAM" --help | grep -q usage
