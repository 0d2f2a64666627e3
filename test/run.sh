#!/bin/sh
# Tests the output and exit codes of the built program, $PROGRAM. It runs in an empty folder.
set -eu
examples=$(dirname "$0")/../examples

"$PROGRAM" "$examples/small.json" --out calm > printed
grep -q 'In all: 101 ordered = 101 hot' printed
grep -q 'Hillside: 53 ordered = 53 hot' calm/van-1-north-loading.txt

"$PROGRAM" --help | grep -q usage

# A run that's stopped by a signal ends by that signal, and leaves a record for every tray.
"$PROGRAM" "$examples/small.json" --out stopped --minute 10s > so-far &
running=$!
tries=0
until grep -qs Load so-far || [ $((tries += 1)) -gt 300 ]; do sleep 0.1; done
kill -TERM "$running"
code=0
wait "$running" || code=$?
[ "$code" = 143 ]
[ "$(cat stopped/*-cooking.txt | grep -c 'as the run was stopped')" = 9 ]
