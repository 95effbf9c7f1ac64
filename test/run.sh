#!/bin/sh
set -eu
# Tests the output and exit codes of the built program, $PROGRAM. It runs in an empty folder.

expect_text() {
  grep -qF -- "$2" "$1" || { echo "expected '$2' in $1, but got: $(cat "$1")"; exit 1; }
}

printf 'network line 6\nat 1 send\n' | "$PROGRAM" run - > out
expect_text out 'circle: drained. The queues were empty at tick 7.'

code=0
"$PROGRAM" run missing 2> err || code=$?
[ "$code" = 2 ]
expect_text err 'no such file or folder'
