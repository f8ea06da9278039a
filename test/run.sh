#!/bin/sh
# Plays the built program, $PROGRAM, in an empty folder.
set -e

expect_text() {
  grep -qF -- "$1" out || { echo "expected '$1', but got: $(tail -n 40 out)"; exit 1; }
}

printf 'drop the soap\npull the plug\nwait\nwait\n' | "$PROGRAM" --seed 1 > out
expect_text 'The soap goes straight to the bottom.'
expect_text 'The last of the water goes'
