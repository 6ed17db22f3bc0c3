#!/bin/sh
# Tries the built program, $PROGRAM, on a real disk. It runs in an empty folder.
set -eu

mkdir tv
ln -s / tv/root
mkfifo tv/events
"$PROGRAM" survey tv | cut -f 1,5 > out
printf 'folder\t/\npipe\t/events\nlink\t/root\n' | diff - out
