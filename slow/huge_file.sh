#!/bin/sh
# Shares a file that's too large for tar's octal sizes. It writes 9 GB, so the gate doesn't run it.
# Run it in an empty folder, with PROGRAM set to the built program.
set -eu

mkdir a b
truncate -s 9G a/image
echo end >> a/image
ln a/image b/image
"$PROGRAM" plan a b --out plan
"$PROGRAM" rebuild plan b | tar -xO ./image | cmp - b/image
rm -r a b plan
