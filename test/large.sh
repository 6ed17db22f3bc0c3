#!/bin/sh
# Tries many trees, a large file and a very deep tree.
# $PROGRAM is the built program, and this runs in an empty folder.
set -eu

# 300 models, in 3 regions and 4 chassis, are planned with fewer descriptors than there are trees.
python3 - <<'PYTHON'
import os
for number in range(300):
    region, chassis = ["eu", "us", "jp"][number % 3], f"c{number % 4}"
    tree = f"trees/q{number}-{chassis}-{region}"
    os.makedirs(tree)
    for file in range(40):
        variant = ["all", region, chassis, number][file % 4]
        with open(f"{tree}/{file}", "w") as out:
            out.write(f"{variant} {file}".ljust(100))
PYTHON
(ulimit -n 200 && "$PROGRAM" plan trees/* --out plan > report)
grep -q '^Saved  *892.0 kB  of the 892.0 kB ' report
[ "$(ls plan/layers | sed -n 's/^.-\(.*\)\.tar$/\1/p' | sort | xargs)" = 'all c0 c1 c2 c3 eu jp us' ]
mkdir rebuilt
"$PROGRAM" rebuild plan q299-c3-jp | tar -xp -C rebuilt
diff -r trees/q299-c3-jp rebuilt

# These files only differ in their last byte, long after the first read.
for tree in a b; do
  mkdir "$tree"
  truncate -s 70M "$tree/image"
  printf %s "$tree" >> "$tree/image"
done
"$PROGRAM" plan a b --out image-plan > report
for tree in a b; do "$PROGRAM" rebuild image-plan "$tree" | tar -xO ./image | cmp - "$tree/image"; done
rm -r a b image-plan

# This path is longer than the system takes in one call.
python3 - <<'PYTHON'
import os
for name in ["deep"] + ["twenty-letters-long."] * 300:
    os.mkdir(name)
    os.chdir(name)
with open("bottom", "w") as out:
    out.write("reached")
PYTHON
"$PROGRAM" plan deep --out deep-plan > report
"$PROGRAM" rebuild deep-plan deep > deep.tar
[ "$(tar -tf deep.tar | wc -l)" = 302 ]
[ "$(tar -xOf deep.tar)" = reached ]
rm -rf deep
