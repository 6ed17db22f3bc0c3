#!/bin/sh
# Plans awkward trees on a real disk, and has GNU tar and find judge whether they come back exactly.
# check_plan.py judges the listings and plan.json.
# $PROGRAM is the built program, and this runs in an empty folder.
set -eu
export LC_ALL=C
trap 'chmod -R u+rwx .' EXIT

models='q80-eu q90-eu q80-us q90-us'
long=$(printf '%0200d' 0)

make_tree() (
  mkdir -p "trees/$1"
  cd "trees/$1"
  mkdir -p bin dev etc empty tmp group/below locked "$long/$long"
  head -c 300000 /dev/zero | tr '\0' x > bin/busybox
  ln bin/busybox bin/hard
  echo su > bin/su
  : > etc/nothing
  echo "$1" > etc/model
  echo "tuner for ${1#*-}" > locked/tuner
  echo "panel for ${1%-*}" > locked/panel
  echo beside > locked.txt
  echo long > "$long/$long/$long"
  echo odd > "$(printf 'odd \\ \n\t\377name')"
  echo hidden > .partial-tree-of-x
  ln -s / root
  ln -s /etc/passwd etc/passwd
  ln -s ../../../outside etc/escape
  ln -s loop loop
  ln -s "/$long/.//$(printf '\377')/" far
  ln -s "/zoneinfo/${1#*-}" etc/localtime
  mkfifo dev/events
  # Only root can make devices.
  if mknod dev/console c 5 1 2> /dev/null; then
    mknod dev/flash b 259 "7000${#1}"
    mknod dev/panel c 511 "700$(echo "$1" | tr -cd 0-9)"
  fi
  chmod 4755 bin/su
  chmod 1777 tmp
  chmod 2775 group
  chmod 555 locked
)

describe() (
  cd "$1"
  find . -printf '%p %y %m %l\n' | sort
  find . -type f -exec sha256sum {} + | sort
  find . \( -type b -o -type c \) -exec stat -c '%n %t %T' {} + | sort
)

for model in $models; do make_tree "$model"; done

# Shared files are inside folders whose modes differ, and one path has a different type in each tree.
chmod 700 trees/q80-us/bin
chmod 3750 trees/q90-us
mkdir trees/q80-eu/lib
echo libc > trees/q80-eu/lib/libc
ln -s bin trees/q90-eu/lib
echo lib > trees/q80-us/lib

mkdir outside
for model in $models; do describe "trees/$model" > "$model.before"; done

for limit in 0 1 3 8; do
  "$PROGRAM" plan trees/* --layers "$limit" --out "plan$limit" > report
  [ "$(find "plan$limit" -path '*/layers/*.tar' | wc -l)" -le "$limit" ]
  python3 "$(dirname "$0")/check_plan.py" "plan$limit" trees/*
  for model in $models; do
    mkdir "$model.$limit"
    "$PROGRAM" rebuild "plan$limit" "$model" > whole.tar
    tar -xpf whole.tar -C "$model.$limit"
    describe "$model.$limit" | diff "$model.before" -
  done
done

# The archives work without this program too, in any order.
mkdir by-hand
cat plan8/remainders/q80-eu.tar plan8/layers/*-eu.tar plan8/layers/*-q80.tar plan8/layers/1-all.tar |
  tar -xpi --delay-directory-restore -C by-hand
describe by-hand | diff q80-eu.before -

# Planning is repeatable, and changes no tree.
(umask 0 && "$PROGRAM" plan trees/* --out again > report)
diff -r plan8 again
for model in $models; do describe "trees/$model" | diff "$model.before" -; done

# The plan is private, even with that umask.
[ -z "$(find again -perm /077)" ]

# A socket can be surveyed, but no archive can hold one.
python3 -c 'import socket; socket.socket(socket.AF_UNIX).bind("trees/q80-eu/tmp/bus")'
"$PROGRAM" survey trees/* > survey
grep -q '^socket.*/tmp/bus	q80-eu$' survey
if "$PROGRAM" plan trees/* --out refused 2> error; then exit 1; fi
grep -q "q80-eu/tmp/bus.*can't hold a socket" error
[ ! -e refused ]
