#!/bin/sh
# Checks that 200 riders who travel together leave no memory behind, though nothing sweeps.
set -eu

if [ ! -r /proc/self/status ]; then
  echo "this system doesn't say how much memory a program has used" > "$SKIP_FILE"
  exit 0
fi

folder=$(mktemp -d)
trap 'rm -rf "$folder"' EXIT
stet build bench/group.stet -o "$folder/group"

# Each run is a process of its own, since a peak never falls.
check() {
  peak=$("$folder/group" "$1" "$2")
  echo "a side of $1, with $2 searchers: $peak bytes"
  test "$peak" -lt "$3"
}

check 20000 0 10000000
check 20000 2 10000000
check 50000 0 40000000
