#!/bin/sh
# Adds the package to a new project as README.md says, and checks that the README's example prints
# there what the README shows.
#
# This also keeps the whole map from being locked. An `atomic` block is Stet's only way to hold more
# than one stripe, and `stet add` refuses a package that has one anywhere, even in code nobody calls.
set -eu

package=$PWD
project=$(mktemp -d)
trap 'rm -rf "$project"' EXIT
cd "$project"

stet new . tool empty
stet add "$package" taxi/rider_grid
awk '{ print } /^package taxi\/rider_grid / { print "  may use Clock" }' package.stet > granted
mv granted package.stet

block_of() {
  awk -v kind="$1" '/^```/ { is_wanted = (substr($0, 4) == kind); next } is_wanted' "$package/README.md"
}

block_of stet > src/main.stet
printed=$(stet run src/main.stet)
test -n "$printed"
test "$printed" = "$(block_of text)"
