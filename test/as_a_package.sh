#!/bin/sh
# Adds the package to a new project as README.md says, and runs the README's example there.
#
# This also keeps the whole map from being locked. An `atomic` block is Stet's only way to hold more
# than one stripe, and `stet add` refuses a package that has one anywhere, even in code nobody calls.
set -eu

package=$PWD
project=$(mktemp -d)
trap 'rm -rf "$project"' EXIT
cd "$project"

stet new . tool empty
stet add "$package" taxi/rider_grid
awk '{ print } /^package taxi\/rider_grid / { print "  may use Clock" }' package.stet > granted
mv granted package.stet
awk '/^```/ { is_example = ($0 == "```stet"); next } is_example' "$package/README.md" > src/main.stet

printed=$(stet run src/main.stet)
test "$printed" = "rider 7 is on the way"
