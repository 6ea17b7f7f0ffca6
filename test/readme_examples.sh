#!/bin/sh
# Adds the package to a new program, as a user would, and runs the examples in README.md there.
set -eu
package=$PWD
program=$(mktemp -d)
trap 'rm -rf "$program"' EXIT
cd "$program"

# Prints the README's nth block of code that has this label.
block() {
  awk -v label="$1" -v n="$2" '/^```/ { on = $0 == "```" label && ++seen == n; next } on' \
    "$package/README.md"
}

stet new app tool empty
cd app
stet add "$package" shapes/voxels > ../added.txt 2>&1 || { cat ../added.txt; exit 1; }
if grep -E 'unproved|may not terminate' ../added.txt; then exit 1; fi

for n in 1 2 3; do
  block stet $n > src/main.stet
  stet run src/main.stet > ../printed.txt
  block text $n | diff - ../printed.txt
done
