#!/bin/sh
# Adds the package to a new program, as a user would, and runs the example in README.md there.
set -eu
package=$PWD
program=$(mktemp -d)
trap 'rm -rf "$program"' EXIT
cd "$program"

# Prints the README's block of code that has this label.
block() { sed -n "/^\`\`\`$1\$/,/^\`\`\`\$/p" "$package/README.md" | grep -v '^```'; }

stet new app tool empty
cd app
stet add "$package" shapes/voxels > ../added.txt 2>&1 || { cat ../added.txt; exit 1; }
if grep -E 'unproved|may not terminate' ../added.txt; then exit 1; fi

block stet > src/main.stet
stet run src/main.stet > ../printed.txt
block text | diff - ../printed.txt
