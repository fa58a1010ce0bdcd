#!/bin/sh
# Adds the package to a new project, and runs the README's example there. `stet add` checks the
# guards for types and closures that it hasn't seen, so it can refuse what `stet prove` accepts.
set -eu

package=$PWD
project=$(mktemp -d)
trap 'rm -rf "$project"' EXIT

# Prints the README's blocks of code in one language.
block() { awk -v fence="\`\`\`$1" '/^```/ { inside = ($0 == fence); next } inside' "$package/README.md"; }

cd "$project"
stet new . tool empty
stet add "$package" local/lexkit
block stet > src/main.stet
stet run src/main.stet > printed.txt
block text | diff - printed.txt
