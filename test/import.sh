#!/bin/sh
# Adds the package to a new project, and runs the README's examples there. `stet add` checks the
# guards for types and closures that it hasn't seen, so it can refuse what `stet prove` accepts.
set -eu

package=$PWD
project=$(mktemp -d)
trap 'rm -rf "$project"' EXIT

# Prints the README's nth block of code in one language.
block() {
  awk -v fence="\`\`\`$1" -v n="$2" '/^```/ { inside = ($0 == fence && ++seen == n); next } inside' "$package/README.md"
}

cd "$project"
stet new . tool empty
stet add "$package" local/lexkit
examples=$(grep -c '^```stet$' "$package/README.md")
for n in $(seq "$examples"); do
  block stet "$n" > src/main.stet
  stet run src/main.stet > printed.txt
  block text "$n" | diff - printed.txt
done
