#!/bin/sh
# Copies each of README.md's programs into a new project that has added the package, and checks that
# it prints just what README.md shows below it.
set -eu

package=$(pwd)
work=$(mktemp -d)
trap 'rm -rf "$work"' EXIT

# `block LANGUAGE N` prints README.md's Nth block in that language.
block() {
  awk -v fence="\`\`\`$1" -v wanted="$2" '
    /^```/ { is_inside = $0 == fence && ++seen == wanted; next }
    is_inside
  ' "$package/README.md"
}

stet new "$work/reader" tool empty
cd "$work/reader"
rm -f src/*.tests
stet add "$package" fonts/perfecthash

count=$(grep -c '^```stet$' "$package/README.md")
for number in $(seq "$count"); do
  block stet "$number" > src/main.stet
  stet run src/main.stet > ../printed
  block text "$number" | diff - ../printed
done
