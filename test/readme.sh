#!/bin/sh
# Runs README.md's first example as it's shown there. It runs in an empty folder.
set -eu

project=$(cd "$(dirname "$0")/.." && pwd)

# Prints one of README.md's blocks, given its language and its number among those of that language.
block() {
  awk -v opening='```'"$1" -v wanted="$2" '
    $0 == "```" { is_inside = 0 }
    is_inside { print }
    $0 == opening && ++seen == wanted { is_inside = 1 }
  ' "$project/README.md"
}

mkdir examples tmp
block json 1 > examples/prices.json
block json 2 > examples/stem.json
diff "$project/examples/prices.json" examples/prices.json
diff "$project/examples/stem.json" examples/stem.json

# The program is already built.
ln -s "$PROGRAM" tmp/buck
block sh 1 | grep -vx 'stet build -o tmp/buck' | sh -e > out
block text 1 | diff - out
