#!/bin/sh
# Runs README.md's example of a repair in a program that adds the package, and checks that it prints
# what README.md shows.
set -eu

package=$PWD
folder=$(mktemp -d)
trap 'rm -rf "$folder"' EXIT

# Prints the block in that section whose fence names this language.
block() {
  sed -n '/^## A repair$/,/^## /p' "$package/README.md" | sed -n "/^\`\`\`$1\$/,/^\`\`\`\$/p" | sed '1d;$d'
}

stet new "$folder/terminal" tool empty
cd "$folder/terminal"
stet add "$package" cards/blocklist
block stet >src/main.stet
stet build src/main.stet --dev -o "$folder/example"
"$folder/example" >"$folder/printed"
block text | diff - "$folder/printed"
