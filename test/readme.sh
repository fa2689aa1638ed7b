#!/bin/sh
# Runs README.md's examples of repair and recovery in a program that adds the package, and checks
# that they print what README.md shows.
set -eu

package=$PWD
folder=$(mktemp -d)
trap 'rm -rf "$folder"' EXIT

# Prints the block in this section whose fence names this language.
block() {
  sed -n "/^## $1\$/,/^## /p" "$package/README.md" | sed -n "/^\`\`\`$2\$/,/^\`\`\`\$/p" | sed '1d;$d'
}

stet new "$folder/terminal" tool empty
cd "$folder/terminal"
stet add "$package" cards/blocklist
for section in "A repair" "Correcting an edition" "Keeping damaged tokens"; do
  block "$section" stet >src/main.stet
  stet build src/main.stet --dev -o "$folder/example"
  "$folder/example" >"$folder/printed"
  block "$section" text | diff - "$folder/printed"
done

# The recipe that README.md gives has to be the one that's proved and tested.
recipe() {
  sed -n 's/^pub //; /^fn start_up(/,/^}/p' "$package/$1"
}

recipe recipes/startup.stet >"$folder/recipe"
test -s "$folder/recipe"
recipe README.md | diff "$folder/recipe" -
