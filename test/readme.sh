#!/bin/sh
# Runs each of README.md's examples in a program that adds the package, and checks that it prints
# just what README.md shows below it.
set -eu

package=$PWD
folder=$(mktemp -d)
trap 'rm -rf "$folder"' EXIT

# The nth example goes in n.stet, and the block of text that follows it in n.text.
awk -v folder="$folder" '
  /^```stet$/ { file = folder "/" ++count ".stet"; next }
  /^```text$/ { file = folder "/" count ".text"; next }
  /^```/ { file = ""; next }
  file != "" { print > file }
' README.md

stet new "$folder/terminal" tool empty
cd "$folder/terminal"
stet add "$package" cards/blocklist
for example in "$folder"/*.stet; do
  cp "$example" src/main.stet
  stet run src/main.stet >"$folder/printed"
  diff "${example%.stet}.text" "$folder/printed"
done

# The recipe that README.md gives has to be the one that's proved and tested.
recipe() {
  sed -n 's/^pub //; /^fn start_up(/,/^}/p' "$package/$1"
}

recipe recipes/startup.stet >"$folder/recipe"
test -s "$folder/recipe"
recipe README.md | diff "$folder/recipe" -
