#!/bin/sh
# Runs full_size.stet on optimized builds, since neither the tests nor a script's development build
# use vector instructions. The first runs the widest version that this machine has. The second has
# no version for AVX-512, so it runs what a smaller processor would, whatever the machine.
set -eu

folder=$(mktemp -d)
trap 'rm -rf "$folder"' EXIT

stet build test/full_size.stet -o "$folder/widest"
"$folder/widest"

stet build test/full_size.stet --no-avx512 -o "$folder/without_avx512"
"$folder/without_avx512"
