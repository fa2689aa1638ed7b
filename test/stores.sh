#!/bin/sh
# Checks that a batch stores only in the slots that need a different token. No claim or Stet test
# can see a token being stored back where it already is, so this traces every access to memory. It
# uses a development build, since an optimized one may drop such a store.
set -eu

if ! command -v valgrind >/dev/null; then
  echo "valgrind isn't installed" >"$SKIP_FILE"
  exit 0
fi

folder=$(mktemp -d)
trap 'rm -rf "$folder"' EXIT

stet build tracing/batches.stet --dev -o "$folder/batches"
stet build tracing/check.stet --dev -o "$folder/check"

# The lines that begin with I are for instructions, and are most of the trace.
valgrind --tool=lackey --trace-mem=yes --log-fd=1 "$folder/batches" | grep -v '^I' | "$folder/check"
