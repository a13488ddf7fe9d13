#!/bin/sh
# Usage: compare.sh NAME VARIANT...
#
# Runs NAME.stet from this folder in an optimized build, since only those use vector instructions
# and cores. Then checks that each variant, without_avx512 or on_one_core, prints the same.
set -e
program="$(dirname "$0")/$1.stet"
shift
work=$(mktemp -d)
trap 'rm -rf "$work"' EXIT

without_avx512() {
  stet build "$program" -o "$work/narrow" --no-avx512 >&2
  "$work/narrow"
}

on_one_core() {
  STET_CORES=1 "$work/wide"
}

stet build "$program" -o "$work/wide"
"$work/wide" > "$work/expected"
for variant in "$@"; do
  "$variant" > "$work/$variant"
  cmp "$work/expected" "$work/$variant"
done
