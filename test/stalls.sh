#!/bin/sh
# Checks that awkward tables get their answers in time, in optimized builds.
set -e
work=$(mktemp -d)
trap 'rm -rf "$work"' EXIT

stet build bench/stalls.stet -o "$work/wide"
stet build bench/stalls.stet -o "$work/narrow" --no-avx512

"$work/wide" > "$work/expected"
"$work/narrow" > "$work/without_avx512"
cmp "$work/expected" "$work/without_avx512"
