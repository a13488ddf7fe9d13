#!/bin/sh
# This is the longest of the programs, and a third run would bring it too near a minute. So it isn't
# run on one core. That matters only to a split search, which full_size.sh checks.
exec sh tests/large/compare.sh stalls without_avx512
