#!/bin/sh
exec sh tests/large/compare.sh drift without_avx512 on_one_core
