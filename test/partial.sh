#!/bin/sh
exec sh tests/large/compare.sh partial without_avx512 on_one_core
