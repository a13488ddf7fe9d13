#!/bin/sh
exec sh tests/large/compare.sh full_size without_avx512 on_one_core
