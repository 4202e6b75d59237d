#!/bin/sh
# Runs a year's searches on the processor's real vector instructions, which only an optimized build
# uses. The second build covers the AVX2 code on a machine that would otherwise choose AVX-512.
set -e

stet build bench/year.stet -o tmp/year
tmp/year

stet build bench/year.stet --no-avx512 -o tmp/year-no-avx512
tmp/year-no-avx512
