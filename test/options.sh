#!/bin/sh
# Checks and times a year's searches for options in an optimized build, with and without AVX-512.
set -e

stet build bench/options.stet -o tmp/options
tmp/options

stet build bench/options.stet --no-avx512 -o tmp/options-no-avx512
tmp/options-no-avx512
