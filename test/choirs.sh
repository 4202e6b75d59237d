#!/bin/sh
# Runs six of the benchmark's choirs on the processor's real vector instructions, with and without
# AVX-512. The expected output came from the package as it was before it was tuned.
set -e

expected='6 choirs: 13234267 starts, 891149 stretches
checksum -8011544951298967040'

stet build bench/choirs.stet -o tmp/choirs
test "$(tmp/choirs 6)" = "$expected"

stet build bench/choirs.stet --no-avx512 -o tmp/choirs-no-avx512
test "$(tmp/choirs-no-avx512 6)" = "$expected"
