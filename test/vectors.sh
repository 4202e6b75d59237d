#!/bin/sh
# SPEC.md asks for vector instructions in the combining and the shifting. A change could lose them
# and keep every answer, so this looks for them in the machine code.
set -e

if [ "$(uname -m)" != x86_64 ]; then
  echo "it only knows x86's instructions" > "$SKIP_FILE"
  exit 0
fi

# Fails unless the function's AVX2 copy has this instruction, on a 256-bit register. A third
# argument names the program to look in.
uses() {
  if ! stet asm "$1" "${3:-bench/year.stet}" --no-avx512 -v | grep -Eq "$2 ymm"; then
    echo "$1 has no $2 on a 256-bit register" >&2
    exit 1
  fi
}

# The tally combines the whole choir's sets, and the ANDs combine those of named singers.
uses recount vpxor
uses and_four vpand
uses keep_short_run_starts 'vpsrlv?q'
uses and_shifted 'vpsrlv?q'

# A search for options also combines the places where each singer's answer changes.
uses add_changes vpxor bench/options.stet
