#!/bin/sh
# Runs built.stet, drawn.stet and every_weight.stet again without AVX-512, since most desktops don't
# have it and run other code.
set -e

if [ "$(uname -m)" != x86_64 ]; then
  echo "this isn't an x86-64 machine" > "$SKIP_FILE"
  exit 0
fi

mkdir -p tmp
stet build test/built.stet --no-avx512 -o tmp/built_for_avx2
tmp/built_for_avx2
stet build test/drawn.stet --no-avx512 -o tmp/drawn_for_avx2
tmp/drawn_for_avx2
stet build test/every_weight.stet --no-avx512 -o tmp/every_weight_for_avx2
tmp/every_weight_for_avx2
