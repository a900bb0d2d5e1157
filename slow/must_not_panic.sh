#!/bin/sh
# Adds the package to a new program that says `must not panic`, and releases and runs that. The
# package's own proofs don't show that this works. It takes a few minutes.
set -e

package=$(cd "$(dirname "$0")/.." && pwd)
work=$(mktemp -d)
trap 'rm -rf "$work"' EXIT
stet new "$work/program" tool empty
cd "$work/program"
stet add "$package" local/subpixel

# Releases the program on standard input, and compares what it prints with the arguments.
expect_release() {
  { printf 'must not panic\n\n'; cat; } > src/main.stet
  stet release
  out/main > "$work/printed"
  printf '%s\n' "$@" | diff - "$work/printed"
}

# Prints README.md's first or second example.
example() {
  awk -v wanted="$1" '/^```/ { inside = $0 == "```stet" && ++seen == wanted; next } inside' \
    "$package/README.md"
}

example 2 | expect_release 'Bounds { left: 0, top: 0, width: 4, height: 1 }' \
  '[255, 255, 213]' '[156, 0, 0]' '[0, 0, 0]' '[0, 0, 0]'
