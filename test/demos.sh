#!/bin/sh
# Builds the library, README.md's example, the demo and the benchmark, and runs them.
set -eu

out=dist/demos
. hosts/cpp/build.sh

# Prints the first block of README.md that's in this language.
shown() {
  awk -v fence="\`\`\`$1" 'is_open && /^```/ { exit } is_open; $0 == fence { is_open = 1 }' README.md
}

build_library
build_program example -O2
$out/example > $out/example.txt
shown cpp | diff - hosts/cpp/example.cpp
shown text | diff - $out/example.txt

build_program preview -O0  # The header has to link in a debug build too.
build_program preview -O2
$out/preview $out

build_program benchmark -O2
$out/benchmark 320 180
