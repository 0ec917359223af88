#!/bin/sh
# Builds the library, the demo and the benchmark, and runs them.
set -eu

out=dist/demos
. hosts/cpp/build.sh

build_library
build_program preview -O0  # The header has to link in a debug build too.
build_program preview -O2
$out/preview $out

build_program benchmark -O2
$out/benchmark 320 180
