#!/bin/sh
# Builds the library, the demo and the benchmark, and runs them. It has a folder of its own, so that
# it can run beside hosts.sh.
set -eu

out=dist/demos
stet build --lib c denoise.stet -o $out/c
cc -O2 -c $out/c/denoise_try.c -o $out/c/denoise_try.o

# Takes a program's name, and then any more arguments for the compiler.
build() {
  name=$1
  shift
  c++ -std=c++20 -Wall -Wextra -Werror -isystem $out/c "hosts/cpp/$name.cpp" "$@" \
    $out/c/denoise_try.o $out/c/libdenoise.a -pthread -o "$out/$name"
}

build preview -O0  # The header has to link in a debug build too.
build preview -O2
$out/preview $out

build benchmark -O2
$out/benchmark 320 180
