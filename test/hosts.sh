#!/bin/sh
# Builds the library and its C++ tests in dist/, and runs them.
set -eu

stet build --lib c denoise.stet -o dist/c
cc -O2 -c dist/c/denoise_try.c -o dist/c/denoise_try.o

# Takes a program's name, and then any more arguments for the compiler.
build() {
  name=$1
  shift
  c++ -std=c++20 -Wall -Wextra -Werror -isystem dist/c "hosts/cpp/$name.cpp" "$@" \
    dist/c/denoise_try.o dist/c/libdenoise.a -pthread -o "dist/$name"
}

build tests -O2
dist/tests

build members -O2
dist/members
build members -O0 -include denoise.h  # A caller may have included the C header first.
dist/members
