#!/bin/sh
# Builds the library and its C++ tests, and runs them.
set -eu

out=dist/hosts
. hosts/cpp/build.sh

build_library
build_program tests -O2
$out/tests

build_program members -O2
$out/members
build_program members -O0 -include denoise.h  # A caller may have included the C header first.
$out/members
