#!/bin/sh
# Builds the library and its plain version, and compares their answers.
set -eu

out=dist/versions
. hosts/cpp/build.sh

build_library
stet build --lib c hosts/plain.stet -o $out/plain
build_program compare -O2 -isystem $out/plain $out/plain/libplain.a
$out/compare
