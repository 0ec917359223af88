#!/bin/sh
# Builds the library and its plain version, and compares their answers. It has a folder of its own,
# so that it can run beside hosts.sh.
set -eu

out=dist/versions
stet build --lib c denoise.stet -o $out/c
stet build --lib c hosts/plain.stet -o $out/plain
cc -O2 -c $out/c/denoise_try.c -o $out/c/denoise_try.o
c++ -std=c++20 -O2 -Wall -Wextra -Werror -isystem $out/c -isystem $out/plain hosts/cpp/compare.cpp \
  $out/c/denoise_try.o $out/c/libdenoise.a $out/plain/libplain.a -pthread -o $out/compare
$out/compare
