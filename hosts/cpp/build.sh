# How the scripts in test/ build the library and the C++ programs. A script sets `out` to a folder
# of its own, so that it can run beside the others, and then sources this from the project's top.

build_library() {
  stet build --lib c denoise.stet -o "$out/c"
  cc -O2 -c "$out/c/denoise_try.c" -o "$out/c/denoise_try.o"
}

# Takes a program's name, and then any more arguments for the compiler.
build_program() {
  name=$1
  shift
  c++ -std=c++20 -Wall -Wextra -Werror -isystem "$out/c" "hosts/cpp/$name.cpp" \
    "$out/c/denoise_try.o" "$out/c/libdenoise.a" "$@" -pthread -o "$out/$name"
}
