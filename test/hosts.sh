#!/bin/sh
# Builds the library, and runs its C++ callers. It starts in the package's folder.
set -eu

stet build --lib c style_resolver.stet -o dist/c

# Builds hosts/cpp/NAME.cpp as dist/NAME, with any further flags.
build() {
  name=$1
  shift
  cc "$@" -c dist/c/style_resolver_rt.c -o "dist/${name}_rt.o"
  c++ -std=c++17 -Wall -Wextra -Werror "$@" -Idist/c "hosts/cpp/$name.cpp" "dist/${name}_rt.o" \
    dist/c/libstyle_resolver.a -pthread -o "dist/$name"
}

build tests -g -fsanitize=address,undefined -fno-sanitize-recover=all
dist/tests

build memory -g -fsanitize=address,undefined -fno-sanitize-recover=all
dist/memory

build encoding -g -fsanitize=address,undefined -fno-sanitize-recover=all
dist/encoding

build demo -O2
dist/demo > dist/demo.txt
diff hosts/cpp/demo.expected dist/demo.txt

build large -O2
dist/large
