#!/bin/sh
# Builds the library, and runs its C++ callers. It starts in the package's folder.
set -eu

stet build --lib c style_resolver.stet -o dist/c

# Builds hosts/cpp/NAME.cpp as dist/NAME, with any further flags.
build() {
  name=$1
  shift
  cc "$@" -c dist/c/style_resolver_rt.c -o "dist/${name}_rt.o"
  c++ -std=c++17 -Wall -Wextra -Werror "$@" -Idist/c "hosts/cpp/$name.cpp" "dist/${name}_rt.o" \
    dist/c/libstyle_resolver.a -pthread -o "dist/$name"
}

build tests -g -fsanitize=address,undefined -fno-sanitize-recover=all
dist/tests

build memory -g -fsanitize=address,undefined -fno-sanitize-recover=all
dist/memory

build encoding -g -fsanitize=address,undefined -fno-sanitize-recover=all
dist/encoding

build demo -O2
dist/demo > dist/demo.txt
diff hosts/cpp/demo.expected dist/demo.txt

# Prints the block in some language from README.md's "Call it".
readme_block() { sed -n '/^## Call it/,/^## /p' README.md | sed -n '/^```'"$1"'$/,/^```$/p' | sed '1d;$d'; }

readme_block cpp | diff - hosts/cpp/example.cpp
rm -f dist/example
sh -euc "$(readme_block sh)"
dist/example > dist/example.txt
readme_block text | diff - dist/example.txt

build large -O2
dist/large
