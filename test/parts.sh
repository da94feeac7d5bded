#!/bin/sh
# Tries programs whose toolkit or plugin links the resolver too. It starts in the package's folder.
set -eu

stet build --lib c style_resolver.stet -o dist/parts/c
cd dist/parts
hosts=../../hosts/cpp
cc -O2 -c c/style_resolver_rt.c -o rt.o
resolver="rt.o c/libstyle_resolver.a -pthread"

# Compiles each file of hosts/cpp/parts/ into a folder, with some flags.
compile() {
  folder=$1
  shift
  mkdir -p "$folder"
  for file in "$hosts"/parts/*.cpp; do
    c++ -std=c++17 -Wall -Wextra -Werror -fPIC "$@" -Ic -I"$hosts" -c "$file" -o "$folder/$(basename "$file" .cpp).o"
  done
}

# Links a program, its toolkit and its plugin from three lists of objects, and runs it.
run() {
  c++ -shared $3 $resolver -o plugin.so &&
    c++ -shared $2 $resolver -o libtoolkit.so &&
    c++ $1 -Wl,--no-as-needed ./libtoolkit.so $resolver -ldl -o program &&
    ./program
}

status=0

# Runs a check on three such lists, and says which they were if it fails.
try() {
  "$@" || { status=1 && echo "failed with program [$2], toolkit [$3], plugin [$4]"; }
}

compile O0 -O0
compile O2 -O2
compile hidden -O1 -fvisibility=hidden

for o in O0 O2; do
  try run "$o/cases.o $o/compiling.o $o/using.o" "" ""
  try run "$o/cases.o $o/using.o" "$o/compiling.o" ""
  try run "$o/cases.o $o/bystander.o" "$o/compiling.o $o/using.o" ""
  try run "$o/cases.o $o/compiling.o" "" "$o/using.o"
done

gives_same_answers() { run "$@" > answers.txt && cmp -s expected.txt answers.txt; }

# Lists the objects, from a folder, of the part that's named.
objects() {
  printf '%s ' "$1/allocator.o"
  if [ "$2" = "$compiler" ]; then printf '%s ' "$1/compiling.o"; fi
  if [ "$2" = "$user" ]; then printf '%s ' "$1/using.o"; fi
  if [ "$2" = "$bystander" ]; then printf '%s ' "$1/bystander.o"; fi
}

# Any part may compile the sheets, and any may use them. The program's flags needn't be the others'.
run "O2/answers.o O2/allocator.o O2/compiling.o O2/using.o" "" "" > expected.txt
for flags in O0,O0 O2,O2 O0,O2 O2,O0 hidden,hidden; do
  own=${flags%,*} others=${flags#*,}
  for compiler in program toolkit plugin; do
    for user in program toolkit plugin; do
      for bystander in program toolkit; do
        try gives_same_answers "$(objects $own program)$own/answers.o" "$(objects $others toolkit)" "$(objects $others plugin)"
      done
    done
  done
done

exit $status
