#!/bin/sh
# Builds the library for C++, and runs the C++ programs. It runs in the package's folder.
set -eu

stet build --lib c studio.stet -o dist/c
cc -O2 -c dist/c/studio_rt.c -o dist/studio_rt.o
cc -O2 -c dist/c/studio_try.c -o dist/studio_try.o

# Takes a program's name, and its folder if that isn't hosts/cpp.
build() {
  c++ -std=c++17 -O2 -Wall -Wextra -Werror -Idist/c -Ihosts/cpp "${2:-hosts/cpp}/$1.cpp" \
    dist/studio_rt.o dist/studio_try.o dist/c/libstudio.a -pthread -o "dist/$1"
}

build studio_test
dist/studio_test

build planner
dist/planner >dist/planner.txt
diff hosts/cpp/planner.txt dist/planner.txt

# Prints the first block of README.md that's in this language.
readme_block() {
  awk -v fence='```'"$1" 'inside && /^```/ { exit } inside { print } $0 == fence { inside = 1 }' README.md
}

readme_block cpp >dist/example.cpp
build example dist
dist/example >dist/example.txt
readme_block text | diff - dist/example.txt

build long_show_test
dist/long_show_test

build fine_cuts_test
dist/fine_cuts_test
