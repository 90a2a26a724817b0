#!/bin/sh
# Builds the library for C++, and runs the C++ tests. It runs in the package's folder.
set -eu

stet build --lib c conductor.stet -o dist/c

# compile PROGRAM FLAGS... builds cpp/PROGRAM.cpp as dist/PROGRAM.
compile() {
  program=$1
  shift
  c++ -std=c++17 -Wall -Wextra -Werror "$@" -Idist/c "cpp/$program.cpp" dist/c/libconductor.a \
    -pthread -o "dist/$program"
}

# The sanitizers catch a result that's freed twice, or never.
compile conductor_test -g -fsanitize=address,undefined -fno-sanitize-recover=all
dist/conductor_test

compile demo -O2
dist/demo > dist/demo.txt
grep -q 'move 0: drop splash' dist/demo.txt
grep -q 'move 7: turn around penguin slide' dist/demo.txt

compile load_test -O2
dist/load_test
