#!/bin/sh
# Builds the library for C++, and runs the C++ tests. It runs in the package's folder.
set -eu

stet build --lib c conductor.stet -o dist/c

# compile FOLDER/PROGRAM.cpp FLAGS... builds dist/PROGRAM.
compile() {
  source=$1
  shift
  c++ -std=c++17 -Wall -Wextra -Werror "$@" -Icpp -Idist/c "$source" dist/c/libconductor.a \
    -pthread -o "dist/$(basename "$source" .cpp)"
}

# readme_block LANGUAGE prints README.md's first block of code in that language.
readme_block() {
  awk -v fence="\`\`\`$1" 'inside && /^```/ { exit } inside; $0 == fence { inside = 1 }' README.md
}

# The sanitizers catch a result that's freed twice, or never.
compile cpp/conductor_test.cpp -g -fsanitize=address,undefined -fno-sanitize-recover=all
dist/conductor_test

readme_block cpp > dist/example.cpp
compile dist/example.cpp
dist/example > dist/example.txt
readme_block text | diff - dist/example.txt

compile cpp/demo.cpp -O2
dist/demo > dist/demo.txt
grep -q 'move 0: drop splash' dist/demo.txt
grep -q 'move 7: turn around penguin slide' dist/demo.txt

compile cpp/load_test.cpp -O2
dist/load_test
