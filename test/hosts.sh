#!/bin/sh
set -eu
# Builds the library for C++, and runs its callers. It runs in the package's folder.

stet build --lib c prompter.stet -o dist/c
cc -O2 -c dist/c/prompter_rt.c -o dist/prompter_rt.o

# Takes the name of a program in hosts/cpp, and then any flags.
compile() {
  name=$1
  shift
  c++ -std=c++20 -Wall -Wextra -Werror "$@" -isystem dist/c "hosts/cpp/$name.cpp" \
    dist/prompter_rt.o dist/c/libprompter.a -pthread -o "dist/$name"
}

compile tests -g -fsanitize=address,undefined -fno-sanitize-recover=all
dist/tests

# Takes a language, and prints README.md's first block of it.
block() {
  awk -v fence="\`\`\`$1" 'inside && /^```/ { exit } inside { print } $0 == fence { inside = 1 }' \
    README.md
}

# README.md's example prints what it's said to.
block cpp >dist/wall.cpp
c++ -std=c++20 -isystem dist/c -I hosts/cpp dist/wall.cpp dist/prompter_rt.o dist/c/libprompter.a \
  -pthread -o dist/wall
dist/wall >dist/wall.txt
block text | diff - dist/wall.txt

# The transcript's indented lines are the editor's replies to the others.
compile editor -O2
grep -v '^ ' hosts/cpp/session.txt | dist/editor >dist/session.txt
diff hosts/cpp/session.txt dist/session.txt

# The editor's last report is never stale: after any line, repeating the last move changes nothing.
awk '/^ / { next } /^move / { move = $0 } { print } move { print move, "again" }' \
  hosts/cpp/session.txt | dist/editor >dist/repeated.txt
awk '/ again$/ { getline; if ($0 == prompt) next } { print; prompt = $0 }' dist/repeated.txt |
  diff dist/session.txt -

compile load -O2
dist/load
