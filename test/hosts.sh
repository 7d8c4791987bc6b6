#!/bin/sh
# Builds the library for C++, and runs its tests. It runs in the package's folder.
set -eu

stet build --lib c cosmic.stet -o dist/c
(cd dist/c && cc -O2 -c cosmic_rt.c cosmic_try.c && ar rs libcosmic.a cosmic_rt.o cosmic_try.o)

build() {
  g++ -std=c++20 -O2 -Wall -Wextra -Werror -Idist/c "hosts/cpp/$1.cpp" dist/c/libcosmic.a -pthread -o "dist/$1"
}

build tests
dist/tests
