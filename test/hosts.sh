#!/bin/sh
# Builds the library for C++, and runs its tests. It runs in the package's folder.
set -eu

stet build --lib c cosmic.stet -o dist/c
(cd dist/c && cc -O2 -c cosmic_rt.c cosmic_try.c && ar rs libcosmic.a cosmic_rt.o cosmic_try.o)

build() {
  g++ -std=c++20 -O2 -Wall -Wextra -Werror -Idist/c "hosts/cpp/$1.cpp" dist/c/libcosmic.a -pthread -o "dist/$1"
}

build tests
dist/tests

# The caller's table has to add up, and its accidents have to be near the 38 that its rates predict
# in a quarter of an hour.
build panel_check
dist/panel_check 0.25 | awk '
  /^Crossings/ { crossings = $NF }
  /^  (recorded|missed)/ { counted += $NF }
  /^  accidents/ { accidents = $NF }
  / ns .*%$/ { windows++ }
  END { exit !(crossings > 1000 && counted == crossings && accidents > 13 && accidents < 63 && windows == 5) }'

refuses() {
  status=0
  message=$(dist/panel_check "$1" 2>&1) || status=$?
  test "$status: $message" = "$2"
}

refuses -1 "1: panel_check: duration must be from 0 to 100 days"
refuses soon "2: usage: panel_check [HOURS]"
