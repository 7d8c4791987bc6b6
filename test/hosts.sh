#!/bin/sh
# Builds the library for C++, and runs its tests. It runs in the package's folder.
set -eu

stet build --lib c cosmic.stet -o dist/c
(cd dist/c && cc -O2 -c cosmic_rt.c cosmic_try.c && ar rs libcosmic.a cosmic_rt.o cosmic_try.o)

build() {
  g++ -std=c++20 -O2 -Wall -Wextra -Werror -Idist/c "hosts/cpp/$1.cpp" dist/c/libcosmic.a -pthread -o "dist/$1"
}

build tests
dist/tests

# The caller's table has to add up, and its accidents have to be near the 38 that its rates predict
# in a quarter of an hour.
build panel_check
table=$(dist/panel_check 0.25)
echo "$table" | awk '
  /^Crossings/ { crossings = $NF }
  /^  (recorded|missed)/ { counted += $NF }
  /^  accidents/ { accidents = $NF }
  / ns .*%$/ { windows++ }
  END { exit !(crossings > 1000 && counted == crossings && accidents > 13 && accidents < 63 && windows == 5) }'

# The scan tries each window on the same pulses. So its row for the bench's own 30 ns repeats the
# counts above it, and a wider window never leaves more particles outside. At 10 ns there are
# hardly any accidents, so the new panel reads close to its true 90%.
echo "$table" | awk '
  /^  real/ { real = $NF }
  /^  accidents/ { accidents = $NF }
  /out of the window/ { outside = $NF }
  / ns .*%$/ {
    if ($1 == 30) repeats = $3 == real && $4 == accidents && $5 == outside
    if ($1 == 10) reading = $6 + 0
    if ($1 == 5) narrowest = $5
    else if ($5 > previous) grew = 1
    previous = $5
  }
  END { exit !(repeats && !grew && narrowest > 1000 && reading > 86.5 && reading < 93) }'

refuses() {
  status=0
  message=$(dist/panel_check "$1" 2>&1) || status=$?
  test "$status: $message" = "$2"
}

refuses -1 "1: panel_check: duration must be from 0 to 100 days"
refuses soon "2: usage: panel_check [HOURS]"

# A table that couldn't be written isn't a success.
status=0
message=$(dist/panel_check 0.01 2>&1 >&-) || status=$?
test "$status: $message" = "1: panel_check: couldn't write the results"
