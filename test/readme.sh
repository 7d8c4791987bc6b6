#!/bin/sh
# Builds and runs README.md's examples.
set -eu
. test/support/build.sh
. test/support/expect.sh

# Prints the C++ under one of README.md's headings.
example() {
  awk -v heading="## $1" '
    /^## / { is_wanted = $0 == heading }
    /^```/ { is_code = $0 == "```cpp"; next }
    is_wanted && is_code' README.md
}

# The examples run as shown. The later ones go on from the first, so they go inside its main.
{
  example 'Call it' | sed '$d'
  example 'Stop at a number of events'
  example 'Check a panel'
  echo '}'
} >"$work/examples.cpp"
build examples "$work/examples.cpp"
output=$("$work/examples")
expect_equal "the booking's minutes, to one decimal" \
  "$(echo "$output" | sed -n 's/^10000 events take \([0-9]*\.[0-9]\)[0-9]* minutes$/\1/p')" 72.4

example 'Stop at a number of events' >"$work/booking.inc"
build booking_tests hosts/cpp/tests/main.cpp hosts/cpp/tests/readme_booking.cpp
"$work/booking_tests"
