#!/bin/sh
# Builds README.md's examples as it says to, and compares what they print with what it shows.
set -eu
. test/support/build.sh
. test/support/expect.sh

# block LANGUAGE HEADING prints the fenced block of that language under one of README.md's headings.
block() {
  awk -v fence="\`\`\`$1" -v heading="## $2" '
    /^## / { is_wanted = $0 == heading }
    /^```/ { is_inside = $0 == fence; next }
    is_wanted && is_inside { print; found = 1 }
    END { exit !found }' README.md || fail "README.md has no $1 block under '$2'"
}

build panel_check hosts/cpp/panel_check.cpp
output=$("$work/panel_check" 1)
expect_equal "the caller's first table" "$(echo "$output" | sed '/^$/,$d')" "$(block text 'Build it')"

block cpp 'Call it' >"$work/first.cpp"
build first "$work/first.cpp"
output=$("$work/first")
expect_equal "the output of 'Call it'" "$output" "$(block text 'Call it')"

# Each of the others goes at the end of the first one's main.
for heading in 'Check a panel' 'Stop at a number of events'; do
  {
    sed '$d' "$work/first.cpp"
    block cpp "$heading"
    echo '}'
  } >"$work/longer.cpp"
  build longer "$work/longer.cpp"
  output=$("$work/longer")
  expect_equal "the output of '$heading'" "$output" "$(block text 'Call it' && block text "$heading")"
done

block cpp 'Stop at a number of events' >"$work/booking.inc"
build booking_tests hosts/cpp/tests/main.cpp hosts/cpp/tests/readme_booking.cpp
"$work/booking_tests"
