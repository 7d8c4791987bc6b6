#!/bin/sh
# Builds the library for C++, and runs its tests. It runs in the package's folder.
set -eu

stet build --lib c cosmic.stet -o dist/c
(cd dist/c && cc -O2 -c cosmic_rt.c cosmic_try.c && ar rs libcosmic.a cosmic_rt.o cosmic_try.o)

build() {
  g++ -std=c++20 -O2 -Wall -Wextra -Werror -Idist/c -Idist -Ihosts/cpp "$1" dist/c/libcosmic.a -pthread \
    -o "dist/$(basename "$1" .cpp)"
}

build hosts/cpp/tests.cpp
dist/tests

# Prints the C++ under one of README.md's headings.
example() {
  awk -v heading="## $1" '
    /^## / { is_wanted = $0 == heading }
    /^```/ { is_code = $0 == "```cpp"; next }
    is_wanted && is_code' README.md
}

# The examples run as shown. The later ones go on from the first, so they go inside its main.
{
  example 'Call it' | sed '$d'
  example 'Stop at a number of events'
  example 'Check a panel'
  echo '}'
} >dist/examples.cpp
build dist/examples.cpp
dist/examples >dist/examples.txt
grep -q '^10000 events take 72\.4[0-9]* minutes$' dist/examples.txt

example 'Stop at a number of events' >dist/booking.inc
build hosts/cpp/booking_tests.cpp
dist/booking_tests

# The caller's table has to add up, and its accidents have to be near the 38 that its rates predict
# in a quarter of an hour.
build hosts/cpp/panel_check.cpp
table=$(dist/panel_check 0.25)
echo "$table" | awk '
  /^Crossings/ { crossings = $NF }
  /^  (recorded|missed)/ { counted += $NF }
  /^  accidents/ { accidents = $NF }
  / ns .*%$/ { windows++ }
  END { exit !(crossings > 1000 && counted == crossings && accidents > 13 && accidents < 63 && windows == 5) }'

# The scan tries each window on the same pulses. So its row for the bench's own 30 ns repeats the
# counts above it, and a wider window never leaves more particles outside. At 10 ns there are
# hardly any accidents, so the new panel reads close to its true 90%.
echo "$table" | awk '
  /^  real/ { real = $NF }
  /^  accidents/ { accidents = $NF }
  /out of the window/ { outside = $NF }
  / ns .*%$/ {
    if ($1 == 30) repeats = $3 == real && $4 == accidents && $5 == outside
    if ($1 == 10) reading = $6 + 0
    if ($1 == 5) narrowest = $5
    else if ($5 > previous) grew = 1
    previous = $5
  }
  END { exit !(repeats && !grew && narrowest > 1000 && reading > 86.5 && reading < 93) }'

# An hour's table ends with the middle panel's totals in each gate, and its true efficiency.
hour=$(dist/panel_check)
echo "$hour" | grep -q '^Events  *6323$'
test "$(echo "$hour" | sed -n '/^Middle panel/,$p')" = "\
Middle panel, from -30 ns to 30 ns
  accident                        147
  went past                         0
  no pulse                        617
  out of the gate                   0
  piled up                          0
  seen                           5559
  fired                          5560
  fired by chance                   1

Middle panel, from -2 ns to 2 ns
  accident                        147
  went past                         0
  no pulse                        617
  out of the gate                2210
  piled up                          0
  seen                           3349
  fired                          3349
  fired by chance                   0

Its true efficiency is 5559 of 6176, or 90.0%"
test "$(dist/panel_check 0 | tail -n 1)" = "Its true efficiency is 0 of 0"

# Keeps the rows of the plot.
rows() { grep ' ns .* |#*$'; }

# However long the run, the rows go through the whole window and add up to the events.
for hours in 0 0.0001 0.001 0.01 0.1 3; do
  output=$(dist/panel_check "$hours")
  test "$(echo "$output" | rows | awk '{ sum += $3 } END { print sum }')" = \
    "$(echo "$output" | awk '/^Events/ { print $NF }')"
  test "$(echo "$output" | rows | awk '{ print $1 }')" = "$(seq -30 2 30)"
done

test "$(echo "$hour" | rows | awk '{ printf "%s ", $3 }')" = \
  "3 1 3 5 7 8 4 2 5 4 6 5 2 9 6 14 147 873 2008 2025 924 197 22 7 4 4 7 9 6 6 0 "
test "$(echo "$table" | rows | awk '{ sum += $3 } END { print sum }')" = 1548
test "$(echo "$hour" | rows | sed -n '16,23p')" = "\
   0 ns       14 |
   2 ns      147 |##
   4 ns      873 |#################
   6 ns     2008 |#######################################
   8 ns     2025 |########################################
  10 ns      924 |##################
  12 ns      197 |###
  14 ns       22 |"

refuses() {
  status=0
  message=$(dist/panel_check "$1" 2>&1) || status=$?
  test "$status: $message" = "$2"
}

refuses -1 "1: panel_check: duration must be from 0 to 100 days"
refuses soon "2: usage: panel_check [HOURS]"

# A table that couldn't be written isn't a success.
status=0
message=$(dist/panel_check 0.01 2>&1 >&-) || status=$?
test "$status: $message" = "1: panel_check: couldn't write the results"
