#!/bin/sh
# Tests what the caller, panel_check, prints and refuses.
set -eu
. test/support/build.sh
. test/support/expect.sh

build panel_check hosts/cpp/panel_check.cpp
panel_check() { "$work/panel_check" "$@"; }

quarter=$(panel_check 0.25)
hour=$(panel_check)

# total OUTPUT LABEL adds up the counts whose lines start with a match for LABEL.
total() { echo "$1" | awk -v label="^$2" '$0 ~ label { sum += $NF } END { print sum }'; }

## The counts

crossings=$(total "$quarter" Crossings)
expect_above "the number of crossings" "$crossings" 1000
expect_equal "the sum of the recorded and the missed" "$(total "$quarter" '  (recorded|missed)')" "$crossings"

# The bench's rates predict 38 in a quarter of an hour.
expect_between "the number of accidents" "$(total "$quarter" '  accidents')" 13 63
expect_equal "an hour's number of events" "$(total "$hour" Events)" 6323

## The scan of windows

# Its columns are the window, "ns", real, accidents, out of window, and what the new panel reads.
scan=$(echo "$quarter" | grep ' ns .*%$') || fail "there's no scan of windows"
expect_equal "the list of windows" "$(echo "$scan" | awk '{ printf "%s ", $1 }')" "5 10 30 100 1000 "

# It tries each window on the same pulses. So its row for the bench's own 30 ns repeats the counts
# above it, and a wider window never leaves more particles outside.
expect_equal "the row for 30 ns" "$(echo "$scan" | awk '$1 == 30 { print $3, $4, $5 }')" \
  "$(total "$quarter" '  real') $(total "$quarter" '  accidents') $(total "$quarter" '  missed: out of the window')"

outside=$(echo "$scan" | awk '{ print $5 }')
expect_equal "the column of particles out of the window" "$outside" "$(echo "$outside" | sort -rn)"
expect_above "the number that 5 ns leaves out" "$(echo "$outside" | head -n 1)" 1000

# At 10 ns there are hardly any accidents, so the new panel reads close to its true 90%.
expect_between "what the panel reads at 10 ns" "$(echo "$scan" | awk '$1 == 10 { print $6 }')" 86.5 93

## The checks

expect_equal "the end of an hour's output" "$(echo "$hour" | sed -n '/^Middle panel/,$p')" "\
Middle panel, from -30 ns to 30 ns
  accident                        147
  went past                         0
  no pulse                        617
  out of the gate                   0
  piled up                          0
  seen                           5559
  fired                          5560
  fired by chance                   1

Middle panel, from -2 ns to 2 ns
  accident                        147
  went past                         0
  no pulse                        617
  out of the gate                2210
  piled up                          0
  seen                           3349
  fired                          3349
  fired by chance                   0

Its true efficiency is 5559 of 6176, or 90.0%"

expect_equal "an empty run's last line" "$(panel_check 0 | tail -n 1)" "Its true efficiency is 0 of 0"

## The plot

# plot OUTPUT prints its rows, whose columns are the time, "ns", the count and the bar.
plot() { echo "$1" | grep ' ns .* |#*$'; }
plotted() { plot "$1" | awk '{ sum += $3 } END { print sum }'; }

# However long the run, the rows go through the whole window and add up to the events.
for hours in 0 0.0001 0.001 0.01 0.1 3; do
  output=$(panel_check "$hours")
  expect_equal "the sum of the plot of $hours hours" "$(plotted "$output")" "$(total "$output" Events)"
  expect_equal "the axis of the plot of $hours hours" "$(plot "$output" | awk '{ print $1 }')" "$(seq -30 2 30)"
done

expect_equal "the sum of a quarter of an hour's plot" "$(plotted "$quarter")" 1548
expect_equal "the column of counts in an hour's plot" "$(plot "$hour" | awk '{ printf "%s ", $3 }')" \
  "3 1 3 5 7 8 4 2 5 4 6 5 2 9 6 14 147 873 2008 2025 924 197 22 7 4 4 7 9 6 6 0 "
expect_equal "the peak of an hour's plot" "$(plot "$hour" | sed -n '16,23p')" "\
   0 ns       14 |
   2 ns      147 |##
   4 ns      873 |#################
   6 ns     2008 |#######################################
   8 ns     2025 |########################################
  10 ns      924 |##################
  12 ns      197 |###
  14 ns       22 |"

## Refusals

# expect_refusal STATUS MESSAGE ARGUMENT...
expect_refusal() {
  expected="$1: $2"
  shift 2
  status=0
  message=$(panel_check "$@" 2>&1 >"$work/output") || status=$?
  expect_equal "the status and error for '$*'" "$status: $message" "$expected"
  [ ! -s "$work/output" ] || fail "'$*' was refused, but printed: $(cat "$work/output")"
}

usage="usage: panel_check [HOURS]"
expect_refusal 2 "$usage" soon
expect_refusal 2 "$usage" 1h
expect_refusal 2 "$usage" 1 2
for hours in -1 nan 2401; do
  expect_refusal 1 "panel_check: duration must be from 0 to 100 days" "$hours"
done

# A table that couldn't be written isn't a success.
status=0
message=$(panel_check 0.01 2>&1 >&-) || status=$?
expect_equal "the status and error with no standard output" "$status: $message" \
  "1: panel_check: couldn't write the results"
