#!/bin/sh
# Runs the C++ tests of the library.
set -eu
. test/support/build.sh

build tests hosts/cpp/tests/main.cpp hosts/cpp/tests/*_tests.cpp
"$work/tests"
