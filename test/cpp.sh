#!/bin/sh
# Runs the C++ tests of the library.
set -eu
. test/support/build.sh

build tests hosts/cpp/tests.cpp
"$work/tests"
