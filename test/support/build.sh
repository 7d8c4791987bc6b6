# Builds the library for C++. Each script in test/ starts in the package's folder, and reads this.

# The scripts run side by side, so each builds in a folder of its own.
work=$(mktemp -d)
trap 'rm -rf "$work"' EXIT

stet build --lib c cosmic.stet -o "$work/c"
(cd "$work/c" && cc -O2 -c cosmic_rt.c cosmic_try.c && ar rs libcosmic.a cosmic_rt.o cosmic_try.o)

# build NAME SOURCE... makes the program $work/NAME.
build() {
  program=$work/$1
  shift
  g++ -std=c++20 -O2 -Wall -Wextra -Werror -I"$work/c" -I"$work" -Ihosts/cpp "$@" "$work/c/libcosmic.a" -pthread \
    -o "$program"
}
