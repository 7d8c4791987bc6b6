# Each of these names what it's testing first. If that's wrong, it says how, and ends the script.

fail() {
  printf '%s: %s\n' "$0" "$1" >&2
  exit 1
}

# expect_equal WHAT ACTUAL EXPECTED
expect_equal() {
  [ "$2" = "$3" ] || fail "$1 should be
$3
but is
$2"
}

# expect_between WHAT NUMBER LOW HIGH, where neither end is included.
expect_between() {
  awk -v number="$2" -v low="$3" -v high="$4" \
    'BEGIN { exit !(number != "" && low < number + 0 && number + 0 < high) }' ||
    fail "$1 should be above $3 and below $4, but is '$2'"
}

# expect_above WHAT NUMBER LOW
expect_above() {
  [ "$2" -gt "$3" ] || fail "$1 should be above $3, but is '$2'"
}
