#!/bin/sh
# Long runs end as they should in programs with one set of lookups or several, and moving slugs
# takes no more work for the other sets that a program has.
set -e
. bench/lookup_sets.sh

folder=tmp/lookup_sets
mkdir -p "$folder"
trap 'rm -r "$folder"' EXIT
build "$folder/level" "$level"
build "$folder/one" "$steady"
build "$folder/two" "$steady" "$sloped"
build "$folder/six" "$steady" "$sloped" "$level" "$steady" "$sloped" "$level"

status=0
expect() {
  ending=$("$folder/$1" $2)
  shift 2
  printf '%s\n' "$@" > "$folder/expected"
  echo "$ending" | diff "$folder/expected" - || status=1
}

# Pipes, km, mm of hill, s a step, hours, s between slugs, drops and ml of plug.
expect two "2 50 0 60 48 120 0 0" \
  "1302 arrivals, 138 slugs, 69000000 ml" "1302 arrivals, 138 slugs, 69000000 ml"
expect two "2 50 10000 60 48 120 0 0" \
  "1302 arrivals, 138 slugs, 69339161 ml" "1302 arrivals, 138 slugs, 69678367 ml"
expect two "2 30 0 1 48 120 0 0" \
  "1357 arrivals, 83 slugs, 41500000 ml" "1357 arrivals, 83 slugs, 41500000 ml"
expect two "2 30 10000 1 48 120 0 0" \
  "1357 arrivals, 83 slugs, 41703434 ml" "1357 arrivals, 83 slugs, 41906899 ml"
expect level "1 200 0 60 48 120 0 0" "882 arrivals, 558 slugs, 279000000 ml"

if ! command -v valgrind > /dev/null; then
  echo "valgrind is needed to count instructions" > "${SKIP_FILE:-/dev/stderr}"
  exit $status
fi

# Only the first pipe is stepped, so all three programs have the same job.
compare() {
  for sets in two six; do
    compare_work "$1, one and $sets" "$folder/one" "$folder/$sets" $2 || status=1
  done
}

compare "level, long steps" "1 50 0 60 4 120 0 0"
compare "hills, long steps" "1 50 10000 60 4 120 0 0"
compare "level, short steps" "1 30 0 1 2 120 0 0"
compare "hills, short steps" "1 30 10000 1 2 120 0 0"
compare "slugs through condensate" "1 20 10000 60 4 120 200 0"
compare "pools that start slugs" "1 20 10000 10 8 0 40 20000"
exit $status
